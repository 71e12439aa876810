.choice p { flex-grow: 1 }
.choice button { min-height: 2.75rem }
.yes { --tone: var(--cleared) }
.no { --tone: var(--uncleared) }

.choice button[aria-pressed=true] {
  border-color: var(--tone);
  background: var(--tone);
  color: var(--background);
}
