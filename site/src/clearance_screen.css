.verdict, .step { display: grid; gap: 0.25rem; align-content: start }
.verdict { padding-block: 1rem }
.verdict strong { color: var(--uncleared); font-size: 1.375rem; letter-spacing: -0.02em }
.verdict.is-cleared strong { color: var(--cleared) }

.step { color: inherit; text-decoration: none }
.step:hover { border-color: var(--primary) }
.step strong { color: var(--primary-text) }

@media (max-width: 40rem) {
  .verdict { grid-template-columns: 1fr auto; align-items: center; padding-block: 0.625rem }
  .verdict strong { font-size: 1rem }
  .verdict small { display: none }
}
