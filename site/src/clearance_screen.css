.verdict, .step { display: grid; gap: 0.25rem; align-content: start }
.verdict { padding-block: 1rem }
.verdict strong { color: var(--uncleared); font-size: 1.375rem; letter-spacing: -0.02em }
.verdict.is-cleared strong { color: var(--cleared) }

.step { color: inherit; text-decoration: none }
.step:hover { border-color: var(--primary) }
.step strong { color: var(--primary-text) }

.details { display: grid; gap: 1.5rem 2.5rem; grid-template-columns: minmax(0, 1fr) }
.details h2 { margin-bottom: 0.5rem }

@media (min-width: 64rem) {
  .details { grid-template-columns: minmax(0, 1fr) 19rem }
}

@media (max-width: 40rem) {
  .verdict { grid-template-columns: 1fr auto; align-items: center; padding-block: 0.625rem }
  .verdict strong { font-size: 1rem }
  .verdict small { display: none }
}
