.person { flex-wrap: nowrap }
.agreed small { color: var(--cleared) }
.lacking small { color: var(--uncleared) }
.name { color: inherit; font-weight: 600; text-decoration: none }
.name:hover { text-decoration: underline }
