.person { flex-wrap: nowrap }
.agreed small { color: var(--cleared) }
.lacking small { color: var(--uncleared) }
