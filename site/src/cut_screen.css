.piece { display: flex; flex: 1; flex-wrap: wrap; align-items: center; gap: 0.375rem 1rem; min-width: 0 }
.piece small { display: block }
.source { flex: 0 1 12rem; overflow-wrap: anywhere }
.source a, .source strong { color: inherit; font-weight: 600; text-decoration: none }
.source a:hover { text-decoration: underline }
.place { flex: 0 1 11rem; font-variant-numeric: tabular-nums }
.range { white-space: nowrap }
.uses { max-width: 100% }
.uses .warning { max-width: 100%; white-space: normal; overflow-wrap: anywhere }
.buttons { display: flex; margin-inline-start: auto }

@media (max-width: 40rem) {
  .piece { padding-block: 0.375rem }
  .source { flex: 1 1 7rem }
  .place { flex: 0 1 auto }
}
