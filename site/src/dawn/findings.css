.residents { display: inline-flex; flex-wrap: wrap; align-items: center; gap: 2px 12px }
.share { min-width: 4.2em }
.dots { display: grid; grid-template-rows: repeat(3, 7px); grid-auto-flow: column; grid-auto-columns: 7px; gap: 2px }
.dots i { border-radius: 50%; background: var(--outcome) }
