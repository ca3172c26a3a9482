.choices { display: grid; gap: .625rem }
legend { display: flex; flex-wrap: wrap; gap: 0 .75rem; width: 100% }
.sum { font-weight: 400; font-variant-numeric: tabular-nums }

.options { display: grid; grid-template-columns: repeat(auto-fill, minmax(12.5rem, 1fr)); gap: .625rem }
.option { position: relative; display: grid; grid-template-columns: 1fr; align-content: start; gap: .125rem; padding: .625rem .75rem; border: 1px solid var(--border); border-radius: var(--radius); cursor: pointer; opacity: 1 }
.option > :global(*) { grid-column: 1 }
.option:hover { border-color: var(--primary-text) }
.option:has(:global(:checked)) { border-color: var(--primary-text); outline: 1px solid var(--primary-text); background: color-mix(in oklab, var(--primary) 6%, var(--card)) }
.option :global(input) { position: absolute; inset: .75rem .75rem auto auto; margin: 0 }
:disabled .option { border-color: var(--border); cursor: default }
:disabled .option :global(input) { visibility: hidden }

.kind { display: flex; align-items: center; gap: .375rem; min-height: 1.5rem; color: var(--muted-foreground); font-size: .8125rem }
.total strong { font: 600 1.75rem/1.15 var(--font-heading); font-variant-numeric: lining-nums }
