.size { display: flex; align-items: center; gap: .625rem }
.size b { font-size: 1.125rem }
.intended { display: grid; grid-template-columns: 5rem auto 5rem minmax(0, 1fr); align-items: center; gap: .375rem }

/* With no width of its own, a warning doesn't move the columns as it comes and goes. */
.intended .alert { grid-column: 1 / -1; width: 0; min-width: 100%; margin: 0 }

.counts { display: grid; gap: .125rem; font-variant-numeric: tabular-nums }
.count { display: flex; flex-wrap: wrap; align-items: center; gap: .25rem .5rem; padding: .25rem .5rem; border: 1px solid transparent; border-radius: var(--radius); cursor: pointer }
.count:hover, .count:has(:global(:checked)) { border-color: var(--primary-text) }
.count b { min-width: 2rem; text-align: end }
.count :global(.outcome) { white-space: nowrap }
