.size { display: flex; align-items: center; gap: .625rem }
.size b { font-size: 1.125rem }
.intended { display: flex; align-items: center; gap: .375rem }
.intended input { width: 5rem }

.counts { display: grid; gap: .125rem; font-variant-numeric: tabular-nums }
.count { display: flex; flex-wrap: wrap; align-items: center; gap: .25rem .5rem; padding: .25rem .5rem; border: 1px solid transparent; border-radius: var(--radius); cursor: pointer }
.count:hover, .count:has(:checked) { border-color: var(--primary-text) }
.count b { min-width: 2rem; text-align: end }
.outcome { display: flex; align-items: center; gap: .25rem; font-weight: 500; white-space: nowrap }
