.trays { display: grid; grid-template-columns: repeat(3, minmax(0, 1fr)); gap: 1rem; align-items: start }
.tray { display: grid; gap: .625rem; padding: .75rem; border-radius: calc(var(--radius) * 2); background: var(--muted) }
.tray.mine { background: color-mix(in oklab, var(--primary) 10%, var(--background)) }
.tray > .row { min-height: 1.5rem; padding-inline: .25rem }
h2, p { margin: 0 }

.request { display: grid; grid-template-columns: 3.75rem minmax(0, 1fr); gap: .75rem; align-items: center; padding: .75rem; color: inherit; text-decoration: none; overflow-wrap: anywhere }
.request:hover { border-color: var(--primary-text) }
.to_correct .summary { color: var(--destructive) }
.to_knit .summary { color: var(--primary-text) }

/* In one column, a person's own tray comes first. */
@media (width < 56rem) {
  .trays { grid-template-columns: minmax(0, 1fr) }
  .tray.mine { order: -1 }
}
