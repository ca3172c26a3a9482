ol { display: grid; gap: 1rem; margin: 0; padding: 0; list-style: none }
li { display: grid; grid-template-columns: auto minmax(0, 1fr) auto; gap: .75rem; align-items: start; margin: 0 }
li > div { display: grid; gap: .25rem }
p { margin: 0 }
.note { width: fit-content; padding: .375rem .625rem; border-radius: var(--radius); background: var(--muted) }

@media (width < 40rem) {
  li { grid-template-columns: auto minmax(0, 1fr); row-gap: .125rem }
  li > small { grid-column: 2 }
}
