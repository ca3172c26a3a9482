figure { display: grid; gap: .75rem; justify-items: center; margin: 0 }
svg { width: 100%; max-width: 18rem }

.yarn { fill: color-mix(in oklab, var(--primary-text) 28%, var(--card)) }
.stitch { fill: none; stroke: var(--pale-yarn); stroke-width: 1.4; stroke-linecap: round }
polygon { stroke-linejoin: round }
.measured { stroke: var(--primary-text); stroke-width: 1.2 }
.intended { fill: none; stroke: var(--chalk); stroke-width: 2; stroke-dasharray: 6 4 }

.thumbnail .measured { fill: var(--pale-yarn); stroke: none }
.thumbnail .intended { stroke-width: 6; stroke-dasharray: 14 9 }

figcaption { display: grid; gap: .125rem; color: var(--foreground); font-variant-numeric: tabular-nums }
figcaption span { display: flex; align-items: center; gap: .5rem }
figcaption span::before { content: ""; width: 1.25rem }
.key-measured::before { height: .75rem; border: 1px solid var(--primary-text); background: var(--pale-yarn) }
.key-intended::before { border-top: 2px dashed var(--chalk) }
