.count { display: grid; gap: .625rem }
.count strong { font: 600 2.25rem/1 var(--font-heading); font-variant-numeric: lining-nums }

.strip { display: block; width: 100%; height: 1.25rem; border-radius: .25rem; background: var(--edge-yarn) }
.strip line { stroke-width: 2 }
.repeats { stroke: var(--pale-yarn) }
.alternate { stroke: var(--primary-text) }
