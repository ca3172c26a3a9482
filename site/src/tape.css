/* A tape is the same colors in light and dark, as the real thing is. */
.tape { display: block; width: 100%; height: 48px }
.cloth { fill: #f3e3b5 }
.acceptable { fill: #a9d6a0 }
.tick { stroke: #6b5a2b }
text { fill: #3d3214; font-size: 11px; text-anchor: middle }
.intended { stroke: var(--chalk); stroke-width: 2.5 }

.pin { fill: var(--card); stroke: var(--muted-foreground); stroke-width: 1.5 }
.pin.chosen { fill: var(--primary-text); stroke: var(--primary-text); stroke-width: 2.5 }
