.tick { stroke: #77828f; stroke-width: 0.06 }
.tick.swept { stroke: var(--tape); stroke-width: 0.1 }

.handle { fill: #14171b; stroke: #59616a; stroke-width: 0.05 }
.shine { fill: #4a525c }
.web { fill: color-mix(in srgb, var(--bender), black 55%) }
.casting { fill: color-mix(in srgb, var(--bender), black 20%); stroke: #86b9ff; stroke-width: 0.06; stroke-linejoin: round }

.symbol { fill: #12305a }
.symbol.lined-up { fill: var(--tape) }
