.placed { position: absolute; white-space: nowrap; pointer-events: none }
.left-out { visibility: hidden }
.leg { color: var(--tape) }
