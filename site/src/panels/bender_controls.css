.heading { display: flex; flex-wrap: wrap; align-items: center; min-height: 1.9rem; margin-block: -4px }
.heading h3 { margin-right: auto }

fieldset, form { display: grid; grid-template-columns: minmax(0, 1fr); gap: 6px; min-width: 0; margin: 0; padding: 0; border: 0 }

.setting { display: flex; flex-wrap: wrap; align-items: center; gap: 6px }
.setting > span { flex: 0 0 3.6rem; color: var(--muted-foreground); font-size: 0.9rem }
.segmented { display: flex; flex: 1 }
.segmented button { flex: 1; padding-inline: 4px }
.segmented [aria-pressed="true"] { background: #39424d; color: var(--tape) }

input[type="range"] { flex: 1; width: 0; min-width: 0 }
.degrees { width: 3.2rem; padding-inline: 6px; text-align: center }
output { width: 2.6rem; font-weight: 700; text-align: right }
.forecast { text-align: right }

.sight { width: 44px; margin-inline: 6px; fill: none; stroke-linecap: round; stroke-linejoin: round }
.dial { fill: #121418; stroke: #39424d }
.earlier { stroke: var(--bender); stroke-width: 5 }
.next { stroke: var(--tape); stroke-width: 2 }
.bore { fill: #121418; stroke: var(--red-end); stroke-width: 2.5 }
