.scroller { overflow-x: auto; padding-inline: 28px; margin-inline: -14px }
.strip { position: relative; min-width: 34rem; padding-top: 30px }
.stick { display: grid; gap: 3px; cursor: crosshair }

.steel { position: relative; height: 16px; background: linear-gradient(#7d8791, #f4f8fb 30%, #aeb8c2 55%, #565e67) }
.steel::before { content: ""; position: absolute; inset: 0 auto 0 0; width: 12px; background: var(--red-end) }
.curve { position: absolute; inset-block: 0; background: var(--bender); opacity: 0.7 }

.rule { width: 100%; height: 24px; border-radius: 2px; background: var(--tape) }
line { stroke: var(--ink) }
text { fill: var(--ink); font-size: 11px; font-weight: 700; text-anchor: middle }
.foot { fill: #a3160b }

.flag { position: absolute; top: 2px; translate: -50% 0; white-space: nowrap }
.flag::after { content: ""; position: absolute; top: 28px; left: calc(50% - 1px); width: 2px; height: 16px; background: black; pointer-events: none }
.pencil { pointer-events: none }

/* The length follows the pointer, but stops short of an edge that would cut it into another. */
.readout { position: absolute; inset: 2px 0 auto; display: flex }
.readout .tag { position: sticky; inset-inline: -28px; flex: none; min-width: 4.4rem; text-align: center }

.sum { color: var(--muted-foreground); font-size: 0.9rem; text-align: center }
.sum span, .sum b { white-space: nowrap }
.sum b { color: var(--foreground) }
.curved { color: #86b9ff }
