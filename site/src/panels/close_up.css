.graduation { color: #aab4c0; font-size: 0.75rem }

.gauge { position: absolute; top: 3%; left: 14px; display: grid; color: #c3cad3; font-size: clamp(0.65rem, 1.6vw, 0.9rem); line-height: 1.2; text-shadow: 0 1px 3px #000; pointer-events: none }
.gauge b { color: var(--tape); font-size: 3.2em; font-variant-numeric: tabular-nums }

.grip {
  display: grid;
  place-items: center;
  width: 36px;
  height: 36px;
  border-radius: 50%;
  outline: none;
  background: var(--tape);
  box-shadow: 0 0 0 5px #f5c51833;
  color: var(--ink);
  cursor: grab;
  pointer-events: auto;
  touch-action: none;
}
.grip:active { cursor: grabbing }

.inset { fill: #14171bcc }
.outline { fill: none; stroke: #c3cad3; stroke-width: 14; stroke-linecap: round; stroke-linejoin: round }
.outline.red { stroke: var(--red-end); stroke-width: 22 }
