.route { fill: none; stroke: #1d5fbf; stroke-width: 5; stroke-linecap: round; stroke-dasharray: 0 10 }
.introduction { display: grid; grid-template-columns: repeat(auto-fit, minmax(12rem, 1fr)); gap: 10px }
.introduction section { align-content: start }

.blade-edge { stroke: #0006; stroke-width: 11; stroke-linecap: square }
.blade { stroke: var(--tape); stroke-width: 9; stroke-linecap: square }
.blade-ticks { stroke: var(--ink); stroke-width: 5 }

.pin {
  position: relative;
  width: 24px;
  height: 24px;
  min-height: 0;
  padding: 0;
  border: 3px solid var(--ink);
  border-radius: 50%;
  background: var(--tape);
  scale: 0.8;
  cursor: pointer;
  pointer-events: auto;
}
.pin:hover, .pin[aria-pressed="true"] { background: white; scale: 1 }

@media (prefers-reduced-motion: no-preference) {
  .beckoning[aria-pressed="false"]::after {
    content: "";
    position: absolute;
    inset: -3px;
    border-radius: 50%;
    box-shadow: 0 0 0 3px var(--tape);
    pointer-events: none;
    animation: beckon 1.6s infinite;
  }
}

@keyframes beckon { to { transform: scale(2); opacity: 0 } }
