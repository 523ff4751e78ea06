.shadow { fill: none; stroke: black }
.repaired { fill: none; stroke: #1fe08a; stroke-width: 4; stroke-dasharray: 10 6; filter: drop-shadow(0 0 1px #032) }
.miss { fill: none; stroke: #d0200f; stroke-width: 3; stroke-dasharray: 6 4 }

.trouble { background: #b81f10; color: white }
.below { translate: 0 190% }
.above { position: absolute; bottom: 125%; left: 50%; translate: -50% 0 }
.bang { display: grid; place-items: center; width: 22px; height: 22px; border: 2px solid white; border-radius: 50%; background: #b81f10; color: white }

.current { fill: none; stroke: #ffd21f; stroke-width: 5; stroke-linecap: round; stroke-dasharray: 6 54; filter: drop-shadow(0 0 4px #ffb300) }

.stamp {
  position: absolute;
  top: 5%;
  left: 2%;
  padding: 0 0.5em;
  border: 0.14em solid;
  border-radius: 0.25em;
  background: #10261de6;
  color: var(--good);
  font-size: clamp(0.9rem, 2.4vw, 1.9rem);
  font-weight: 900;
  letter-spacing: 0.1em;
  text-transform: uppercase;
  rotate: -7deg;
  pointer-events: none;
}

@media (prefers-reduced-motion: no-preference) {
  .current { animation: flow 0.7s linear 8 }
  .stamp { animation: thump 0.3s ease-in }
}

@keyframes flow { to { stroke-dashoffset: -60 } }
@keyframes thump { from { scale: 2.5; opacity: 0 } }
