nav { display: flex; gap: 4px }
button { position: relative; flex: 1; min-width: 0; padding-inline: 6px; color: #aab4c0 }
button[aria-current="true"] { background: #39424d; color: var(--tape) }

.sketch { width: 28px; height: 16px; overflow: visible; fill: none; stroke: currentColor; stroke-width: 2.6; stroke-linecap: round; stroke-linejoin: round }
.tick { position: absolute; top: -3px; right: -2px; display: grid; padding: 2px; border-radius: 50%; background: var(--good); color: var(--ink); font-size: 9px }
.tally { margin: 0 }
.tally span { white-space: nowrap }

@media (max-width: 900px) {
  nav { order: 1; flex-basis: 100%; min-width: 0 }
  button { padding-inline: 0 }
  .tally { order: 2 }
}
