.walls { display: grid; grid-template-columns: repeat(10, minmax(0, 1fr)); gap: 4px }

.tile {
  display: grid;
  place-content: start center;
  justify-items: center;
  gap: 1px;
  min-width: 0;
  min-height: 0;
  padding: 3px 0;
  border: 1px solid #4a5461;
  border-radius: 6px;
  color: #c3cad3;
  font-size: 0.85rem;
  font-weight: 700;
  line-height: 1;
}
button.tile { height: 2.5rem; cursor: pointer }
button.tile:hover { border-color: white }
.tile.begun { background: #39424d; color: white }
.tile.passed { border-color: var(--good); background: #1c4534; color: white }
.tile.passed_unaided { border-color: var(--good); background: var(--good); color: var(--ink) }
.tile[aria-current="true"] { border-color: var(--tape); box-shadow: 0 0 0 2px var(--tape) }

.legend { display: flex; flex-flow: row wrap; gap: 6px 16px; margin: 12px 0 0; padding: 0; list-style: none; font-size: 0.85rem }
.legend li { display: flex; align-items: center; gap: 6px; margin: 0 }
.legend .tile { place-content: center; width: 1.5rem; height: 1.5rem }

@media (max-width: 480px) {
  .wall-chart { width: calc(100vw - 12px); max-width: none; padding-inline: 10px }
  .walls { gap: 2px }
  .tile { font-size: 0.75rem }
  button.tile { height: 2.2rem }
}
