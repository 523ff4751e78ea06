.wall-bar { display: flex; flex-wrap: wrap; align-items: center; gap: 6px 8px; margin-bottom: 10px }
.wall-number { min-width: 4.2rem; color: var(--tape); font-weight: 800; white-space: nowrap }
.record { flex: 1 1 16rem; margin: 0 0 0 6px }
.record.passed_unaided { color: var(--good) }

@media (max-width: 900px) {
  .wall-bar { column-gap: 4px }
  .wall-bar button { padding-inline: 6px }
  .record { margin: 0 }
}
