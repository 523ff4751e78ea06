.wall-bar { display: flex; flex-wrap: wrap; align-items: center; gap: 6px 8px; margin-bottom: 10px }
.wall-number { min-width: 4.2rem; color: var(--tape); font-weight: 800; white-space: nowrap }
