.laid-flat { grid-area: pipe; padding-top: 6px; gap: 4px }
.pipe-buttons { display: flex; flex-wrap: wrap; align-items: center }
.pipe-buttons h3 { margin-right: auto }
.laid-flat :global(table) { --background: var(--panel); --row-background: var(--panel); font-size: 0.9rem }
