.laid-flat { padding-top: 6px; gap: 4px }
.pipe-buttons { display: flex; flex-wrap: wrap; align-items: center }
.pipe-buttons h3 { margin-right: auto }

