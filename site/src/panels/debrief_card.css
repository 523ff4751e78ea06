.headline, .kept { font-size: 1.15rem; font-weight: 700; line-height: 1.3 }
.kept { color: var(--good) }
h4 { margin: 4px 0 0; padding-top: 10px; border-top: 1px solid var(--border); color: var(--muted-foreground); font-size: 0.85rem }
