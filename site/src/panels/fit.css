.verdict { color: var(--bad); font-size: 1.4rem; font-weight: 800 }
.findings { display: grid; gap: 8px; margin: 0; padding: 0; list-style: none }
.findings li { display: flex; gap: 8px; margin: 0 }
.findings span { flex: none; color: var(--bad) }
.verdict.met, .findings .met span { color: var(--good) }

.key { width: 1.6rem; border-top: 3px dashed var(--good) }
