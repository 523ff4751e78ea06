.measurements { display: grid; grid-template-columns: 1fr; gap: 6px; margin: 0 }
.measurements:empty { display: none }
.measurements div { display: block; padding-left: 10px; border-left: 3px solid var(--tape) }
dt { color: var(--muted-foreground); font-size: 0.8rem }
dt::first-letter { text-transform: uppercase }
dd { margin: 0; font-weight: 700 }

.paper { padding: 6px 14px; border-radius: 12px; background: #f3ecd8; color: #2b2820 }
details { margin: 0; padding: 0; border: 0; background: none }
details + details { border-top: 1px dashed #b9ae8f }
summary { padding-block: 6px; color: inherit; font-weight: 700; outline-color: currentColor }
ul, ol { display: grid; gap: 6px; margin: 0 0 10px; padding-left: 1.2em; font-size: 0.9rem }
.rounding { margin: 0 0 8px; font-size: 0.8rem; font-style: italic }
li::marker { color: #7a6f50 }

/* Another wall's figures are on a slip of another color, so they aren't taken for this wall's. */
.slip { margin-bottom: 10px; padding: 8px 10px 1px; border: 1px solid #8fa9c9; border-radius: 8px; background: #dce7f4 }
.slip dl { display: block; margin: 0 0 8px }
.slip dt { color: inherit }
.whose, .withheld { margin: 0 0 8px; font-size: 0.9rem }
.whose { color: #17457f; font-weight: 700 }
