@import "stet/look";

@palette { color: #f5c518; gray: cool }

:root {
  --tape: #f5c518;
  --ink: #1b1a14;
  --red-end: #e5483b;
  --bender: #3d8bf0;
  --good: #3ecf8e;
  --bad: #ff6b5e;
  --panel: #1d2127;
  --font-size: 15px;
}

/* The page is no wider than lets the picture and the pipe under it share the window. */
.page { max-width: max(68rem, 185dvh - 13.5rem); margin-inline: auto; padding: 0 20px 32px }

.masthead {
  display: flex;
  flex-wrap: wrap;
  align-items: center;
  gap: 8px 20px;
  padding-block: 10px;
  border-bottom: 1px solid var(--border);
}
.masthead h1 { margin: 0 auto 0 0; font-size: 1.15rem; font-weight: 800; letter-spacing: 0.03em; text-transform: uppercase }
.masthead h1 span { color: var(--tape) }

.job-bar, .stage { display: grid; grid-template-columns: minmax(0, 1fr) 23.5rem; gap: 12px 16px }
.job-bar { align-items: end; padding-block: 10px }
.job-bar hgroup { display: flex; flex-flow: row wrap; align-items: baseline; gap: 0 14px; align-self: center }
.job-bar h2 { margin: 0; font-size: 1.2rem }
.job-bar p { margin: 0; color: var(--muted-foreground) }

.stage { grid-template-areas: "view controls" "pipe controls"; grid-template-rows: auto 1fr; align-items: start; padding: 0 }

.steps { display: flex; gap: 2px; padding: 3px; border: 0; border-radius: 10px; background: var(--panel); box-shadow: none }
.steps [role="tab"] { flex: 1; justify-content: center; min-height: 2rem; margin: 0; padding: 0 8px; border: 0; border-radius: 7px; box-shadow: none; font-weight: 700 }
.steps [aria-selected="true"] { background: #39424d; color: var(--tape) }

.toasts { --toasts-inset: auto auto 1rem 1rem }

.controls { grid-area: controls; display: grid; grid-template-columns: minmax(0, 1fr); gap: 10px }
.tool { display: grid; grid-template-columns: minmax(0, 1fr); gap: 8px; padding: 12px 14px; border-radius: 12px; background: var(--panel) }
.tool h3 {
  display: flex;
  align-items: center;
  gap: 8px;
  margin: 0;
  color: var(--tape);
  font-size: 0.8rem;
  letter-spacing: 0.07em;
  text-transform: uppercase;
}
.laid-flat { grid-area: pipe }
.tool table { --background: var(--panel); --row-background: var(--panel); font-size: 0.9rem }
.tool .data-table { max-height: 80vh }
/* Left to itself, a data table gives its columns equal widths and cuts off what doesn't fit. */
.tool .data-table table { table-layout: auto; width: 100%; min-width: 0 }
.tool .data-table td { white-space: normal }
.tool p { margin: 0 }
.hint { color: var(--muted-foreground); font-size: 0.85rem }
.hint b { color: var(--foreground) }

/* A label that's laid over a picture. */
.tag { padding: 1px 7px; border-radius: 5px; background: #14171be0; font-size: clamp(0.65rem, 1.6vw, 0.85rem); font-weight: 700 }

.caption { position: absolute; inset: auto 8rem 10px 14px; margin: 0; color: #c3cad3; font-size: clamp(0.7rem, 1.6vw, 0.9rem); line-height: 1.2; pointer-events: none }

.mark-number {
  display: grid;
  place-items: center;
  width: 24px;
  height: 24px;
  min-height: 0;
  padding: 0;
  border-radius: 50%;
  background: #dfe4ea;
  color: var(--ink);
  font-size: 0.85rem;
  font-weight: 800;
}
.mark-number.chosen { background: var(--tape) }
.mark-number.blamed { outline: 3px solid white; background: #b81f10; color: white }
.mark-number.beside { translate: -60% 75%; scale: 0.8; box-shadow: 0 1px 4px #0008 }

@media (max-width: 900px) {
  .page { padding-inline: 10px }
  .masthead h1 { font-size: 1rem }
  .job-bar { grid-template-columns: minmax(0, 1fr) }
  .laid-flat { order: 1 }
  .stage { display: flex; flex-direction: column; align-items: stretch }
}
