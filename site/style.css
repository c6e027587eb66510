@import "stet/look";
@palette { color: #e0a25c; gray: cool }

:root { --font-heading: "Iowan Old Style", Palatino, Georgia, serif; }

html, body { height: 100%; overflow: hidden; background: #04060f; }
canvas { position: fixed; inset: 0; width: 100%; height: 100%; touch-action: none; cursor: crosshair; }

/* The words float over the cave, and let the pointer through to it. Each part has a cell of a grid,
   and the layout changes at sizes in em, so that all of it follows the browser's font. */
main { height: 100%; display: grid; grid-template: minmax(0, auto) 1fr auto / 100%; }
header, footer, .no-gpu { position: relative; pointer-events: none; user-select: none; }
footer button, .tools, .cave-menu { pointer-events: auto; }

header { padding: 0.9rem min(1.25rem, 6.25vw) 1.5rem; align-content: start; background: linear-gradient(#04060fd0, transparent); display: flex; flex-wrap: wrap; gap: 0.1rem 2rem; justify-content: space-between; align-items: baseline; }
h1 { margin: 0 0 0.1rem; font-size: 1.35rem; font-weight: 400; font-style: italic; letter-spacing: 0.01em; color: #ecd9bd; text-shadow: 0 0 6px #000, 0 1px 2px #000; }
header p, .legend { margin: 0; font-size: 0.8125rem; }

.readings { display: grid; gap: 0.4rem; justify-items: end; }
.report { font-variant-numeric: tabular-nums; }

/* Words have a solid backing, since lit rock or pale fish may be behind them. */
.caption { padding: 0.15em 0.5em; -webkit-box-decoration-break: clone; box-decoration-break: clone; border-radius: 0.5em; background: #0a101e; color: #dfe6ef; }
.legend { display: flex; flex-wrap: wrap; gap: 0 0.9rem; padding: 0.2rem 0.7rem; list-style: none; border: 1px solid #ffffff1c; border-radius: 0.9rem; background: #0a101e; color: #dfe6ef; }
.legend li::before { content: ""; display: inline-block; width: 0.5em; height: 0.5em; margin: 0 0.45em 0.1em 0; border-radius: 50%; background: var(--dot); box-shadow: 0 0 6px var(--dot); }
.violet { --dot: #a981f0; }
.gold { --dot: #f5c23a; }
.green { --dot: #9cf04e; }

/* Undo cut is never above the Cave button, under its choices, where a double click would undo a cut. */
footer { grid-row: 3; padding: 0 min(0.9rem, 3vw) 0.9rem; background: linear-gradient(transparent, #04060fd0); display: grid; gap: 0 0.5rem; align-items: end; text-align: center;
  grid-template: "notice notice notice notice notice" "words words words words words" "cave undo tools zoom zoom" / 4.2rem 1fr auto 1fr 4.2rem; }
.notice { grid-area: notice; display: flex; flex-wrap: wrap; gap: 0.4rem; justify-content: center; align-items: center; }
.wall { width: 100%; }
.words { grid-area: words; display: grid; }
.hint, .keys, .notice p { margin: 0; font-size: 0.875rem; }
.hint, .keys, .notice:has(p) { margin-bottom: 0.5rem; }

.tools { grid-area: tools; justify-self: center; display: flex; gap: 2px; padding: 4px; border: 1px solid #ffffff1c; border-radius: 1.4rem; background: #0a101ed9; }
.tools button { border-radius: 1.15rem; color: #b4c0cf; }
.tools button[aria-pressed="true"] { background: #e0a25c2e; color: #ffd9a6; }

.zoom { grid-area: zoom; justify-self: end; }
.zoom > * { position: static; }

.cave-menu { grid-area: cave; justify-self: start; }
.cave-menu [role="dialog"] { width: auto; padding: 0.4rem; background: #0a101e; }
.choices { display: grid; gap: 0.3rem; }
.confirm { background: #0a101e; color: #dfe6ef; }
.cave-menu button, .notice button, .confirm-buttons button, .undo { border: 1px solid #ffffff5c; background: #0a101e; color: #dfe6ef; }
:is(.cave-menu, .notice, .confirm-buttons) button:is(:hover, .danger), .undo:enabled:hover { border-color: #e0a25c; }

.undo { grid-area: undo; justify-self: start; }
.undo:disabled { opacity: 1; border: 1px dashed #ffffff3c; background: #0a101e; color: #9aa6b6; }

/* A press that closes the choices mustn't also use the tool. */
main:has(.choices) canvas { pointer-events: none; }

.toasts { --toasts-inset: 5.25rem 1rem auto auto; }
.toast { background: #0a101e; color: #dfe6ef; }

.no-gpu { grid-row: 2; align-self: center; margin: 0 1rem; text-align: center; color: #ecd9bd; }

/* A finger is no larger for a larger font. */
@media (pointer: coarse) {
  main { --control-height: max(2rem, 44px); }
}

@media (max-width: 53.75em) {
  footer { grid-template: "notice notice notice" ". words zoom" "cave tools undo" / minmax(6.5rem, 1fr) auto minmax(6.5rem, 1fr); }
  .zoom { margin-bottom: 0.5rem; }
  .undo { justify-self: end; }
}

@media (max-width: 45em) {
  header { flex-flow: column; justify-content: start; }
  .readings { justify-items: start; }
  .toasts { --toasts-inset: 10.5rem 1rem auto auto; }
}

@media (max-width: 40em) {
  footer { grid-template: "notice notice notice" "words words words" "cave undo zoom" "tools tools tools" / auto 1fr auto; }
  .cave-menu, .undo { margin-bottom: 0.5rem; }
}

@media (max-width: 35em) {
  .tools button { flex-direction: column; gap: 2px; height: auto; padding: 0.4rem min(0.65rem, 2.5vw); font-size: 0.75rem; }
}

@media (max-width: 19.5em) {
  header { padding: 0.5rem 3vw; }
  footer { padding-bottom: 0.5rem; grid-template: "notice notice" "words words" "zoom zoom" "cave undo" "tools tools" / auto 1fr; }
}

/* With a large font in a small window, there's no room for all the words, and less beside a notice. */
@media (max-width: 15.5em) and (max-height: 33em), (max-width: 19.5em) and (max-height: 28em) {
  hgroup { display: none; }
}
@media (max-width: 15.5em) and (max-height: 42em), (max-width: 19.5em) and (max-height: 35em), (max-width: 24em) and (max-height: 32em) {
  main:has(.notice p) :is(hgroup, .words) { display: none; }
}
