@import "stet/look";
@palette { color: #e0a25c; gray: cool }

:root { --font-heading: "Iowan Old Style", Palatino, Georgia, serif; }

html, body { height: 100%; overflow: hidden; background: #04060f; }
canvas { position: fixed; inset: 0; width: 100%; height: 100%; touch-action: none; cursor: crosshair; }

/* The words float over the cave, and let the pointer through to it. */
header, footer { position: fixed; pointer-events: none; user-select: none; color: #b4c0cf; text-shadow: 0 0 6px #000, 0 1px 2px #000; }

header { inset: 0 0 auto; padding: 0.9rem 1.25rem 1.5rem; background: linear-gradient(#04060fd0, transparent); display: flex; flex-wrap: wrap; gap: 0.1rem 2rem; justify-content: space-between; align-items: baseline; }
h1 { margin: 0; font-size: 1.35rem; font-weight: 400; font-style: italic; letter-spacing: 0.01em; color: #ecd9bd; }
header p, .legend { margin: 0; font-size: 0.8125rem; }

.readings { display: grid; gap: 0.4rem; justify-items: end; }
.report { font-variant-numeric: tabular-nums; }

/* Words have a solid backing, since lit rock or pale fish may be behind them. */
.caption { padding: 0.15em 0.5em; -webkit-box-decoration-break: clone; box-decoration-break: clone; border-radius: 0.5em; background: #0a101e; color: #dfe6ef; text-shadow: none; }
.legend { display: flex; flex-wrap: wrap; gap: 0 0.9rem; padding: 0.2rem 0.7rem; list-style: none; border: 1px solid #ffffff1c; border-radius: 0.9rem; background: #0a101e; color: #dfe6ef; text-shadow: none; }
.legend li::before { content: ""; display: inline-block; width: 0.5em; height: 0.5em; margin: 0 0.45em 0.1em 0; border-radius: 50%; background: var(--dot); box-shadow: 0 0 6px var(--dot); }
.violet { --dot: #a981f0; }
.gold { --dot: #f5c23a; }
.green { --dot: #9cf04e; }

footer { inset: auto 0 0; padding: 1.5rem 0.5rem 0.9rem; background: linear-gradient(transparent, #04060fd0); display: grid; gap: 0.5rem; justify-items: center; text-align: center; }
.hint, .keys, .notice p { margin: 0; font-size: 0.875rem; }

.tools { display: flex; gap: 2px; padding: 4px; pointer-events: auto; border: 1px solid #ffffff1c; border-radius: 1.4rem; background: #0a101ed9; text-shadow: none; }
.tools button { border-radius: 1.15rem; color: inherit; }
.tools button[aria-pressed="true"] { background: #e0a25c2e; color: #ffd9a6; }

main { --above-hint: 7.5rem; }
main:has(.keys) { --above-hint: 10.75rem; }

.zoom { position: fixed; right: 0.4rem; bottom: 0.5rem; }
@media (max-width: 860px) {
  .zoom { bottom: var(--above-hint); }
}

.notice { position: fixed; inset: auto 7.5rem var(--above-hint); display: flex; flex-wrap: wrap; gap: 0.4rem; justify-content: center; align-items: center; text-align: center; pointer-events: none; user-select: none; }
.notice button { pointer-events: auto; }
.wall { width: 100%; }

.cave-menu { position: fixed; left: 0.9rem; bottom: 0.9rem; }
.cave-menu [role="dialog"] { width: auto; padding: 0.4rem; background: #0a101e; }
.choices { display: grid; gap: 0.3rem; }
.confirm { background: #0a101e; color: #dfe6ef; }
.cave-menu button, .notice button, .confirm-buttons button, .undo { border: 1px solid #ffffff5c; background: #0a101e; color: #dfe6ef; }
:is(.cave-menu, .notice, .confirm-buttons) button:is(:hover, .danger), .undo:enabled:hover { border-color: #e0a25c; }

/* It's never under the Cave button's choices, where a double click would undo a cut. */
.undo { position: fixed; left: 5.6rem; bottom: 0.9rem; }
.undo:disabled { opacity: 1; border: 1px dashed #ffffff3c; background: #0a101e; color: #9aa6b6; }
@media (max-width: 860px) {
  .undo { left: auto; right: 0.9rem; }
}
@media (max-width: 640px) {
  .undo { bottom: calc(var(--above-hint) + 3rem); }
}

/* A press that closes the choices mustn't also use the tool. */
main:has(.choices) canvas { pointer-events: none; }

.toasts { --toasts-inset: 5.25rem 1rem auto auto; }
.toast { background: #0a101e; color: #dfe6ef; }

.no-gpu { position: fixed; inset: 45% 1rem auto; text-align: center; color: #ecd9bd; }

@media (max-width: 720px) {
  header { flex-direction: column; }
  .readings { justify-items: start; }
  .toasts { --toasts-inset: 10.5rem 1rem auto auto; }
}

@media (max-width: 560px) {
  .tools button { flex-direction: column; gap: 2px; height: auto; padding: 0.4rem 0.65rem; font-size: 0.75rem; }
  .notice { inset: auto 0.5rem calc(var(--above-hint) + 3.6rem); }
  .undo { right: 7.75rem; bottom: calc(var(--above-hint) + 0.5rem); }
}

@media (max-width: 420px) {
  .cave-menu { bottom: calc(var(--above-hint) + 0.5rem); }
}
