@import "stet/look";
@palette { color: #2c7461; gray: warm }

:root { --radius: 6px; --font-size: 14px; --font-heading: "Iowan Old Style", Palatino, Georgia, serif; }
html, body { height: 100%; margin: 0; }

main { display: grid; grid-template: 100dvh / minmax(0, 1fr) 320px; background: #f3eee3; }

.picture { position: relative; overflow: hidden; background: #59626e; }
.picture canvas { position: absolute; inset: 0; width: 100%; height: 100%; touch-action: none; cursor: crosshair; }
.cursor-hint, .cursor { display: none; position: absolute; pointer-events: none; }
.has-cursor canvas:focus-visible ~ :is(.cursor-hint, .cursor) { display: block; }
.picture canvas:focus-visible { outline: none; }
.cursor { inset: calc(50% - 7px); border: 2px solid #fff; border-radius: 50%; box-shadow: 0 0 0 2px #000, inset 0 0 0 1px #000; }
.cursor-hint { bottom: 8px; left: 8px; max-width: calc(100% - 150px); margin: 0; padding: 4px 10px; border-radius: var(--radius); background: #f3eee3; }
.sides { position: absolute; inset: 0; display: flex; pointer-events: none; }
.sides p { display: flex; align-items: start; min-width: 0; margin: 0; overflow: hidden; }
.sides .pinned { justify-content: end; box-shadow: 1px 0 #fff, inset -1px 0 #fff; }
.sides .current { flex: 1; }
.sides span { margin: 8px; padding: 2px 10px; border-radius: var(--radius); background: #f3eee3; font-weight: 600; }
.picture .alert { position: absolute; inset: 1rem 1rem auto; }

aside { display: flex; flex-direction: column; gap: clamp(10px, 8dvh - 52px, 26px); padding: 12px 16px; overflow-y: auto; }
aside section { display: grid; gap: 4px; }
aside p { margin: 0; }
aside input[type=range] { width: 100%; }
h1 { font-size: 26px; font-weight: 500; }
h2 { margin: 0; display: flex; justify-content: space-between; font: 600 13px/1.4 var(--font-sans); }
h2 small { font: inherit; font-weight: 400; color: var(--muted-foreground); }

aside .years { grid-template-columns: 1fr auto auto; align-items: center; gap: 6px; }
.years form, .cleaning { grid-column: 1 / -1; display: flex; flex-direction: row; align-items: center; gap: 6px; }
.years label { font-size: 13px; font-weight: 600; white-space: nowrap; }
.years input { width: 4em; }
.cleaning > * { margin: 0; }
.cleaning select { width: auto; min-width: 0; padding-inline-start: 6px; }
.cleaning small { font-size: 12px; white-space: nowrap; }
.years [role=status] { flex: 1; text-align: end; font-size: 13px; white-space: nowrap; }
[role=timer] { font: 24px/1 var(--font-heading); font-variant-numeric: lining-nums tabular-nums; white-space: nowrap; }

.tools { display: grid; grid-template-columns: repeat(4, 1fr); gap: 5px; }
.tools button, .buildings button { font-size: 11.5px; letter-spacing: -0.01em; font-weight: 400; background: #fffdf8; box-shadow: 0 0 0 1px #ddd4c1; }
.tools button:hover, .buildings button:enabled:hover { box-shadow: 0 0 0 1px var(--primary); }
.tools button { display: grid; justify-items: center; gap: 0; height: auto; padding: 4px 0 2px; }
.tools button[aria-pressed=true] { background: var(--primary); color: var(--primary-foreground); }
.tools svg { width: 36px; height: 24px; fill: none; stroke: currentColor; stroke-width: 1.4; stroke-linecap: round; stroke-linejoin: round; }
.toolbox header { display: flex; align-items: center; }
.toolbox header h2 { flex: 1; }
.hint { min-height: 3em; font-size: 13px; }

.buildings { display: grid; grid-template-columns: repeat(5, auto); gap: 5px; }
.buildings button { padding-inline: 0; }

.differences { display: grid; grid-template-columns: 1fr 1fr; gap: 2px 20px; margin: 0; }
.differences div { display: flex; align-items: baseline; justify-content: space-between; gap: 4px; }
.differences dd { margin: 0; font-variant-numeric: tabular-nums; }
.differences .more { --swatch: #ff5a1f; }
.differences .less { --swatch: #1aa3ff; }
.key { font-size: 12px; }
.keep { display: grid; grid-template-columns: 1fr 1fr; gap: 5px; }

/* This stays in sight, wherever the panel has been scrolled to. */
aside .alert { position: sticky; bottom: -8px; order: 2; padding: 6px 10px; font-size: 13px; box-shadow: 0 0 8px 8px #f3eee3; }
aside:has(.alert) { scroll-padding-bottom: 100px; }

.ledger { margin-top: auto; }
.ledger h3 { margin: 0; font: 400 13px/1.4 var(--font-sans); }
.ledger .wall { --swatch: #2b2926; }
.ledger .runoff { --swatch: #4b93c9; }
.ledger .street { --swatch: #b0a692; }
.ledger .bar { display: flex; height: 10px; border-radius: 5px; overflow: hidden; background: #e1d9c8; }
.ledger .bar span { background: var(--swatch); }
.ledger dl { display: grid; grid-template-columns: repeat(3, 1fr); margin: 0; }
.ledger dl div { display: block; }
.ledger dt::before, .differences dt::before { content: ""; display: inline-block; width: 8px; height: 8px; margin-right: 6px; border-radius: 50%; background: var(--swatch); }
.ledger dd { margin: 0 0 0 14px; font-variant-numeric: tabular-nums; }

/* Two walls' shares are in rows, each over its bar, and only the first row shows the headings. */
.ledger [role=group] { display: grid; grid-template-columns: 4em 1fr; align-items: end; }
.ledger [role=group] .bar { grid-area: 2 / 2; height: 6px; }
.ledger [role=group] + [role=group] dt { height: 0; overflow: hidden; }

/* On a phone that's held upright, the controls scroll below the picture. */
@media (max-aspect-ratio: 1) {
  main { grid-template: min(90vw, 60dvh) minmax(0, 1fr) / minmax(0, 1fr); height: 100dvh; }
  aside { gap: 14px; padding: 14px 16px; }
  aside hgroup { order: 1; }
  .cleaning { flex-wrap: wrap; }
}
