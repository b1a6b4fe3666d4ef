@import "stet/look";
@palette { color: #14486b; gray: warm }

:root {
  --serif: "Iowan Old Style", "Palatino Linotype", Palatino, Georgia, serif;
  --font-heading: var(--serif);
  --paper: #f3ead3;
  --ink: #1d2b3a;
  --faded-ink: #625c4e;
  --rule: #d3c6a4;
  --deep: #071c33;
  --duck: #ffd21f;
  --suspicion: #e0407c;
  --theory: #1a5fd0;
}

body { margin: 0; background: var(--deep); }
main { --logbook: min(21.25rem, 40%); position: fixed; inset: 0; display: grid; grid-template: 100% / minmax(0, 1fr) var(--logbook); background: var(--deep); }

/* The clock and the likeliest sites may be anywhere in the logbook as it scrolls. So notices keep
   off it, in one slim row along the chart's bottom edge, where they hide the least. */
.toasts {
  --toasts-inset: auto var(--logbook) 0 0;
  display: flex; justify-content: center; align-items: end; gap: 2px; width: auto; max-width: none; padding: 0; pointer-events: none;
}
.toast { gap: 0; min-width: 0; margin: 0; padding: 0 0 0 0.5em; font-size: clamp(0.7rem, 2vmin, 0.875rem); line-height: 1.1; overflow-wrap: anywhere; pointer-events: auto; }
.toast button { width: 1.5rem; height: 1.5rem; min-height: 0; margin: 0; padding: 0; }

/* The chart */

.sea { --labels: 14px; position: relative; container-type: size; display: grid; place-content: center; margin: 0 var(--labels) var(--labels) 0; }
.sea canvas { position: absolute; inset: 0; width: 100%; height: 100%; }
.sea > p { position: absolute; inset: 0 0 auto; margin: 0; padding: 1rem; text-align: center; color: var(--ink); background: var(--duck); pointer-events: none; }
.edges, .marks { grid-area: 1 / 1; position: relative; container-type: size; isolation: isolate; }
.pin { position: absolute; display: grid; place-content: center; width: 0; height: 0; }
.pin > button { position: relative; min-height: 0; padding: 0; border-radius: 50%; opacity: 1; cursor: pointer; }
.pin > button:disabled { cursor: default; }
.pin > button:enabled:hover, .pin > button:focus-visible, .pin > [aria-expanded="true"] { outline: 2px solid white; background: none; }

.edges { pointer-events: none; }
.edges > * { position: absolute; font: 600 clamp(8px, 2.5cqmin, 12px) / 1.2 var(--font-sans); white-space: nowrap; color: var(--paper); }
.edges svg { inset: 0; width: 100%; height: 100%; overflow: visible; filter: drop-shadow(0 0 1px var(--deep)); }
.edges path { fill: none; stroke: var(--paper); vector-effect: non-scaling-stroke; }
.edges span { font-size: clamp(9px, 2.8cqmin, 11px); line-height: var(--labels); padding-inline: 0.3em; border-radius: 3px; background: var(--deep); }
.edges .bottom { translate: -50%; }
.edges .right { translate: 0 -50%; writing-mode: vertical-rl; }
.miles {
  display: flex; justify-content: space-between; padding-bottom: 0.6em; translate: -50% -50%; box-shadow: 0 0 0 0.3em #071c33b0; border-radius: 1px;
  background: repeating-linear-gradient(90deg, var(--paper) 0 20%, #4d8fb0 20% 40%) bottom / 100% 0.4em no-repeat #071c33b0;
}

.site { width: 5.5cqmin; height: 5.5cqmin; }
.site-name, .alibi { display: block; width: 15rem; padding: 0.3rem 0.5rem; color: var(--faded-ink); }
.site-name { white-space: nowrap; } /* Its chance changes, but never its size, which would move the items. */
.alibi { padding-top: 0; white-space: normal; color: var(--ink); }
.beach { --size: clamp(4.5cqmin, 1.5rem, 8cqmin); width: var(--size); height: var(--size); }

/* signs.stet gives each sign its width, and leaves room for this height, of a font that's at most
   3.15cqmin on a small chart and 2cqmin on a large one. Signs lie under the other buttons. */
.beach span {
  position: absolute; top: 50%; left: 50%; z-index: -1; translate: var(--small-spot);
  display: flex; align-items: baseline; width: max-content; max-width: var(--small-width); max-height: 1.4em;
  padding: 0.05em 0.45em; border-radius: 1em; box-shadow: inset 0 0 0 1px #f3ead355;
  font: italic min(clamp(10px, 1.7cqmin, 15px), 3.15cqmin) / 1.3 var(--serif); white-space: nowrap;
  color: var(--paper); background: #071c33d0;
}
.beach span::before { content: ""; position: absolute; inset: calc(50% - 0.85em) 0; } /* A slim sign is as easy to tap. */
.pin > hr {
  position: absolute; z-index: -2; width: var(--small-length); height: 1px; margin: 0; border: 0;
  rotate: var(--small-angle); transform-origin: 0; background: var(--paper); pointer-events: none;
}
@container (min-width: 500px) and (min-height: 500px) {
  .beach span { translate: var(--large-spot); max-width: var(--large-width); max-height: 1.7em; padding: 0.2em 0.7em; }
  .pin > hr { width: var(--large-length); rotate: var(--large-angle); }
}
/* The ring goes under the signs, so that it hides no letter. */
.pin > .beach:is(:enabled:hover, :focus-visible) { outline: none; }
.beach:is(:enabled:hover, :focus-visible)::after { content: ""; position: absolute; inset: 0; z-index: -2; border-radius: 50%; outline: 2px solid white; }
.beach i { padding-right: 0.1em; overflow: hidden; text-overflow: ellipsis; }
.beach:not(.replayed, [aria-pressed="true"], :has(b))::before {
  content: ""; position: absolute; inset: 36%; border: 1px solid var(--ink); rotate: 45deg; background: var(--paper);
}
.beach b { margin-left: 0.4em; font-family: var(--font-sans); font-style: normal; color: var(--duck); }
.beach[aria-pressed="true"] span { color: var(--ink); background: var(--paper); }
.beach[aria-pressed="true"] b { color: inherit; }

.theory-mark { position: absolute; width: 4.4cqmin; height: 4.4cqmin; translate: -50% -50%; border: 2px solid #7db4ff; border-radius: 22%; pointer-events: none; }
.theory-mark div { position: absolute; bottom: 85%; left: 50%; translate: -50%; display: flex; font-size: clamp(9px, 1.7cqmin, 13px); }
.theory-mark.hung div { top: 85%; bottom: auto; }
.theory-mark.flagged { border-top-color: transparent; }
.theory-mark i { box-shadow: 0 0 0 1px white; }
.theory-number { flex: none; width: 1.4em; border-radius: 22%; font: 700 1em / 1.4 var(--font-sans); text-align: center; color: white; background: var(--theory); }

.theory-dialog { width: 23rem; color: var(--ink); background: var(--paper); }
.theory-dialog :is(h2, p) { margin: 0; }
.theory-dialog h2 { font: italic 600 1.15rem / 1.3 var(--serif); }
.theory-dialog fieldset { display: grid; grid-template-columns: repeat(7, 1fr); gap: 0.25rem; }
.theory-dialog label { position: relative; display: flex; justify-content: center; align-items: center; min-height: 2.5rem; margin: 0; border: 1px solid var(--rule); border-radius: 0.4rem; background: #fffaec; }
.theory-dialog input { position: absolute; inset: 0; width: 100%; height: 100%; margin: 0; opacity: 0 !important; }
.theory-dialog label:has(:checked) { color: white; background: var(--theory); }
.theory-dialog label:has(:focus-visible) { outline: 2px solid var(--ink); }
.theory-dialog label:has(:disabled) { text-decoration: line-through; opacity: 0.45; background: none; }

/* The logbook */

.logbook {
  --side: 1.25rem; --between: 1rem; --clock: 2.5rem; --likeliest: 11rem;
  display: flex; flex-direction: column; gap: var(--between); z-index: 1; padding: 0 var(--side); overflow-y: auto;
  color: var(--ink); background: var(--paper); box-shadow: 0 0 1.5rem #0008; font-variant-numeric: tabular-nums;
}
.logbook::before, .logbook::after { content: ""; }
.logbook :is(h1, h2, p, ul, ol, dl, dd) { margin: 0; }
.logbook h1 { font: italic 600 1.35rem / 1.2 var(--serif); }
.logbook h2, .logbook header small { font: 600 0.7rem var(--font-sans); letter-spacing: 0.12em; text-transform: uppercase; }
.logbook :is(h2, small, .muted) { color: var(--faded-ink); }
.logbook section { display: grid; grid-template-columns: 100%; gap: 0.4rem; }
.logbook ol { display: grid; gap: 0.6rem; padding: 0.8rem 0 0.6rem 1.2rem; }
.logbook ul { padding: 0; list-style: none; }
.logbook ul li { display: flex; align-items: center; gap: 0.5rem; min-height: 1.9rem; margin: 0; border-top: 1px solid var(--rule); }
.logbook ul li > span { flex: 0 0 7.2rem; }
.logbook ul li > b { flex: 0 0 3.2rem; text-align: end; white-space: nowrap; }
.logbook .lead { margin-bottom: 0.6rem; font: 1.05rem / 1.45 var(--serif); }
.advice { flex: none; min-height: 6em; padding-left: 0.7rem; border-left: 3px solid var(--duck); font: italic 0.9rem / 1.45 var(--serif); align-content: center; }
.unkept { font-size: 0.85rem; color: #a8261c; }
.logbook h2 span { float: right; }
.logbook .running { margin-block: -0.4rem 0.3rem; font-weight: 600; }
.bar { flex: 1; height: 0.5rem; overflow: hidden; border-radius: 1rem; background: #0001; }
.bar i { display: block; height: 100%; background: var(--suspicion); transition: width 0.3s; }
:is(.batches, .theories) div { padding-block: 0.25rem; }
:is(.batches, .theories) small { display: block; }
.theories label { flex: 1; display: flex; align-items: center; gap: 0.5rem; font-weight: inherit; cursor: pointer; }
.theories div { flex: 1; }
.theories input { flex: none; }
.fits b { color: #1c6b35; }
.fails b { color: #a8261c; }
.dye { flex: none; width: 0.8rem; height: 0.8rem; border: 1px solid var(--ink); border-radius: 50%; }
.dye.white { background: #f4f8ff; }
.dye.green { background: #5cf08a; }
.dye.violet { background: #b592ff; }
.watchers b { margin-left: auto; }
.verdict h3 { margin: 0; font: italic 600 1.7rem var(--serif); color: #a8261c; }
.score { display: flex; justify-content: space-between; align-items: baseline; }
.score b { font: 600 1.25rem var(--serif); }
.ledger { display: grid; grid-template-columns: repeat(3, 1fr); gap: 0; padding-block: 0.5rem; border-block: 1px solid var(--rule); }
.ledger div { display: block; }
.ledger dt { font-size: 0.75rem; color: var(--faded-ink); }
.ledger dd { font: 600 1.2rem var(--serif); }
:is(.landings, .lanes) { flex: none; --border: var(--rule); }
:is(.landings, .lanes) :is(th, td) { height: auto; padding: 0.25rem 0.3rem; background: var(--paper); }

.graphs { --counted: #dd9a00; --watched: #fffdf5; font-size: 0.75rem; }
.graphs .counted { fill: var(--counted); background: var(--counted); }
.graphs .watched { fill: var(--watched); background: var(--watched); }
.graphs .unwatched { background: repeating-linear-gradient(135deg, #a89f88 0 1px, #ddd4bc 1px 5px); }
.graphs .predicted { fill: #1a5fd026; background: #1a5fd026; }
.graphs i.predicted { box-shadow: inset 0 0 0 1.5px var(--theory); }
.plot .outline { fill: none; stroke: var(--theory); stroke-width: 1.5px; vector-effect: non-scaling-stroke; }
.timing { font-weight: 600; color: var(--theory); }
.key { display: flex; flex-wrap: wrap; gap: 0 0.7rem; }
:is(.key, .total) i { display: inline-block; width: 0.8em; height: 0.8em; margin-right: 0.35em; box-shadow: 0 0 0 1px #0003; }
.graph { container-type: inline-size; margin: 0; padding-block: 0.3rem; border-top: 1px solid var(--rule); }
.graph figcaption { margin: 0; font: italic 600 1rem var(--serif); text-align: end; color: var(--ink); }
.plot { position: relative; height: 5.5rem; box-shadow: 0 1px var(--ink); cursor: crosshair; touch-action: pan-y; user-select: none; outline-offset: -2px; scroll-margin-bottom: 3.4rem; }
.plot > * { position: absolute; inset: 0; height: 100%; pointer-events: none; }
.plot svg { width: 100%; overflow: visible; }
.plot :is(.counted, .watched) { shape-rendering: crispEdges; }
.plot .cursor { width: 0; border-left: 1px dashed var(--ink); }
.scale { display: flex; flex-direction: column; justify-content: space-between; }
.scale span { display: flex; align-items: end; height: 1px; background: #0002; line-height: 1.2; color: var(--faded-ink); text-shadow: 0 0 2px var(--watched), 0 0 2px var(--watched); }
.dates { position: relative; height: 1.2rem; font-size: min(3.4cqw, 0.75rem); color: var(--faded-ink); }
.dates span { position: absolute; padding-top: 4px; translate: -50%; white-space: nowrap; background: linear-gradient(var(--ink) 0 0) top / 1px 4px no-repeat; }
.reading { display: flex; align-items: center; gap: 0.2rem; height: 2.2rem; font-weight: 600; line-height: 1.2; }
.reading p { flex: 1; text-align: center; }

.logbook button:not(.primary, .plain, .link, th *) { border: 1px solid var(--rule); background: #fffaec; }

/* The clock and the likeliest sites stay in sight as the logbook scrolls. */
.clock, .likeliest { position: sticky; z-index: 5; flex: none; margin-inline: calc(-1 * var(--side)); padding-inline: var(--side); background: var(--paper); }
.likeliest { top: var(--clock); bottom: 0; box-shadow: 0 1px var(--rule); }
.logbook > :not(.clock, .likeliest), .logbook > :not(.clock, .likeliest) * { scroll-margin-top: calc(var(--clock) + var(--below-clock, 0rem) + 0.5rem); }
.likeliest ~ * { --below-clock: var(--likeliest); }
.clock { top: 0; flex-wrap: nowrap; height: var(--clock); margin-block: -0.4rem calc(0.35rem - var(--between)); --gap: 0.3rem; }
.clock time { font-weight: 600; line-height: 1.1; }
.logbook .clock button[aria-pressed="true"] { background: var(--duck); }
.year { position: relative; display: flex; font-size: 0.7rem; line-height: 1.25rem; text-align: center; }
.year span { flex: 1; opacity: 0.55; transition: opacity 0.4s; }
.year .now { font-weight: 600; opacity: 1; }
.year .winter { background: #bcd6e4; }
.year .spring { background: #b3dba0; }
.year .summer { background: #f2dc7a; }
.year .autumn { background: #eab088; }
.year i { position: absolute; top: -5px; translate: -50%; border: 5px solid transparent; border-top: 8px solid var(--ink); }

@media (orientation: portrait) {
  main { --logbook: calc(100% / 3); grid-template: minmax(0, 1fr) var(--logbook) / 100%; }
  .toasts { --toasts-inset: auto 0 var(--logbook); }
  .logbook { --side: 1rem; --between: 0.7rem; }
  .logbook header { display: flex; flex-direction: row-reverse; justify-content: space-between; align-items: baseline; }
  .logbook h1 { font-size: 1.1rem; }
  .logbook .lead { font-size: 0.9rem; }
  .advice { min-height: 0; }
}

/* Where the logbook is short, the likeliest sites go side by side, to leave room for a graph. */
@media (orientation: portrait), (max-height: 600px) {
  .logbook { --likeliest: 3.9rem; }
  .logbook .likeliest { gap: 0; padding-top: 0.2rem; font-size: 0.8rem; box-shadow: 0 1px var(--rule), 0 -1px var(--rule); }
  .likeliest h2 { font-size: 0.6rem; letter-spacing: 0.05em; }
  .leads { display: flex; gap: 0.5rem; }
  .logbook .leads li { flex: 0 1 auto; flex-wrap: wrap; gap: 0 0.25rem; min-height: 1.8rem; border: 0; }
  .logbook .leads li > :is(span, b) { flex: none; }
  .leads button { font-size: inherit; }
  .leads .bar { display: none; }
  .logbook .running { margin-block: 0 0.15rem; font-size: 0.7rem; line-height: 1.1; }
  .logbook .leads .muted { position: absolute; top: 0.2rem; right: var(--side); min-height: 0; font-size: 0.7rem; line-height: 1.1; }
}

@media (max-height: 450px) {
  .theory-dialog { width: 34rem; padding: 0.8rem 1rem; }
  .theory-dialog form { gap: 0.5rem; }
}
