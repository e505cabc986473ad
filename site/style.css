@import "stet/look";

@palette { color: #2f6b4a; gray: warm }

:root {
  --radius: 0.5rem;
  --font-heading: "Rockwell", "Roboto Slab", "Bitter", "Charter", Georgia, serif;
  --bench: light-dark(#f4efe6, #26231f);  /* what an offcut is drawn on */
  --pencil: #3b2c1c;
  --saw: light-dark(#c2410c, #f0642a);
}

/* Signing in */

.welcome { display: grid; grid-template-columns: repeat(auto-fit, minmax(min(22rem, 100%), 1fr)); align-content: center; align-items: center; gap: 2rem 3rem; max-width: 62rem; min-height: 100dvh; margin-inline: auto; padding: 1.5rem }
.welcome h1 { font-size: 2.4rem; line-height: 1.1 }
.welcome h1 + p { font-size: 1.1rem }
.welcome .thumbnail { border-radius: var(--radius) }
.sign-in { width: 100%; max-width: 24rem; margin-inline: auto }
.signed-out { visibility: hidden }
.sign-in-again { width: 26rem; border: 0; background: none; box-shadow: none }
.sign-in-again[open] { display: grid; gap: 1rem }
.sign-in-again > .row { order: -1 }
.sign-in-again::backdrop { background: var(--background) }
fieldset[name=code] { display: contents }

/* Small parts */

hgroup { overflow-wrap: anywhere }  /* A list's name may be one long word. */
.brand { font-family: var(--font-heading); font-size: 1.2rem }
.with-icon { display: inline-flex; align-items: center; gap: 0.4em }
.tag { font-weight: 600; font-variant-numeric: tabular-nums; color: var(--foreground) }
.swatch { width: 0.9em; height: 0.9em; flex: none; border-radius: 3px; box-shadow: inset 0 0 0 1px #0003 }
.row-buttons { display: flex; justify-content: end; gap: 0.1rem }
.back { justify-self: start; color: var(--muted-foreground); text-decoration: none }
.release-notice { display: flex; align-items: center; justify-content: space-between; overflow-wrap: anywhere }
.refusal { padding-block: 4rem }
.refusal h1 { color: var(--foreground); font-size: 1.4rem }
.pager { justify-content: center }
.chips { display: flex; flex-wrap: wrap; gap: 0.5rem }
.chips button { flex: none; border-radius: 2rem }
.chips [aria-pressed=true] { background: var(--primary); color: var(--primary-foreground) }

/* Forms */

.short-form { max-width: 28rem }
form.full, dialog.roomy form { max-width: none }
dialog.roomy { width: 38rem }
.unit { padding-inline-end: 0.4rem; color: var(--muted-foreground) }
.fields { display: grid; grid-template-columns: repeat(3, minmax(0, 1fr)); gap: 0.75rem 1rem }
.fields .double { grid-column: span 2 }
.fields select { width: 100% }
.with-preview { display: flex; flex-wrap: wrap; gap: 1rem 1.5rem }
.with-preview > .fields { flex: 2 1 28rem }
.with-preview > .thumbnail { flex: 1 1 16rem; border-radius: var(--radius) }

/* Offcuts and lists on tiles */

.cards { display: grid; grid-template-columns: repeat(auto-fill, minmax(15.5rem, 1fr)); gap: 1rem; padding: 0; list-style: none }
.rows { display: grid; gap: 0.75rem; margin: 0; padding: 0; list-style: none }
:is(.cards, .rows):empty { display: none }
.tile { position: relative; display: flex; flex-direction: column; gap: 0; margin: 0; padding: 0; overflow: hidden }
.tile .about { display: flex; flex: 1; flex-direction: column; gap: 0.2rem; min-width: 0; padding: 0.85rem 1rem; overflow-wrap: anywhere }
.tile .about > * { margin-block: 0 }
.tile :is(h2, h3) { font-size: 1.15rem }
.note { font-style: italic; overflow-wrap: anywhere }
.tile .about > .small-print { display: flex; justify-content: space-between; margin-top: auto; padding-top: 0.5rem; font-size: 0.85rem }
.tile.sideways { flex-direction: row }
.tile.sideways > .thumbnail { flex: 0 0 38%; padding: 0.75rem }
.tile .about > .coverage { margin-top: auto; padding-top: 0.4rem }
.coverage { display: grid; grid-template-columns: 1fr auto; align-items: baseline; gap: 0.25rem }
.coverage p { margin: 0 }
.coverage strong { color: var(--primary-text); font-size: 1.3rem }
:is(.tile, .coverage) progress { grid-column: 1 / -1; width: 100% }
.tile .about > .fit { display: flex; align-items: center; justify-content: space-between; gap: 0.5rem; margin-top: 0.35rem; padding: 0.35rem 0.6rem; border-radius: var(--radius); background: color-mix(in srgb, var(--primary) 13%, transparent); color: var(--primary-text); font-weight: 600; text-decoration: none }
.fit svg { flex: none }
.covers-tile { color: inherit; text-decoration: none }
.covers-tile::after { content: ""; position: absolute; inset: 0 }
.tile:has(.covers-tile):hover { border-color: var(--primary) }

/* A list */

.workbench { display: grid; grid-template-columns: repeat(auto-fit, minmax(min(26rem, 100%), 1fr)); gap: 2rem; align-items: start }
.lettered { display: flex; align-items: center; gap: 0.6rem }
.letter { display: grid; place-items: center; flex: none; min-width: 1.7rem; height: 1.7rem; border-radius: 4px; color: var(--pencil); font-weight: 700 }
.two-lines { display: grid; overflow-wrap: anywhere }
.two-lines small { color: var(--muted-foreground); font-weight: 400 }

/* A plan */

.plan > h2 { margin-top: 1rem }
.plan > .rows { gap: 2rem }
.plan[aria-busy=true] > :not(.plan-summary) { opacity: 0.5 }
.planned { margin: 0 }
.planned > .card { flex: 1 1 20rem; min-width: 0 }

/* Drawings */

.thumbnail { display: grid; place-items: center; padding: 1rem; background: var(--bench); text-align: center }
.thumbnail svg { width: 100%; height: auto; max-height: 13rem; overflow: visible }
.wood, .grain, .piece { vector-effect: non-scaling-stroke; stroke: var(--pencil) }
.wood, .piece { stroke-opacity: 0.55 }
.grain { fill: none; stroke-opacity: 0.18; pointer-events: none }

.with-sidebar { display: flex; flex-wrap: wrap; gap: 1.5rem; align-items: start }
.with-sidebar > .diagram { flex: 999 1 32rem; min-width: 0 }
.with-sidebar > aside { flex: 1 1 20rem }
.with-sidebar .stack > button { width: 100% }
.diagram { margin: 0 }
.with-sidebar + .stack { margin-top: 2rem }
.diagram .zoomable-frame { border-radius: var(--radius) }
.diagram svg[role=img] { display: block; width: 100%; height: auto; background: var(--bench) }
.diagram text { text-anchor: middle; dominant-baseline: central }
.diagram figcaption { display: flex; flex-wrap: wrap; gap: 0.25rem 1.5rem; margin-top: 0.6rem; color: var(--muted-foreground) }
.diagram .label { fill: var(--pencil) }
.dimensions { fill: var(--muted-foreground) }
.dimensions path { fill: none; stroke: var(--muted-foreground); vector-effect: non-scaling-stroke }
.strip-cuts { stroke: var(--saw); stroke-width: 2; stroke-dasharray: 7 5; vector-effect: non-scaling-stroke }
.cut-sample { width: 1.5em; border-top: 2px dashed var(--saw) }
.steps { grid-template-columns: repeat(auto-fill, minmax(min(17.5rem, 100%), 1fr)) }
.steps > li { display: grid; align-content: start; gap: 0.6rem; margin: 0; break-inside: avoid }
.facts { display: grid; grid-template-columns: auto 1fr; gap: 0.35rem 1.25rem; margin: 0 }
:is(.facts, .notes) dt { color: var(--muted-foreground); font: inherit }
.facts dd { margin: 0; overflow-wrap: anywhere }
.notes, .notes dd { margin: 0 }
.notes dd + dt { margin-top: 0.5rem }

@media print {
  .screen-only, .back, .diagram .zoomable-buttons { display: none }
  .diagram, .letter, .swatch { print-color-adjust: exact }
  .zoomable-picture { scale: none !important; translate: none !important; transition: none }
}

/* A small drawing's margin is narrower than the zoom buttons, so they go below it. */
@media (max-width: 40rem), (pointer: coarse) {
  .diagram .zoomable-buttons { position: static; justify-content: end; margin-top: 0.4rem }
}

@media (max-width: 40rem) {
  .chips { flex-wrap: nowrap; overflow-x: auto }
  .tile.sideways { flex-direction: column }
  .fields { grid-template-columns: repeat(2, minmax(0, 1fr)) }
  .fields .double:not(.whole-row) { grid-column: auto }
  .with-preview > p.thumbnail { display: none }
}
