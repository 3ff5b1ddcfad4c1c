.workings, .findings { display: grid; gap: 0.9rem }

.briefing { color: var(--faint-ink) }

.tallies { display: grid; grid-template-columns: 1fr 1fr; gap: 1rem; margin: 0 }

/* The line under a tally fills as it nears its goal. */
.tallies > div {
  --bar: var(--gold);
  padding-bottom: 0.5rem;
  background: linear-gradient(to right, var(--bar) var(--share), var(--line) 0) bottom / 100% 3px no-repeat;
}

.tallies > .over { --bar: var(--alarm); color: var(--alarm) }
dt { color: var(--faint-ink); font-size: 0.85rem }
dd { margin: 0; font: 600 1.45rem/1.2 var(--font-heading); font-variant-numeric: lining-nums tabular-nums }

/* These keep their height, so that the buttons don't move as the words change. */
.advice { min-height: 3lh }
.details { min-height: 7lh; color: var(--faint-ink) }

.clashes.some { color: var(--ink) }
.clashes.some #clash-count, .clashes :global(svg) { color: var(--clash); font-weight: 600 }
.clashes :global(svg) { margin-right: 0.3rem }

.findings h3 { color: var(--gold); font-size: 1.5rem }
.findings ul { display: grid; gap: 0.5rem; margin: 0; padding: 0; list-style: none }
.findings li { padding-left: 0.7rem; border-left: 3px solid oklch(0.8 0.15 var(--hue)) }
.findings strong { color: oklch(0.84 0.12 var(--hue)) }

.tools { display: flex; gap: 0.25rem }
.tools .end { margin-left: auto }
.switches { display: grid; grid-template-columns: auto 1fr; align-items: center; gap: 0.5rem 1rem }
.switches label:first-child { grid-column: 1 / -1 }
.switches :is(label, p) { color: var(--faint-ink); font-size: 0.85rem; font-weight: 400 }
#ages-hidden { text-align: right }

@media (width < 56rem) or (height < 32rem) {
  .workings { display: contents }
}

/* With the panel under the lawn, a clash's reason changes places with the advice, to be on the first
   screen. They're as tall as each other, so no button moves. */
@media (width < 35rem) or ((width < 56rem) and (height >= 32rem)) {
  .details { display: contents }
  .about-cell, .clashes { order: 2; min-height: 3lh }
  .clashes:has(#clash-reason) { order: 1 }
  .workings:has(#clash-reason) .advice { order: 2 }
}
