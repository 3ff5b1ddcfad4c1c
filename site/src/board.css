.board { display: grid }

/* One finger drags a year, and two still zoom the page. */
canvas { grid-area: 1 / 1; width: 100%; height: auto; touch-action: pinch-zoom; user-select: none }

.over-lawn { cursor: pointer }
.over-year { cursor: grab }
.dragging { cursor: grabbing }

/* The selected cell shows where the keys will act, so the lawn needs an outline only without one. */
canvas:focus-visible { border-radius: 16px }
.has-cursor:focus-visible { outline: none }

.labels {
  position: relative;
  grid-area: 1 / 1;
  container-type: inline-size;
  color: var(--faint-ink);
  line-height: 1;
  pointer-events: none;
  user-select: none;
}

.labels span { position: absolute; font-size: clamp(0.7rem, 2.2cqw, 0.95rem) }
.row-number { translate: calc(-100% - 1.2cqw) -50% }
.picked, #address { color: var(--gold); font-weight: 700 }
#address { top: 1%; right: 0; max-width: 22%; text-align: right; text-wrap: balance }
#address::first-letter { text-transform: uppercase }
