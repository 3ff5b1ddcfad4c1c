.board { display: grid }

/* One finger drags a year, and two still zoom the page. */
canvas { grid-area: 1 / 1; width: 100%; height: auto; touch-action: pinch-zoom; user-select: none }

.over-lawn { cursor: pointer }
.over-year { cursor: grab }
.dragging { cursor: grabbing }

/* The selected cell shows where the keys will act, so the lawn needs an outline only without one. */
canvas:focus-visible { border-radius: 16px }
.has-cursor:focus-visible { outline: none }
