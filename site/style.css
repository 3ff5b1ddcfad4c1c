@import "stet/look";

@palette { color: #f0c05a; gray: neutral }

:root {
  --radius: 10px;
  --font-heading: "Iowan Old Style", "Palatino Linotype", Palatino, Georgia, "Liberation Serif", serif;
  --night: #0b1714;
  --ink: #f4eedd;
  --faint-ink: #adbcae;
  --gold: #f0c05a;
  --alarm: #ff8a7d;
  --pencil: #a9dcff;
  --clash: #ffb020;
  --line: rgb(220 240 220 / 0.14);
}

html { background: var(--night) }

body {
  background: radial-gradient(ellipse 80% 75% at 38% 42%, #1b3a30, var(--night)) var(--night);
  color: var(--ink);
}

.app {
  --secondary: #213a32;
  --muted: #213a32;
  --accent: #2b483e;
  display: grid;
  grid-template-rows: auto 1fr;
  gap: 0.4rem;
  min-height: 100dvh;
  max-width: 90rem;
  margin-inline: auto;
  padding: 0.9rem 1.5rem;
  background: none;
  color: var(--ink);
  outline: none;
}

:where(h1, h2, h3, p) { margin: 0 }
h1, h2, h3 { font-family: var(--font-heading); font-weight: 600; letter-spacing: 0 }

.app > header { display: flex; flex-wrap: wrap; align-items: center; gap: 0.5rem 1.5rem }

h1 { margin-right: auto; font-size: 1.7rem }

/* The lawn is as large as it can be without pushing the timeline out of the window. */
.stage {
  position: relative;
  width: min(100%, max(26rem, (100dvh - 11.2rem) * 1000 / 920));
  margin-inline: auto;
}

main {
  display: grid;
  grid-template-columns: minmax(0, 1fr) 22rem;
  align-items: center;
  gap: 2rem;
}

/* It has room for the most that it holds, so that it stays still when a lawn is solved. */
aside {
  display: flex;
  flex-direction: column;
  min-height: 56.5rem;
  gap: 1rem;
  padding: 1.25rem;
  border: 1px solid var(--line);
  border-radius: 16px;
  background: rgb(6 14 12 / 0.55);
}

/* A panel that's taller than the window mustn't take the lawn down with it. */
@media (height < 62rem) {
  main { align-items: start }
}

/* Most lawns are made at once, so the wait only shows if it goes on. */
.sowing :is(canvas, .timeline, aside section) { opacity: 0.25; transition: opacity 0.2s 0.15s }

.waiting {
  position: absolute;
  inset: 45% 0 auto;
  font: italic 1.5rem var(--font-heading);
  text-align: center;
  animation: appear 0.2s 0.15s backwards;
}

@keyframes appear { from { opacity: 0 } }

/* On a narrow screen the panel is dealt out above and below the lawn, with the pad nearest. */
@media (width < 56rem) {
  .app { padding: 0.5rem 0.75rem 1.5rem }
  .app > header { gap: 0.2rem }
  .app > header nav { order: 1; width: 100% }
  h1 { font-size: 1.35rem }

  main {
    grid-template-columns: minmax(0, 1fr);
    align-content: start;
    gap: 0.6rem;
    width: min(100%, 38rem);
    margin-inline: auto;
  }

  .stage { width: min(100%, max(22rem, 100dvh - 24rem)) }
  aside { display: contents }
  .heading, .briefing { order: -1 }
  .stage, .pad { order: 0 }
  .advice, .tools, .findings { order: 1 }
  .details { order: 2 }
  .tallies, .switches, .legend { order: 3 }
}

/* On a short screen the lawn takes all the height under one row of header, with the pad beside it. */
@media (height < 32rem) and (width >= 35rem) {
  .app { gap: 0.25rem; padding: 0.25rem 0.75rem 1rem }
  .app > header { flex-wrap: nowrap; gap: 0.5rem }
  .app > header nav { order: 0; width: auto }
  h1 { font-size: 1rem; white-space: nowrap }

  main {
    grid-template-columns: minmax(0, 1fr) min(22rem, 46%);
    gap: 1rem;
    width: 100%;
  }

  .stage { width: min(100%, (100dvh - 3rem) * 1000 / 920) }
  aside { display: flex; min-height: 0; gap: 0.5rem; padding: 0; border: 0; background: none }
  .heading { order: -1 }
  .pad, .tools, .details { order: 0 }
  .briefing, .advice, .findings { order: 1 }
  .tallies, .switches, .legend { order: 2 }
}
