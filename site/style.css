@import "stet/look";

@palette { color: #f0c05a; gray: warm }

:root {
  --radius: 10px;
  --font-heading: "Iowan Old Style", "Palatino Linotype", Palatino, Georgia, "Liberation Serif", serif;
  --night: #0b1714;
  --ink: #f4eedd;
  --faint-ink: #adbcae;
  --gold: #f0c05a;
  --alarm: #ff8a7d;
  --line: rgb(220 240 220 / 0.14);
}

body {
  background: radial-gradient(ellipse 80% 75% at 38% 42%, #1b3a30, var(--night)) fixed var(--night);
  color: var(--ink);
}

.app {
  display: grid;
  grid-template-rows: auto 1fr;
  min-height: 100dvh;
  max-width: 90rem;
  margin-inline: auto;
  padding: 0.9rem 1.5rem;
  background: none;
  color: var(--ink);
}

.app > header { display: flex; flex-wrap: wrap; align-items: center; gap: 0.5rem 1.5rem }

h1 { margin-right: auto; font-size: 1.7rem; font-weight: 600; letter-spacing: 0 }

/* The lawn is as large as it can be without pushing the timeline out of the window. */
.stage {
  position: relative;
  width: min(100%, max(26rem, (100dvh - 10.5rem) * 1000 / 920));
  margin-inline: auto;
}

main {
  display: grid;
  grid-template-columns: minmax(0, 1fr) 22rem;
  align-items: center;
  gap: 2rem;
}

aside {
  display: grid;
  gap: 1rem;
  padding: 1.25rem;
  border: 1px solid var(--line);
  border-radius: 16px;
  background: rgb(6 14 12 / 0.55);
}

/* Most lawns are made at once, so the wait only shows if it goes on. */
.sowing :is(canvas, .timeline, aside section) { opacity: 0.25; transition: opacity 0.2s 0.15s }

.waiting {
  position: absolute;
  inset: 45% 0 auto;
  font: italic 1.5rem var(--font-heading);
  text-align: center;
  animation: appear 0.2s 0.15s backwards;
}

@keyframes appear { from { opacity: 0 } }
