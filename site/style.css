@import "stet/look";

@palette { color: #f0c05a; gray: warm }

:root {
  --radius: 10px;
  --font-heading: "Iowan Old Style", "Palatino Linotype", Palatino, Georgia, "Liberation Serif", serif;
  --night: #0b1714;
  --ink: #f4eedd;
  --faint-ink: #adbcae;
}

body {
  background: radial-gradient(ellipse 80% 75% at 38% 42%, #1b3a30, var(--night)) fixed var(--night);
  color: var(--ink);
}

.app {
  display: grid;
  grid-template-rows: auto 1fr;
  min-height: 100dvh;
  max-width: 90rem;
  margin-inline: auto;
  padding: 0.9rem 1.5rem;
  background: none;
  color: var(--ink);
}

h1 { font-size: 1.7rem; font-weight: 600; letter-spacing: 0 }

/* The lawn is as large as it can be without pushing the timeline out of the window. */
.stage {
  width: min(100%, max(26rem, (100dvh - 10.5rem) * 1000 / 920));
  margin-inline: auto;
}

.board { display: grid }
.board canvas { grid-area: 1 / 1; width: 100%; height: auto }

main {
  display: grid;
  grid-template-columns: minmax(0, 1fr) 22rem;
  align-items: center;
  gap: 2rem;
}

.pad { display: flex; gap: 0.35rem }
.pad button { flex: 1; min-width: 0; height: 2.9rem; padding: 0; font-size: 1.25rem; font-weight: 700 }
.pad button[aria-pressed="true"] { background: var(--ink); color: var(--night) }
