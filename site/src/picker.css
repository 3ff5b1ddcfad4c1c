.levels { display: flex; gap: 0.25rem }

.levels a {
  display: grid;
  padding: 0.3rem 0.9rem;
  border-radius: var(--radius);
  color: var(--ink);
  font-weight: 600;
  line-height: 1.25;
  text-align: center;
  text-decoration: none;
}

.levels small { color: var(--faint-ink); font-size: 0.75rem; font-weight: 400 }
.levels a:hover { background: var(--line) }
.levels a[aria-current] { background: var(--line); color: var(--gold) }

.heading { display: flex; align-items: center; gap: 0.25rem }
.heading .end { margin-left: auto }
h2 { margin-right: 0.4rem; font-size: 1.5rem }

.onward { display: grid; gap: 0.5rem }

@media (width < 56rem) {
  h2 { font-size: 1.15rem }
  .heading { margin-bottom: -0.6rem }
  .solved { display: none }
  .levels { gap: 0 }
  .levels a { flex: 1 1 auto; padding-inline: 0.25rem; font-size: 0.85rem }
}

@media (height < 32rem) and (width >= 35rem) {
  h2 { font-size: 1.15rem }
  .heading { margin-bottom: -0.3rem }
  .levels { gap: 0 }
  .levels a { padding-inline: 0.4rem; font-size: 0.85rem }
  .levels small { display: none }
}
