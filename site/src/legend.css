.legend {
  display: grid;
  grid-template-columns: 1fr 1fr;
  gap: 0.5rem;
  margin: auto 0 0;
  padding: 1rem 0 0;
  border-top: 1px solid var(--line);
  list-style: none;
}

li { display: flex; align-items: center; gap: 0.35rem }
canvas { flex: none; width: 2.3rem; height: 2.3rem }
li div { display: grid; line-height: 1.25 }
strong { font-size: 0.85rem; font-weight: 600 }
small { color: var(--faint-ink); font-size: 0.75rem }
