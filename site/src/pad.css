.pad { display: flex; gap: 0.35rem }
.pad button { flex: 1; min-width: 0; height: 2.9rem; padding: 0; font-size: 1.25rem; font-weight: 700 }
.pad button[aria-pressed="true"] { background: var(--ink); color: var(--night) }
