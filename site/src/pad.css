.pad { display: grid; gap: 0.35rem }
.digits, .notes { display: flex; align-items: center; gap: 0.35rem }
.pad button, .notes label { flex: 1; min-width: 0 }

.digits button { height: 2.9rem; padding: 0; font-size: 1.25rem; font-weight: 700 }
.digits button[aria-pressed="true"] { background: var(--ink); color: var(--night) }

/* Whatever makes a note has the color that notes have on the lawn. */
.notes button { height: 2.3rem; padding: 0; color: var(--pencil) }
.pencilling .digits button { color: var(--pencil); font-style: italic; font-weight: 500 }
.pencilling .digits button[aria-pressed="true"],
.notes button[aria-pressed="true"] { background: var(--pencil); color: var(--night) }
