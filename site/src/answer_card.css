.answer { display: grid; gap: 0.5rem; padding: 0.75rem 1rem; border-radius: var(--radius); background: var(--muted) }
.note { font-weight: 500; overflow-wrap: anywhere }
.badges { display: inline-flex; flex-wrap: wrap; gap: 0.25rem }
