.choices { display: grid; gap: 0.5rem }

.choice {
  display: flex;
  align-items: start;
  gap: 0.75rem;
  width: 100%;
  padding: 0.75rem 1rem;
  border: 1px solid var(--border);
  border-radius: var(--radius);
  cursor: pointer;
}

.choice:hover { background: var(--muted) }
.choice:has(:checked) { border-color: var(--primary); box-shadow: 0 0 0 1px var(--primary) }
.choice-text { display: grid; gap: 0.4rem; overflow-wrap: anywhere }
.choice-text small { color: var(--muted-foreground); font-size: 0.8rem }
.comparison { display: grid; grid-template-columns: max-content 1fr; align-items: baseline; gap: 0.2rem 0.75rem; font-size: 1.1rem }
