.reach { display: inline-flex; align-items: center; gap: 0.6rem }
.track { width: 5.5rem; height: 0.9rem; background: var(--border); mask: repeating-linear-gradient(90deg, #000 0 3px, #0000 3px 4px) }
.fill { display: block; height: 100%; background: var(--beam) }
