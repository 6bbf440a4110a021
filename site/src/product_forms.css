.name-and-price { display: grid; grid-template-columns: 1fr 8rem; gap: 0.75rem }
.apart { margin-inline-end: auto }
textarea { width: 100%; height: 12rem; font-family: var(--font-digits); white-space: pre }
