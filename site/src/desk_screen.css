.desk { display: grid; grid-template-columns: minmax(0, 1fr); gap: 2rem; align-items: start }

@media (min-width: 56rem) {
  .desk { grid-template-columns: 27rem minmax(0, 1fr); gap: 3rem }
}

h2 { flex: 99 1 auto }
input[type=search] { flex: 1 0 11rem; width: 11rem }
.reports { margin: 0; padding: 0; list-style: none }
.reports li { display: grid; gap: 0.35rem; padding-block: 1rem; border-bottom: 1px solid var(--border) }
h3 { flex: 1; font-size: 1rem; overflow-wrap: anywhere }
