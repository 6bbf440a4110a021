.back { display: inline-flex; align-items: center; gap: 0.4rem; width: fit-content; text-decoration: none }
.case { display: grid; grid-template-columns: minmax(0, 1fr); gap: 2rem; align-items: start }

@media (min-width: 56rem) {
  .case { grid-template-columns: repeat(2, minmax(0, 1fr)); gap: 3rem }
}

.reach { margin-top: 1rem }
.words { overflow-wrap: anywhere }
