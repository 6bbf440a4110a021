.code-field { height: 3.5rem; font-family: var(--font-digits); font-size: 1.6rem; letter-spacing: 0.06em }
h1 { margin: 0 }
.findings { --gap: 0.75rem }
button { min-height: 2.75rem; width: 100% }
