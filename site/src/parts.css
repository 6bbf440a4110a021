.digits { font-family: var(--font-digits); white-space: nowrap }
.gap { margin-inline-start: 0.5ch }
.marked { background: #fde047; color: #1c1917; font-weight: 700; box-shadow: 0 2px 0 #a16207 }
