input { width: 100%; min-width: 0; padding-inline-end: 0; font-family: var(--font-readings) }
.hint.danger { color: var(--open) }
