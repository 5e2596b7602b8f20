.instruments { margin-top: 1rem; padding-top: 0.875rem; border-top: 1px solid var(--border) }
.heading { align-items: center; justify-content: space-between; row-gap: 0.5rem }

.errors {
  display: grid;
  grid-template-columns: repeat(auto-fit, minmax(5.5rem, 1fr));
  gap: 0.5rem;
}

label { gap: 0.125rem; color: var(--muted-foreground); font-size: 0.85rem; font-weight: 400 }
input { width: 100%; min-width: 0; padding-inline-end: 0; font-family: var(--font-readings) }
.hint { margin: 0.625rem 0 0 }
.hint.danger { color: var(--open) }

@media (max-width: 30rem) {
  .errors { grid-template-columns: 1fr 1fr }
}
