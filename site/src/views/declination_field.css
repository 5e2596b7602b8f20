.declination { margin-top: 1rem; padding-top: 0.875rem; border-top: 1px solid var(--border) }

label {
  display: flex;
  gap: 0.75rem;
  align-items: center;
  justify-content: space-between;
  font: 600 1.15rem var(--font-heading);
}

.input { flex: 0 1 8rem; font: 400 0.85rem var(--font-sans) }
input { width: 100%; min-width: 0; padding-inline-end: 0; font-family: var(--font-readings) }
.hint { margin: 0.625rem 0 0 }
.hint.danger { color: var(--open) }
