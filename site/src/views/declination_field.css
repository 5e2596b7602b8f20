label {
  display: flex;
  gap: 0.75rem;
  align-items: center;
  justify-content: space-between;
  font: 600 1.15rem var(--font-heading);
}

label :global(.input) { flex: 0 1 8rem; font: 400 0.85rem var(--font-sans) }
