.heading { align-items: center; justify-content: space-between; row-gap: 0.5rem }

.errors {
  display: grid;
  grid-template-columns: repeat(auto-fit, minmax(5.5rem, 1fr));
  gap: 0.5rem;
}

label { gap: 0.125rem; color: var(--muted-foreground); font-size: 0.85rem; font-weight: 400 }

@media (max-width: 30rem) {
  .errors { grid-template-columns: 1fr 1fr }
}
