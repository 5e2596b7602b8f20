.verdict {
  --tone: var(--muted-foreground);
  display: flex;
  flex-wrap: wrap;
  gap: 0.5rem 2rem;
  align-items: center;
  outline: none;
  min-height: 5.5rem;
}

.is-ordinary { --tone: var(--closed) }
.is-blunder { --tone: var(--open) }

.verdict > div { flex: 1 1 22rem }
h2 { margin: 0 0 0.25rem; font-size: 1.65rem; line-height: 1.2 }
p { margin: 0; color: var(--muted-foreground) }

.figure { display: grid; justify-items: end; font-size: 0.85rem }

.figure strong {
  color: var(--tone);
  font: 600 2.5rem / 1.1 var(--font-heading);
  font-variant-numeric: lining-nums tabular-nums;
}

@media (max-width: 40rem) {
  h2 { font-size: 1.35rem }
  .figure { display: flex; flex-wrap: wrap; gap: 0 0.75rem; align-items: baseline }
  .figure strong { font-size: 1.9rem }
}
