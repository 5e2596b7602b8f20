ol { container-type: inline-size; display: grid; gap: 0.375rem; margin: 0 0 0.5rem; padding: 0; list-style: none }

li {
  --tone: var(--open);
  display: flex;
  gap: 0.5rem;
  align-items: center;
  margin: 0;
  padding-right: 0.75rem;
  border: 1px solid var(--border);
  border-radius: 0.625rem;
  background: var(--sheet);
}

li.closes { --tone: var(--closed) }
li:hover { border-color: var(--muted-foreground) }
li.is-previewed { border-color: var(--trial); box-shadow: 0 0 0 1px var(--trial) }
li.is-previewed .rank { background: var(--trial); color: var(--sheet) }

.pick {
  display: grid;
  flex: 1;
  grid-template-columns: 1.75rem minmax(0, 1fr) auto 9rem;
  gap: 0.125rem 0.875rem;
  align-items: center;
  min-width: 0;
  padding: 0.5rem 0.75rem;
  border-radius: 0.625rem;
  text-align: start;
}

.rank {
  display: grid;
  place-items: center;
  height: 1.75rem;
  border-radius: 50%;
  background: var(--muted);
  font-size: 0.85rem;
  font-weight: 600;
}

.pick :global(.what), .remaining { display: grid; overflow-wrap: anywhere }
.pick :global(small) { color: var(--muted-foreground); font-size: 0.85rem }
.pick :global(.change) { display: flex; flex-wrap: wrap; gap: 0 0.5rem; align-items: center; font: 1rem var(--font-readings) }

.remaining { justify-items: end; font-variant-numeric: tabular-nums }
.remaining strong { color: var(--tone) }

@container (max-width: 44rem) {
  .pick { grid-template-columns: 1.75rem minmax(0, 1fr); gap: 0.125rem 0.625rem; padding-right: 0 }
  .rank { grid-row: span 3 }
  .remaining { display: flex; flex-wrap: wrap; gap: 0 0.5rem; align-items: baseline }
}

/* There's no room for two buttons beside a suspect. */
@container (max-width: 30rem) {
  li { flex-wrap: wrap; gap: 0 0.5rem; justify-content: end }
  li > :global(button:not(.pick)) { margin-bottom: 0.625rem }
  .pick { flex-basis: 100% }
}
