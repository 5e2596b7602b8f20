.entry { position: relative }

input {
  width: 100%;
  min-width: 0;
  height: 2.125rem;
  min-height: 0;
  padding: 0 0.25rem;
  border-color: transparent;
  background: color-mix(in srgb, var(--paper) 55%, transparent);
  box-shadow: none;
  font: 0.95rem var(--font-readings);
  text-align: inherit;
}

input:hover, input:placeholder-shown { border-color: var(--input) }
.is-marked input { border-color: var(--muted-foreground); border-end-end-radius: 0.25rem }
input:focus { outline: 2px solid var(--primary); outline-offset: -2px }
input[aria-invalid="true"] { border-color: var(--open); color: var(--open) }

.is-suspect input {
  border-color: var(--trial);
  background: color-mix(in srgb, var(--trial) 12%, transparent);
  font-weight: 700;
}

/* The tick sits on the field's corner, below the digits, since there's no room for it beside them. */
.tick {
  position: absolute;
  right: 0;
  bottom: -3px;
  display: grid;
  place-items: center;
  width: 0.875rem;
  height: 0.625rem;
  border-radius: 0.25rem;
  background: var(--muted-foreground);
  color: var(--sheet);
  pointer-events: none;
  print-color-adjust: exact;
}

.tick :global(svg) { width: 0.625rem; height: 0.625rem; stroke-width: 4 }

/* As in a real notebook, the old reading is crossed out. A level stroke would hide a minus sign. */
del {
  position: relative;
  display: block;
  width: fit-content;
  margin: 0.125rem 0.3125rem -0.25rem auto;
  background: linear-gradient(to top left, #0000 46%, currentColor 48% 52%, #0000 54%);
  text-decoration: none;
  color: var(--open);
  font: 0.75rem / 1 var(--font-readings);
}

.is-marked del { margin-bottom: 0 }
del + input { color: var(--closed); font-weight: 700 }

/* A phone zooms in on any field whose text is smaller than this. */
@media (pointer: coarse), (max-width: 30rem) {
  input { padding: 0 0.125rem; font-size: 16px }
}
