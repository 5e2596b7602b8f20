/* It's dark in a cave, whatever the theme of the page. */
.panels {
  --rock: #16120f;
  --chalk: #cfc4b4;
  --lamp: #f5b544;
  --open: #ff8574;
  --closed: #5fd9ae;
  --trial: #7cc4ff;
  display: grid;
  grid-template-columns: 1fr 1fr;
  gap: 1px;
  overflow: hidden;
  border: 1px solid #332a23;
  border-radius: 0.75rem;
  background: #332a23;
  color: var(--chalk);
  print-color-adjust: exact;
}

figure { min-width: 0; margin: 0; background: var(--rock) }

header {
  display: flex;
  gap: 1rem;
  align-items: center;
  justify-content: space-between;
  height: 2.5rem;
  padding: 0 1rem;
}

h2 { margin: 0; color: #f6efe4; font-size: 1.05rem; white-space: nowrap }

label {
  display: flex;
  gap: 0.5rem;
  align-items: center;
  color: inherit;
  font-size: 0.8rem;
  font-weight: 400;
  font-variant-numeric: tabular-nums;
  white-space: nowrap;
}

input { width: 6rem }

/* This takes no room, since a press that enters the declination would have its button moved away. */
.true-north {
  position: absolute;
  z-index: 1;
  margin: -0.625rem 1rem 0;
  background: var(--rock);
  font-size: 0.8rem;
  line-height: 1rem;
}

figcaption {
  display: flex;
  gap: 0.75rem;
  align-items: center;
  min-height: 4.75rem;
  padding: 0 1rem;
  background: #1f1914;
  color: inherit;
}

.legend {
  display: flex;
  flex-wrap: wrap;
  grid-column: 1 / -1;
  gap: 0.125rem 1.25rem;
  justify-content: center;
  margin: 0;
  padding: 0.375rem 1rem;
  background: var(--rock);
  font-size: 0.8rem;
}

.legend li { display: flex; gap: 0.4rem; align-items: center; margin: 0 }
.legend li::before { content: ""; width: 1.125rem; border-top: 3px solid var(--lamp) }
.legend .key-gap::before { border-top: 3px dotted var(--open) }
.legend .key-suspect::before { border-color: #fff }
.legend .key-trial::before { border-color: var(--trial) }
.legend .key-shift::before { border-color: var(--closed) }

@media (max-width: 40rem) {
  .panels { grid-template-columns: minmax(0, 1fr) }
}
