@import "stet/look";

@palette { color: #a8570c; gray: warm; buttons: ink }

:root {
  --font-heading: "Iowan Old Style", Charter, "Bitstream Charter", Georgia, serif;
  --font-readings: ui-monospace, "SF Mono", Menlo, Consolas, "DejaVu Sans Mono", monospace;

  /* Red is always a gap that's too wide, and green is one that's as small as expected. Blue is a
     correction that's being tried. */
  --open: light-dark(#b8321f, #ff8574);
  --closed: light-dark(#0d7355, #5fd9ae);
  --trial: light-dark(#1769aa, #7cc4ff);
  --paper: light-dark(#f7f2e8, #171311);
  --sheet: light-dark(#fffdf8, #211c19);
}

html, body { background: var(--paper) }
h2 { font-family: var(--font-heading); letter-spacing: 0 }

/* There's room at the foot to scroll clear of three toasts. */
.page { max-width: 100rem; margin: 0 auto; padding: 0 clamp(0.75rem, 2vw, 2rem) 12rem }

.masthead {
  display: flex;
  flex-wrap: wrap;
  gap: 0.5rem 0.75rem;
  align-items: center;
  margin-bottom: 1rem;
  padding: 0.75rem 0;
  border-bottom: 1px solid var(--border);
}

.masthead hgroup { flex: 1 1 14rem; margin: 0 }
.masthead h1 { margin: 0; font-size: 1.25rem; line-height: 1.2 }
.masthead p { margin: 0; color: var(--muted-foreground); font-size: 0.85rem }
.toolbar { --gap: 0.125rem }

main { display: grid; grid-template-columns: minmax(0, 1fr); gap: 1.5rem; align-items: start }

/* The notebook is just wide enough for seven characters in each field, beside a scroll bar. */
@media (min-width: 70rem) {
  main { grid-template-columns: 30rem minmax(0, 1fr) }
  .notebook { order: -1 }
  .echo { display: none }
}

.findings { display: grid; grid-template-columns: minmax(0, 1fr); gap: 1rem; align-content: start }

.heading { display: flex; flex-wrap: wrap; gap: 0 0.75rem; align-items: baseline; margin-bottom: 0.5rem }
.heading h2 { margin: 0; font-size: 1.15rem }
.heading p { margin: 0; color: var(--muted-foreground); font-size: 0.85rem }

.notebook {
  padding: 0.75rem 0.75rem 1rem;
  border: 1px solid var(--border);
  border-radius: 0.75rem;
  background: var(--sheet);
}

.notebook > header { display: flex; gap: 0.5rem; align-items: center }
.notebook > header select { flex: none; width: auto }

.notebook .title {
  flex: 1;
  min-width: 0;
  margin-left: -0.375rem;
  padding: 0 0.375rem;
  border-color: transparent;
  background: none;
  box-shadow: none;
  font: 700 1.3rem var(--font-heading);
}

.notebook .title:hover { border-color: var(--input) }
.hint { margin: 0.125rem 0 0.5rem; color: var(--muted-foreground); font-size: 0.85rem }

.hint.echo { margin-top: 0.75rem; color: inherit }

/* The declination and the usual errors, at the foot of the notebook. */
.settings { margin-top: 1rem; padding-top: 0.875rem; border-top: 1px solid var(--border) }
.settings .hint { margin: 0.625rem 0 0 }

/* These restyle extra/data_table. */
.readings { --row-background: var(--sheet); max-height: 70vh; margin-bottom: 0.75rem }
.readings table { width: 100%; min-width: 0; table-layout: fixed }
.readings :is(td, th) { height: auto; padding: 0 1px 3px; border-color: transparent }
.readings thead th { padding: 0.375rem }
.readings tr > :first-child { width: 1.5rem; padding: 0; color: var(--muted-foreground); font-size: 0.8rem; text-align: start }
.readings tr > :last-child { width: 1.75rem; padding: 0 }

/* A phone hasn't room for all five on one line, so a leg's readings go under its names. */
@media (max-width: 33rem) {
  .readings { scroll-padding-top: 3.5rem }
  .readings :is(table, thead, tbody) { display: block }
  .readings thead { position: sticky; top: 0; z-index: 2; background: var(--sheet); box-shadow: 0 1px var(--input) }
  .readings tr { display: grid; grid-template-columns: 1.5rem repeat(3, minmax(0, 1fr)); align-items: center; padding-block: 0.25rem }
  .readings tbody tr + tr { border-top: 1px solid var(--border) }
  .readings table tr > :is(td, th) { width: auto; box-shadow: none }
  .readings thead th { position: static; padding-block: 0 }
  .readings tr > :nth-child(4) { grid-column: 2 }
  .readings tr > :last-child { grid-area: 1 / 4; justify-self: end }
}

.adjustment { --row-background: var(--paper) }
.adjustment .heading { align-items: center }
.adjustment .heading button { margin-inline-start: auto }
.adjustment :is(td, th) { height: auto; padding-block: 0.375rem }

/* extra/zoomable's buttons are kept small, so that they stay clear of the loop. */
.panels figure button { width: 1.5rem; min-width: 0; height: 1.5rem; min-height: 0; padding: 0.25rem }

@media (max-width: 30rem) {
  .toolbar > button { padding-inline: 0.375rem }
  .toolbar > button:not(.icon) > svg { display: none }
  .notebook { padding-inline: 0.625rem }
  .adjustment table { width: 100%; min-width: 0; table-layout: auto }
  .adjustment :is(td, th) { padding-inline: 0.25rem }
}
