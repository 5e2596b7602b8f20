import ../rules/reading { Unit }
import ../survey
import ../words
import ./declination_field { DeclinationField }
import ./instrument_errors { InstrumentErrors }
import ./readings { Readings }

// The browser's own undo doesn't know that the page has rewritten a field, and would put old typing
// into whichever reading is there now. It can be run from a menu, or from a field outside the
// sheet.
fn refuse_browser_history(change: TextEvent) {
  if change.input_type is "historyUndo" | "historyRedo" { change.prevent_default() }
}

pub view NotebookSheet() {
  live summary = words.summary(survey.diagnosis, survey.notebook.rows)

  <section class="notebook" aria-label="Notebook" on.beforeinput={refuse_browser_history(event)}>
    <header>
      <input
        class="title"
        aria-label="Name of the loop"
        placeholder="Name this loop"
        value={survey.notebook.title}
        on.input={survey.write_title(value)}
        on.blur={survey.finish_writing()}
      />
      <select aria-label="Unit of length" value={survey.unit} on.change={survey.set_unit(value)}>
        for unit in Unit.all { <option value={unit.name}>{unit.name}</option> }
      </select>
    </header>
    <p class="hint">
      "List the legs in order, ending back at the first station. A leg may be measured in either direction. Angles are in degrees."
    </p>
    <Readings/>
    // On a narrow screen, the verdict is too far above the table to be read while typing.
    <p class="hint echo" aria-hidden="true">
      if survey.diagnosis.verdict is :unfinished(_) {
        {@summary.detail}
      } else {
        {@summary.headline}
      }
    </p>
    <DeclinationField/>
    <InstrumentErrors/>
  </section>
}
