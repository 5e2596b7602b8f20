import ../survey
import ./instrument_errors { InstrumentErrors }
import ./readings { Readings }

pub view NotebookSheet() {
  <section class="notebook" aria-label="Notebook">
    <input
      class="title"
      aria-label="Name of the loop"
      placeholder="Name this loop"
      value={survey.notebook.title}
      on.input={survey.write_title(value)}
      on.blur={survey.finish_writing()}
    />
    <p class="hint">
      "List the legs in order, with lengths in meters and angles in degrees. A leg may be measured in either direction."
    </p>
    <Readings/>
    <InstrumentErrors/>
  </section>
}
