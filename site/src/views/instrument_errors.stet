import ../rules/instruments { Instrument, Kit, UsualError }
import ../rules/reading { parse_thousandths }
import ../survey
import ../words

pub view InstrumentErrors() {
  // This is the instrument whose last entry was turned down.
  var refused: Instrument? = none

  fn enter(instrument: Instrument, text: Str) {
    error = UsualError.of(parse_thousandths(text) else -1)
    @refused = if error is none { instrument } else { none }
    if error is some(valid) {
      survey.set_errors(survey.notebook.errors.with_error(instrument, valid))
    }
  }

  fn choose(kit: Kit) {
    @refused = none
    survey.set_errors(kit.errors(survey.unit))
  }

  <section class="instruments" aria-label="Usual errors">
    <header class="heading">
      <h2>"Usual errors"</h2>
      <div class="segmented" role="group" aria-label="Kind of survey">
        for kit in Kit.all {
          <button
            class="small"
            aria-pressed={survey.notebook.errors == kit.errors(survey.unit)}
            on.click={choose(kit)}
          >
            {kit.label}
          </button>
        }
      </div>
    </header>
    <div class="errors">
      for instrument in Instrument.all {
        shown = words.plain_number(survey.notebook.errors.error_of(instrument))
        <label>
          <span>{instrument.label}</span>
          <span class="input">
            // Until it's entered, what's typed here isn't a step, so Undo's keys would take back
            // something else.
            <input
              aria-label="{instrument.label} error"
              inputmode="decimal"
              value={shown}
              on.keydown={if value != shown { event.stop_propagation() }}
              on.change={enter(instrument, value)}
            />
            <span>
              if instrument.is_angle { "°" } else { {survey.unit.symbol} }
            </span>
          </span>
        </label>
      }
    </div>
    if @refused is some(instrument) {
      <p class="hint danger" role="alert">
        "The {instrument.name} error has to be a number from 0 to 10, so it wasn't changed."
      </p>
    }
    <p class="hint">
      "Each is one standard deviation, and Station is how far off the mark you hold the instruments. "
      "A gap of up to three deviations is expected."
    </p>
  </section>
}
