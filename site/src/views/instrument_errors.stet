import ../rules/instruments { Instrument, Kit, parse_usual_error }
import ../survey
import ./number_field { NumberField, Refusal }

pub view InstrumentErrors() {
  // This is the instrument whose last entry was turned down.
  var refused: Instrument? = none

  fn enter(instrument: Instrument, text: Str) {
    error = parse_usual_error(text)
    @refused = if error is none { instrument } else { none }
    if error is some(valid) {
      survey.set_errors(survey.notebook.errors.with_error(instrument, valid))
    }
  }

  fn choose(kit: Kit) {
    @refused = none
    survey.set_errors(kit.errors(survey.unit))
  }

  <section class="settings instruments" aria-label="Usual errors">
    <header class="heading">
      <h2>"Usual errors"</h2>
      <div class="segmented" role="group" aria-label="Kind of survey">
        for kit in Kit.all {
          <button
            class="small"
            aria-pressed={survey.notebook.errors == kit.errors(survey.unit)}
            on.click={choose(kit)}
          >
            {kit.label}
          </button>
        }
      </div>
    </header>
    <div class="errors">
      for instrument in Instrument.all {
        <label>
          <span>{instrument.label}</span>
          <NumberField
            thousandths={survey.notebook.errors.error_of(instrument)}
            unit={if instrument.is_angle { "°" } else { survey.unit.symbol }}
            aria-label="{instrument.label} error"
            inputmode="decimal"
            on.entry={enter(instrument, value)}
          />
        </label>
      }
    </div>
    if @refused is some(instrument) {
      <Refusal rule="The {instrument.name} error has to be a number from 0 to 10"/>
    }
    <p class="hint">
      "Each is one standard deviation, and Station is how far off the mark you hold the instruments. "
      "A gap of up to three deviations is expected."
    </p>
  </section>
}
