import ../rules/declination { parse_declination }
import ../survey
import ./number_field { NumberField, Refusal }

pub view DeclinationField() {
  var is_refused = false

  // Once Undo or another loop has changed the declination, a refusal is old news.
  task forget_refusal {
    restart on survey.declination

    @is_refused = false
  }

  fn enter(text: Str) {
    entered = parse_declination(text)
    @is_refused = entered is none
    if entered is some(declination) { survey.set_declination(declination) }
  }

  <section class="settings declination">
    <label>
      "Declination"
      // A phone's decimal keypad may have no minus, so this has the whole keyboard.
      <NumberField
        thousandths={survey.declination}
        unit="°"
        aria-label="Declination"
        aria-describedby="declination-hint"
        autocomplete="off"
        spellcheck="false"
        on.entry={enter(value)}
      />
    </label>
    if @is_refused {
      <Refusal rule="The declination has to be a number from -180 to 180, with up to three decimals"/>
    }
    <p class="hint" id="declination-hint">
      "East is plus and west is minus. Type the bearings as the compass gave them."
    </p>
  </section>
}
