import ../rules/declination { parse_declination }
import ../survey
import ../words

pub view DeclinationField() {
  var is_refused = false
  live shown = words.plain_number(survey.declination)

  // Once Undo or another loop has changed the declination, a refusal is old news.
  task forget_refusal {
    restart on survey.declination

    @is_refused = false
  }

  fn enter(text: Str) {
    entered = parse_declination(text)
    @is_refused = entered is none
    if entered is some(declination) { survey.set_declination(declination) }
  }

  <section class="declination">
    <label>
      "Declination"
      <span class="input">
        // A phone's decimal keypad may have no minus, so this has the whole keyboard. As with an
        // error, what's typed isn't a step for Undo's keys until it's entered.
        <input
          aria-label="Declination"
          aria-describedby="declination-hint"
          autocomplete="off"
          spellcheck="false"
          value={@shown}
          on.keydown={if value != @shown { event.stop_propagation() }}
          on.change={enter(value)}
        />
        <span>"°"</span>
      </span>
    </label>
    if @is_refused {
      <p class="hint danger" role="alert">
        "The declination has to be a number from -180 to 180, with up to three decimals, so it wasn't changed."
      </p>
    }
    <p class="hint" id="declination-hint">
      "East is plus and west is minus. Type the bearings as the compass gave them."
    </p>
  </section>
}
