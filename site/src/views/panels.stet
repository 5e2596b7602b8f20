// The two views of the loop, side by side.
import ../drawing/frame { clearer_facing }
import ../drawing/shifts { enlargement }
import ../preview
import ../survey
import ../words
import ./close_up { Aspect, CloseUp }
import ./drawing { Drawing }

pub view Panels() {
  var chosen_facing: Int? = none
  live facing = @chosen_facing else clearer_facing(survey.places)

  <div class="panels dark">
    <figure id="plan">
      <header><h2>"From above"</h2></header>
      <TrueNorth/>
      <Drawing viewpoint={:above} label="The loop from above"/>
      <Caption aspect={:level}/>
    </figure>
    <figure id="side">
      <header>
        <h2>"From the side"</h2>
        <label>
          <span>"Facing {@facing.zero_pad(3)}°"</span>
          <input
            type="range"
            aria-label="Facing"
            min="0"
            max="360"
            value={@facing}
            on.input={@chosen_facing = value}
          />
        </label>
      </header>
      <TrueNorth/>
      <Drawing viewpoint={:side(@facing)} label="The loop from the side"/>
      <Caption aspect={:height}/>
    </figure>
    <Legend/>
  </div>
}

view TrueNorth() {
  if words.true_north(survey.declination) is some(note) { <p class="true-north">{note}</p> }
}

view Caption(aspect: Aspect) {
  <figcaption>
    if survey.diagnosis.closure() is some(closure) {
      <CloseUp closure={closure} aspect={aspect}/>
    } else {
      "The gap is measured once the loop is finished."
    }
  </figcaption>
}

view Legend() {
  <ul class="legend" aria-label="Key to the drawings">
    <li class="key-typed">
      if survey.is_corrected { "As corrected" } else { "As typed" }
    </li>
    if survey.diagnosis.verdict is :blunder(_) { <li class="key-gap">"The gap"</li> }
    if preview.trial is some(trial) {
      (leg, value) = match trial.id {
        :suspect(_) => ("Suspect leg", "With")
        :best_fit(_, _, _) => ("Leg to resurvey", "With a best fit of")
      }
      <li class="key-suspect">{leg}</li>
      <li class="key-trial">"{value} {trial.text} for {trial.was.trim()}"</li>
    }
    if survey.diagnosis.verdict is :ordinary(_) {
      <li class="key-shift">
        "How each station moves, × {enlargement(survey.diagnosis.traverse.legs)}"
      </li>
    }
  </ul>
}
