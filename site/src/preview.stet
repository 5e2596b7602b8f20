// The value that's drawn over the loop in place of a reading. Nothing here changes a reading.
import ./rules/best_fits { BestFit }
import ./rules/closure { Closure }
import ./rules/declination { true_positions }
import ./rules/leg { Leg, Offset }
import ./rules/reading { Field }
import ./rules/row { Correction, Row }
import ./rules/suspects { Suspect }
import ./survey

// Tells a line of either list from the others, however they're ranked. A best fit moves as other
// readings are typed, so its line is known by the reading that it's for.
pub type TrialId = suspect(Correction) | best_fit(Size, Field, was: Text)

// What a line draws: the loop with `text` in place of one reading, which makes that leg `leg`.
pub data Trial {
  id: TrialId,
  index: Size,
  field: Field,
  was: Text,
  text: Text,
  leg: Leg,
  remaining: Closure,
}

pub fn of_suspect(suspect: Suspect) -> Trial {
  Correction { index, field, was, text } = suspect.correction
  Trial {
    id: :suspect(suspect.correction),
    index,
    field,
    was,
    text,
    leg: suspect.leg,
    remaining: suspect.remaining,
  }
}

pub fn of_best_fit(fit: BestFit, rows: [Row]) -> Trial {
  BestFit { index, field, text, leg, remaining } = fit
  was = rows[index].cell(field).text
  Trial { id: :best_fit(index, field, was), index, field, was, text, leg, remaining }
}

var picked: TrialId? = none

live picked_trial: Trial? = match try @picked {
  :suspect(correction) =>
    of_suspect(try survey.diagnosis.suspects().first_where(it => it.correction == correction))
  :best_fit(index, field, was) => {
    fit = try survey.diagnosis.best_fits()
      .first_where(it => it.index == index and it.field == field)
    rows = survey.notebook.rows
    if rows[index].cell(field).text == was { of_best_fit(fit, rows) } else { none }
  }
}

// What the headline is about, or failing that the best suspect.
live first_trial: Trial? = match survey.diagnosis.verdict {
  :blunder(inquiry) if inquiry.points_to_resurvey() =>
    of_best_fit(inquiry.best_fits[0], survey.notebook.rows)
  else => of_suspect(try survey.diagnosis.suspects().first())
}

// It's the first until a line is picked, and again once that one has gone.
pub live trial: Trial? = @picked_trial else try @first_trial

// Where the stations would be with the trial's value, to true north.
pub live places: List<Offset> = if @trial is some(shown) {
  var legs = copy survey.diagnosis.traverse.legs
  legs[shown.index] = shown.leg
  true_positions(legs, survey.declination)
} else {
  []
}

pub fn pick(id: TrialId) { @picked = id }
pub fn forget_pick() { @picked = none }
