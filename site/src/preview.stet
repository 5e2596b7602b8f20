// The value that's drawn over the loop in place of a reading. Nothing here changes a reading.
import ./rules/closure { Closure }
import ./rules/leg { Leg, Offset, positions }
import ./rules/reading { Field }
import ./rules/row { Correction }
import ./rules/suspects { Suspect }
import ./survey

// Tells a listed line from the others, however they're ranked.
pub type Line = suspect(Correction)

// What a line draws: the loop with `text` in place of one reading, which makes that leg `leg`.
pub data Trial { line: Line, index: Size, field: Field, was: Text, text: Text, leg: Leg, remaining: Closure }

pub fn of_suspect(suspect: Suspect) -> Trial {
  Correction { index, field, was, text } = suspect.correction
  Trial { line: :suspect(suspect.correction), index, field, was, text, leg: suspect.leg, remaining: suspect.remaining }
}

var picked: Line? = none

// It's the best suspect until another is picked, and again once that one has gone.
pub live trial: Trial? = {
  suspects = survey.diagnosis.suspects()
  of_suspect(suspects.first_where(it => @picked == :suspect(it.correction)) else try suspects.first())
}

// Where the stations would be with the trial's value.
pub live places: List<Offset> = if @trial is some(shown) {
  var legs = copy survey.diagnosis.traverse.legs
  legs[shown.index] = shown.leg
  positions(legs)
} else {
  []
}

pub fn pick(line: Line) { @picked = line }
