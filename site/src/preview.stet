// The suspect whose correction is drawn over the loop. Nothing here changes a reading.
import ./rules/leg { Offset, positions }
import ./rules/row { Correction }
import ./rules/suspects { Suspect }
import ./survey

var picked: Correction? = none

// It's the best suspect until another is picked, and again once that one has gone.
pub live suspect: Suspect? = {
  suspects = survey.diagnosis.suspects()
  suspects.first_where(it => it.correction == @picked) else try suspects.first()
}

// Where the stations would be with the correction.
pub live places: List<Offset> = if @suspect is some(shown) {
  var legs = copy survey.diagnosis.traverse.legs
  legs[shown.correction.index] = shown.leg
  positions(legs)
} else {
  []
}

pub fn pick(correction: Correction) { @picked = correction }
