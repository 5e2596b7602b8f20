// What a surveyor can count on from one verdict to the next, stated from the rows to the verdict.
import ./diagnosis { Diagnosis, diagnose }
import ./instruments { Errors }
import ./mistakes { Mistake, most_decimals }
import ./row { Correction, Row, accept, differs_only_by }
import ./suspects { Suspect, keeps_its_promise, undoes }
import ./traverse { is_backward, is_loop_through, read_leg }

// Any suspect can be accepted, and then the loop is still judged, and has the gap that was shown.
// Nothing runs this. It's code only since a claim can't call `accept`, which edits its argument.
pub fn accepting_leaves_what_was_shown(rows: [Row], errors: Errors, rank: Size) -> Bool {
  claim result

  before = diagnose(rows, errors)
  suspect = before.suspects().get(rank) else return true
  var new_rows: List<Row> = copy rows
  if not accept(edit new_rows, suspect.correction) { return false }
  after = diagnose(new_rows, errors)

  // The stations are the same and the new reading is a good one, so it's still a loop.
  prove is_loop_through(new_rows, before.traverse.stations)
  prove after.verdict is not :unfinished(_)
  proof keeps_its_promise(
    suspect, errors, rows, before.traverse.legs, new_rows, after.traverse.legs,
  )
  after.closure() == suspect.remaining
    and (after.verdict is :ordinary(_)) == suspect.closes_the_loop()
}

// If one copying mistake is all that keeps a loop from closing, then the surveyor is shown it, and
// is never told that no single slip explains the gap.
pub proof fn finds_the_slip(
  rows: [Row],
  true_rows: [Row],
  errors: Errors,
  seen: Diagnosis,
  truth: Diagnosis,
  mistake: Mistake,
  cure: Correction,
) {
  require seen == diagnose(rows, errors) and truth == diagnose(true_rows, errors)
  require seen.verdict is :blunder(_) and truth.verdict is :ordinary(_)
  require cure.fits(rows)
    and undoes(cure, mistake, most_decimals(rows))
    and differs_only_by(true_rows, rows, cure)
  claim any suspect in seen.suspects() { suspect.correction == cure and suspect.closes_the_loop() }

  // The true loop differs in one leg, so the cure makes an honest suspect, and none is missed.
  (legs, true_legs) = (seen.traverse.legs, truth.traverse.legs)
  :ordinary(remaining) = truth.verdict else return
  prove every i in 0..rows.size { is_backward(true_rows, i) == is_backward(rows, i) }
  prove every i in 0..rows.size { i == cure.index or true_legs[i] == legs[i] }
  suspect = Suspect { mistake, correction: cure, leg: true_legs[cure.index], remaining }
  prove true_legs == legs.with_item_at(cure.index, suspect.leg)
  prove read_leg(rows[cure.index].corrected(cure), legs[cure.index].is_backward) == suspect.leg
  prove suspect.is_honest(rows, legs, errors)
  prove seen.suspects().has(suspect)
}
