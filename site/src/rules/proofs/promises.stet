// What a surveyor can count on from one loop to the next. Nothing runs these. Some are ordinary
// functions only since a claim can't make an edit, or go through a loop.
import ../best_fits { BestFit }
import ../declination { Declination, true_legs, true_positions }
import ../diagnosis { Diagnosis, diagnose }
import ../instruments { Errors }
import ../leg { Leg, Offset, positions }
import ../mistakes { Mistake, most_decimals }
import ../notebook { Notebook }
import ../reading { Field }
import ../row { Correction, Row, accept, differs_only_by }
import ../suspects { Suspect, undoes }
import ../traverse { are_read_from, is_loop_through, read_leg }
import ./one_reading {
  changes_just_one_leg, has_one_new_reading, is_still_a_loop, keeps_its_promise,
  leaves_what_was_shown,
}

// Any suspect can be accepted, and then the loop is still judged, and has the gap that was shown.
pub fn accepting_leaves_what_was_shown(rows: [Row], errors: Errors, rank: Size) -> Bool {
  claim result

  before = diagnose(rows, errors)
  suspect = before.suspects().get(rank) else return true
  var new_rows: List<Row> = copy rows
  if not accept(edit new_rows, suspect.correction) { return false }
  after = diagnose(new_rows, errors)

  spec cure = suspect.correction
  prove suspect.is_honest(rows, before.traverse.legs, errors)

  // The new reading is a good one, so the loop is still judged.
  proof is_still_a_loop(rows, before.traverse.stations, new_rows, cure.index, cure.field, cure.text)
  prove is_loop_through(new_rows, before.traverse.stations)
  proof keeps_its_promise(
    suspect, errors, rows, before.traverse.legs, new_rows, after.traverse.legs,
  )
  after.closure() == suspect.remaining
    and (after.verdict is :ordinary(_)) == suspect.closes_the_loop()
}

// If one copying mistake is all that keeps a loop from closing, then the surveyor is shown it, and
// is never told that no single slip explains the gap.
pub proof fn finds_the_slip(
  rows: [Row],
  true_rows: [Row],
  errors: Errors,
  seen: Diagnosis,
  truth: Diagnosis,
  mistake: Mistake,
  cure: Correction,
) {
  require seen == diagnose(rows, errors) and truth == diagnose(true_rows, errors)
  require seen.verdict is :blunder(_) and truth.verdict is :ordinary(_)
  require cure.fits(rows)
    and undoes(cure, mistake, most_decimals(rows))
    and differs_only_by(true_rows, rows, cure)
  claim any suspect in seen.suspects() { suspect.correction == cure and suspect.closes_the_loop() }

  // The true loop differs in one leg, so the cure makes an honest suspect, and none is missed.
  (legs, right_legs) = (seen.traverse.legs, truth.traverse.legs)
  :ordinary(remaining) = truth.verdict else return
  changes_just_one_leg(rows, legs, true_rows, right_legs, cure.index, cure.field, cure.text)
  suspect = Suspect { mistake, correction: cure, leg: right_legs[cure.index], remaining }
  prove read_leg(rows[cure.index].corrected(cure), legs[cure.index].is_backward) == suspect.leg
  prove suspect.is_honest(rows, legs, errors)
  prove seen.suspects().has(suspect)
}

// Any listed best fit, typed in alone, closes the loop with just the gap that was shown.
pub fn typing_a_best_fit_closes_the_loop(notebook: Notebook, rank: Size) -> Bool {
  claim result

  before = diagnose(notebook.rows, notebook.errors)
  fit = before.best_fits().get(rank) else return true
  var typed = copy notebook
  typed.apply(:write(fit.index, :reading(fit.field), fit.text))
  after = diagnose(typed.rows, typed.errors)

  prove fit.is_honest(notebook.rows, before.traverse.legs, notebook.errors)
  prove has_one_new_reading(typed.rows, notebook.rows, fit.index, fit.field, fit.text)

  // The new reading is a good one, so the loop is still judged.
  proof is_still_a_loop(
    notebook.rows, before.traverse.stations, typed.rows, fit.index, fit.field, fit.text,
  )
  prove is_loop_through(typed.rows, before.traverse.stations)
  prove after.verdict is not :unfinished(_)
  proof leaves_what_was_shown(
    fit, notebook.errors, notebook.rows, before.traverse.legs, typed.rows, after.traverse.legs,
  )
  after.verdict == :ordinary(fit.remaining)
}

// Marking or unmarking leaves the gap, whether the loop closes, the readings to resurvey and every
// other reading's suspects. This gives the diagnoses before and after, for its claims to compare.
pub fn marking_clears_only_its_own_readings(
  notebook: Notebook,
  index: Size,
  fields: List<Field>,
  is_marked: Bool,
) -> (Diagnosis, Diagnosis) {
  claim result.1.closure() == result.0.closure()
  claim (result.1.verdict is :ordinary(_)) == (result.0.verdict is :ordinary(_))
  claim every fit: BestFit {
    result.1.best_fits().has(fit) == result.0.best_fits().has(fit)
  }

  claim every suspect: Suspect {
    if suspect.correction.index != index or not fields.has(suspect.correction.field) {
      result.1.suspects().has(suspect) == result.0.suspects().has(suspect)
    }
  }

  (rows, errors) = (notebook.rows, notebook.errors)
  before = diagnose(rows, errors)
  var marked = copy notebook
  marked.apply(:mark(index, fields, is_marked))
  after = diagnose(marked.rows, marked.errors)

  // No text has changed, so it's a loop just if it was one.
  prove have_the_same_text(marked.rows, rows)
  prove if before.verdict is not :unfinished(_) {
    is_loop_through(marked.rows, before.traverse.stations)
  }

  prove if after.verdict is not :unfinished(_) { is_loop_through(rows, after.traverse.stations) }
  if before.verdict is :unfinished(_) { return (before, after) }

  proof same_text_is_judged_alike(
    rows, before.traverse.legs, marked.rows, after.traverse.legs, errors,
  )

  (before, after)
}

spec fn have_the_same_text(after: [Row], before: [Row]) -> Bool {
  after.size == before.size and every i, row in before {
    after[i].from == row.from
      and after[i].to == row.to
      and after[i].length.text == row.length.text
      and after[i].bearing.text == row.bearing.text
      and after[i].slope.text == row.slope.text
  }
}

proof fn same_text_is_judged_alike(
  rows: [Row],
  legs: [Leg],
  new_rows: [Row],
  new_legs: [Leg],
  errors: Errors,
) {
  require have_the_same_text(new_rows, rows)
  require are_read_from(legs, rows) and are_read_from(new_legs, new_rows)
  claim new_legs == legs
  claim every fit: BestFit {
    fit.is_honest(new_rows, new_legs, errors) == fit.is_honest(rows, legs, errors)
  }

  claim every suspect: Suspect {
    if suspect.correction.fits(new_rows) == suspect.correction.fits(rows) {
      suspect.is_possible(new_rows, new_legs, errors) == suspect.is_possible(rows, legs, errors)
    }
  }

  // A marked length still counts toward the decimals, so the guesses are the same.
  prove most_decimals(new_rows) == most_decimals(rows)
}

// A declination leaves the first station, and raises or lowers none. With 0, none moves at all.
// This gives the places as they were read and as they're turned, for its claims to compare.
pub fn turning_changes_no_height(
  legs: [Leg],
  declination: Declination,
) -> (List<Offset>, List<Offset>) {
  claim result.0 == positions(legs)
  claim result.1.size == result.0.size and result.1[0] == result.0[0]
  claim every i, place in result.1 { place.up == result.0[i].up }
  claim if declination == 0 { result.1 == result.0 }

  (as_read, turned) = (positions(legs), true_positions(legs, declination))
  for i, leg in true_legs(legs, declination) {
    invariant every passed in 0..=i { turned[passed].up == as_read[passed].up }

    // The offsets are worked out here so that the proof knows that they return.
    (before, after) = (legs[i].offset(), leg.offset())
    prove after.up == before.up
  }

  (as_read, turned)
}
