// What changing one reading does to a loop, whether a suspect is accepted or a best fit is typed.
import ../best_fits { BestFit }
import ../closure { closure_of }
import ../instruments { Errors }
import ../leg { Leg }
import ../reading { Field }
import ../row { Cell, Row, differs_only_by }
import ../suspects { Suspect }
import ../traverse { are_read_from, is_backward, is_loop_through, read_leg }

// Whether that reading has changed to `text`, and no other text has changed.
pub spec fn has_one_new_reading(
  after: [Row],
  before: [Row],
  index: Size,
  field: Field,
  text: Str,
) -> Bool {
  after.size == before.size and every i, row in before {
    after[i].from == row.from and after[i].to == row.to and every other: Field {
      after[i].cell(other).text
        == if i == index and other == field { text } else { row.cell(other).text }
    }
  }
}

// Changing one reading changes just one leg, to what its row reads as with that text.
pub proof fn changes_just_one_leg(
  rows: [Row],
  legs: [Leg],
  new_rows: [Row],
  new_legs: [Leg],
  index: Size,
  field: Field,
  text: Text,
) {
  require index < rows.size and has_one_new_reading(new_rows, rows, index, field, text)
  require are_read_from(legs, rows) and are_read_from(new_legs, new_rows)
  claim new_legs == legs.with_item_at(index, new_legs[index])
  claim read_leg(rows[index].with_cell(field, Cell { text }), legs[index].is_backward)
    == new_legs[index]

  // No station's name has changed, so no leg has turned round, and the others read as they did.
  prove every i in 0..rows.size { is_backward(new_rows, i) == is_backward(rows, i) }
}

// The stations are the same, so if the new reading is a good one, it's still a loop.
pub proof fn is_still_a_loop(
  rows: [Row],
  stations: [Text],
  new_rows: [Row],
  index: Size,
  field: Field,
  text: Text,
) {
  require index < rows.size and has_one_new_reading(new_rows, rows, index, field, text)
  require is_loop_through(rows, stations)
  require read_leg(rows[index].with_cell(field, Cell { text }), false) is not none
  claim is_loop_through(new_rows, stations)
}

// The gap that's shown beside a suspect is the gap that's measured once it has been accepted.
pub proof fn keeps_its_promise(
  suspect: Suspect,
  errors: Errors,
  rows: [Row],
  legs: [Leg],
  new_rows: [Row],
  new_legs: [Leg],
) {
  require are_read_from(legs, rows) and suspect.is_honest(rows, legs, errors)
  require differs_only_by(new_rows, rows, suspect.correction) and are_read_from(new_legs, new_rows)
  claim if closure_of(new_legs, errors) returns measured { measured == suspect.remaining }

  cure = suspect.correction
  changes_just_one_leg(rows, legs, new_rows, new_legs, cure.index, cure.field, cure.text)
}

// The gap that's shown beside a best fit is the gap that's measured once it has been typed in.
pub proof fn leaves_what_was_shown(
  fit: BestFit,
  errors: Errors,
  rows: [Row],
  legs: [Leg],
  new_rows: [Row],
  new_legs: [Leg],
) {
  require are_read_from(legs, rows) and fit.is_honest(rows, legs, errors)
  require has_one_new_reading(new_rows, rows, fit.index, fit.field, fit.text)
  require are_read_from(new_legs, new_rows)
  claim if closure_of(new_legs, errors) returns measured { measured == fit.remaining }

  changes_just_one_leg(rows, legs, new_rows, new_legs, fit.index, fit.field, fit.text)
}
