// What changing one reading does to a loop.
import ../best_fits { BestFit }
import ../closure { closure_of }
import ../instruments { Errors }
import ../leg { Leg }
import ../row { Row, differs_only_by }
import ../suspects { Suspect }
import ../traverse { are_read_from, is_backward }
import ../reading { Field }

// The gap that's shown beside a suspect is the gap that's measured once it has been accepted.
pub proof fn keeps_its_promise(
  suspect: Suspect,
  errors: Errors,
  rows: [Row],
  legs: [Leg],
  new_rows: [Row],
  new_legs: [Leg],
) {
  require are_read_from(legs, rows) and suspect.is_honest(rows, legs, errors)
  require differs_only_by(new_rows, rows, suspect.correction) and are_read_from(new_legs, new_rows)
  claim if closure_of(new_legs, errors) returns measured { measured == suspect.remaining }

  // No station's name has changed, so no leg has turned round, and only the one leg reads
  // differently.
  index = suspect.correction.index
  prove every i in 0..rows.size { is_backward(new_rows, i) == is_backward(rows, i) }
  prove every i in 0..rows.size { i == index or new_legs[i] == legs[i] }
  prove new_legs == legs.with_item_at(index, suspect.leg)
}

// Whether the best fit's reading has changed to its text, and no other text has changed.
pub spec fn is_typed_into(fit: BestFit, after: [Row], before: [Row]) -> Bool {
  after.size == before.size and every i, row in before {
    after[i].from == row.from and after[i].to == row.to and every field: Field {
      after[i].cell(field).text
        == if i == fit.index and field == fit.field { fit.text } else { row.cell(field).text }
    }
  }
}

// The gap that's shown beside a best fit is the gap that's measured once it has been typed in.
pub proof fn leaves_what_was_shown(
  fit: BestFit,
  errors: Errors,
  rows: [Row],
  legs: [Leg],
  new_rows: [Row],
  new_legs: [Leg],
) {
  require are_read_from(legs, rows) and fit.is_honest(rows, legs, errors)
  require is_typed_into(fit, new_rows, rows) and are_read_from(new_legs, new_rows)
  claim if closure_of(new_legs, errors) returns measured { measured == fit.remaining }

  // No leg has turned round, and only the one reads differently.
  prove every i in 0..rows.size { is_backward(new_rows, i) == is_backward(rows, i) }
  prove new_legs == legs.with_item_at(fit.index, fit.leg)
}
