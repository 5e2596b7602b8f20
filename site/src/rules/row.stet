// A row of the notebook, kept exactly as it was typed, and the one way that the page may change it.
import unicode
import ./reading { Field }

// If a correction has been accepted, `was` has what the surveyor typed, to show crossed out. It
// `is_marked` once the surveyor has found that its text matches the original notes.
pub data Cell { text: Text = "", was: Text? = none, is_marked: Bool = false }

pub fn Cell.can_be_marked(self) -> Bool { not unicode.trim(@text).is_empty() }

spec fn Cell.as_typed(self) -> Text { @was else @text }

pub data Row {
  from: Text,
  to: Text,
  length: Cell = Cell {},
  bearing: Cell = Cell {},
  slope: Cell = Cell {},
}

pub fn Row.new(from: Str, to: Str, length: Str, bearing: Str, slope: Str) -> Row {
  Row {
    from,
    to,
    length: Cell { text: length },
    bearing: Cell { text: bearing },
    slope: Cell { text: slope },
  }
}

pub fn Row.cell(self, field: Field) -> read Cell {
  match field {
    :length => @length
    :bearing => @bearing
    :slope => @slope
  }
}

pub fn Row.with_cell(self, field: Field, take cell: Cell) -> Row {
  match field {
    :length => Row { ..self, length: cell }
    :bearing => Row { ..self, bearing: cell }
    :slope => Row { ..self, slope: cell }
  }
}

pub fn Row.has_marks(self) -> Bool { Field.all.any(field => @cell(field).is_marked) }

// Says to change one reading of the row at `index`, from `was` to `text`.
pub data Correction { index: Size, field: Field, was: Text, text: Text }

// A correction stops fitting once its reading has changed, so it can't be accepted twice. Nor does
// it fit a reading that's marked, since that was copied rightly.
pub fn Correction.fits(self, rows: [Row]) -> Bool {
  cell = (rows.get(@index) else return false).cell(@field)
  cell.text == @was and @text != @was and not cell.is_marked
}

pub fn Row.corrected(self, correction: Correction) -> Row {
  typed = @cell(correction.field).was else correction.was
  was = if typed == correction.text { none } else { some(typed) }
  @with_cell(correction.field, Cell { text: correction.text, was })
}

pub fn Row.before_corrections(self) -> Row {
  var row = self
  for field in Field.all {
    if @cell(field).was is some(text) { row = row.with_cell(field, Cell { text }) }
  }

  row
}

// Returns false, and changes nothing, if the correction doesn't fit.
pub fn accept(edit rows: List<Row>, correction: Correction) -> Bool {
  claim result == correction.fits(old rows)
  claim if result { differs_only_by(rows, old rows, correction) } else { identical(rows, old rows) }

  // However often a reading is corrected, what was typed is never lost.
  claim every i, row in old rows {
    every field: Field { rows[i].cell(field).as_typed() == row.cell(field).as_typed() }
  }

  // Accepting marks nothing, and never overrules a mark.
  claim every i, row in old rows {
    every field: Field { rows[i].cell(field).is_marked == row.cell(field).is_marked }
  }

  if not correction.fits(rows) { return false }
  rows[correction.index] = rows[correction.index].corrected(correction)
  true
}

// Whether the correction's reading has changed to its text, and nothing else has changed.
pub spec fn differs_only_by(after: [Row], before: [Row], correction: Correction) -> Bool {
  after.size == before.size and every i, row in before {
    after[i].from == row.from and after[i].to == row.to and every field: Field {
      if i == correction.index and field == correction.field {
        after[i].cell(field).text == correction.text and correction.text != row.cell(field).text
      } else {
        after[i].cell(field) == row.cell(field)
      }
    }
  }
}
