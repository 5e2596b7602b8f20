// Everything that a surveyor enters. All else on the page is worked out from this.
import json { Json }
import ./instruments { Errors, Kit }
import ./reading { Field, Unit }
import ./row { Cell, Row }
import ./traverse { ends_of, touches }

pub data Notebook {
  title: Text = "",
  unit: Unit = :meters,
  errors: Errors = Kit.careful.metric_errors,
  rows: List<Row> = [],
}

pub Notebook is Json

pub type Column = from | to | reading(Field)

pub const columns: List<Column> = [
  :from, :to, :reading(:length), :reading(:bearing), :reading(:slope),
]

pub fn Column.label(self) -> Text {
  match self {
    :from => "From"
    :to => "To"
    :reading(field) => field.label
  }
}

pub fn Column.text_in(self, row: Row) -> Text {
  match self {
    :from => row.from
    :to => row.to
    :reading(field) => row.cell(field).text
  }
}

// Typing over a corrected reading makes it the surveyor's own again.
pub fn Notebook.write(edit self, index: Size, column: Column, text: Str) {
  row = @rows.get(index) else return
  @rows[index] = match column {
    :from => Row { ..row, from: text }
    :to => Row { ..row, to: text }
    :reading(field) => row.with_cell(field, Cell { text })
  }
}

// No typed number is converted. But errors that came from a kit are taken from it again.
pub fn Notebook.set_unit(edit self, unit: Unit) {
  claim identical(@rows, old @rows)

  if Kit.all.first_where(kit => kit.errors(@unit) == @errors) is some(kit) {
    @errors = kit.errors(unit)
  }

  @unit = unit
}

// Adds a leg with no readings, from the end of the last one to a new station.
pub fn Notebook.add_leg(edit self) {
  from: Text = if @rows.is_empty() { "1" } else { ends_of(@rows, @rows.size - 1).1 }
  var to = next_name(from)
  while @rows.any(row => touches(row, to)) { to = next_name(to) }
  @rows.push(Row { from, to })
}

// Puts a leg with no readings after the one at `index`, for a leg that was missed in copying.
pub fn Notebook.insert_leg_after(edit self, index: Size) {
  if index >= @rows.size { return }
  @rows.insert(index + 1, Row { from: ends_of(@rows, index).1, to: "" })
}

// Counts on from a station's name, as from A9 to A10.
fn next_name(name: Str) -> Text {
  digits_start = name.bytes.find_last_where(byte => not byte.is_digit()).map(at => at + 1) else 0
  digits = name[digits_start..]
  next = digits.to_int()?.checked_add(1) else return "{name}.1"
  "{name[..digits_start]}{next.zero_pad(digits.size)}"
}
