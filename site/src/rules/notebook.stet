// Everything that a surveyor enters. All else on the page is worked out from this.
import json { Json }
import unicode
import ./closure { most_legs }
import ./declination { Declination }
import ./instruments { Errors, Kit }
import ./reading { Field, Unit }
import ./row { Cell, Row }
import ./traverse { ends_of, touches }

pub data Notebook {
  title: Text = "",
  unit: Unit = :meters,
  errors: Errors = Kit.careful.metric_errors,
  declination: Declination = 0,
  rows: List<Row> = [],
}

pub Notebook is Json

// The instruments and the cave are likely to be the same, so what's known of those is kept.
pub fn Notebook.next_loop(self) -> Notebook {
  claim result.unit == @unit and result.errors == @errors and result.declination == @declination

  var blank = Notebook { unit: @unit, errors: @errors, declination: @declination }
  blank.add_leg()
  blank
}

pub fn Notebook.is_full(self) -> Bool { @rows.size >= most_legs }

pub type Column = from | to | reading(Field)

pub const columns: List<Column> = [
  :from, :to, :reading(:length), :reading(:bearing), :reading(:slope),
]

pub fn Column.label(self) -> Text {
  match self {
    :from => "From"
    :to => "To"
    :reading(field) => field.label
  }
}

pub fn Column.text_in(self, row: Row) -> Text {
  match self {
    :from => row.from
    :to => row.to
    :reading(field) => row.cell(field).text
  }
}

// All that can be done to a notebook, short of accepting a correction or opening another.
pub type Change =
  | write(Size, Column, Text)
  | mark(Size, List<Field>, is_marked: Bool)
  | write_title(Text)
  | set_errors(Errors)
  | set_unit(Unit)
  | set_declination(Declination)
  | add_leg
  | insert_leg_after(Size)
  | remove_leg(Size)

pub fn Notebook.apply(edit self, change: Change) {
  // No reading, mark or station changes, but for what's typed over or marked, or the leg that's
  // removed. The last arm covers any change that's added later.
  spec before = old @rows
  claim match change {
    :write(index, column, text) if index < before.size => @rows.size == before.size
      and @rows.without(index) == before.without(index)
      and is_typed_over(@rows[index], before[index], column, text)
    :mark(index, fields, is_marked) if index < before.size => @rows.size == before.size
      and @rows.without(index) == before.without(index)
      and has_marks_set(@rows[index], before[index], fields, is_marked)
    :add_leg if before.size < 500 => has_gained_a_blank_leg(@rows, before, before.size)
    :insert_leg_after(index) if index < before.size < 500 =>
      has_gained_a_blank_leg(@rows, before, index + 1)
    :remove_leg(index) if index < before.size => @rows == before.without(index)
    else => @rows == before
  }

  // No change adds a leg that a loop can't have. A notebook may have been saved with more.
  claim @rows.size <= max(before.size, 500)

  // The rest is what was last entered.
  claim @title == if change is :write_title(title) { title } else { old @title }
  claim @unit == if change is :set_unit(unit) { unit } else { old @unit }
  claim @declination == if change is :set_declination(entered) { entered } else { old @declination }
  claim match change {
    :set_errors(errors) => @errors == errors
    :set_unit(unit) => are_carried_over(@errors, unit, old @errors, old @unit)
    else => @errors == old @errors
  }

  match change {
    :write(index, column, text) => @write(index, column, text)
    :mark(index, fields, is_marked) => @mark(index, fields, is_marked)
    :write_title(title) => @title = title
    :set_errors(errors) => @errors = errors
    :set_unit(unit) => @set_unit(unit)
    :set_declination(declination) => @declination = declination
    :add_leg => @add_leg()
    :insert_leg_after(index) => @insert_leg_after(index)
    :remove_leg(index) => if index < @rows.size { _ = @rows.remove(index) }
  }
}

// These name a row's fields themselves, so that they don't share a slip with `Row.with_cell`.
spec fn is_typed_over(after: Row, before: Row, column: Column, text: Str) -> Bool {
  after == match column {
    :from => Row { ..before, from: text }
    :to => Row { ..before, to: text }
    :reading(:length) => Row { ..before, length: retyped(before.length, text) }
    :reading(:bearing) => Row { ..before, bearing: retyped(before.bearing, text) }
    :reading(:slope) => Row { ..before, slope: retyped(before.slope, text) }
  }
}

spec fn retyped(before: Cell, text: Str) -> Cell {
  if text == before.text {
    Cell { ..before, was: none }
  } else {
    Cell { text, was: none, is_marked: false }
  }
}

spec fn has_marks_set(after: Row, before: Row, fields: [Field], is_marked: Bool) -> Bool {
  after == Row {
    ..before,
    length: if fields.has(:length) { with_mark(before.length, is_marked) } else { before.length },
    bearing: if fields.has(:bearing) {
      with_mark(before.bearing, is_marked)
    } else {
      before.bearing
    },
    slope: if fields.has(:slope) { with_mark(before.slope, is_marked) } else { before.slope },
  }
}

spec fn with_mark(before: Cell, is_marked: Bool) -> Cell {
  Cell { ..before, is_marked: is_marked and unicode.trim(before.text) != "" }
}

spec fn has_gained_a_blank_leg(after: [Row], before: [Row], index: Int) -> Bool {
  0 <= index < after.size
    and after.without(index) == before
    and after[index] == Row { from: after[index].from, to: after[index].to }
}

// Tape and Station each follow any kit that gave that same instrument its number, and otherwise
// stay. Angles always stay.
spec fn are_carried_over(after: Errors, unit: Unit, before: Errors, old_unit: Unit) -> Bool {
  after.compass == before.compass
    and after.clino == before.clino
    and (after.tape == before.tape or any kit: Kit { kit.errors(old_unit).tape == before.tape })
    and (after.station == before.station
      or any kit: Kit { kit.errors(old_unit).station == before.station })
    and every kit: Kit {
      (given, converted) = (kit.errors(old_unit), kit.errors(unit))
      (given.tape != before.tape or after.tape == converted.tape)
        and (given.station != before.station or after.station == converted.station)
    }
}

// Typing over a corrected reading makes it the surveyor's own again. A mark is about one text,
// and goes with it.
fn Notebook.write(edit self, index: Size, column: Column, text: Str) {
  row = @rows.get(index) else return
  @rows[index] = match column {
    :from => Row { ..row, from: text }
    :to => Row { ..row, to: text }
    :reading(field) => {
      is_marked = row.cell(field).is_marked and row.cell(field).text == text
      row.with_cell(field, Cell { text, is_marked })
    }
  }
}

fn Notebook.mark(edit self, index: Size, fields: [Field], is_marked: Bool) {
  var row = copy (@rows.get(index) else return)
  for field in fields {
    cell = row.cell(field)
    row = row.with_cell(field, Cell { ..cell, is_marked: is_marked and cell.can_be_marked() })
  }

  @rows[index] = row
}

// No reading is converted. But a tape's or station's error that a kit gives is taken from it again.
fn Notebook.set_unit(edit self, unit: Unit) {
  claim identical(@rows, old @rows)

  if Kit.all.first_where(kit => kit.errors(@unit).tape == @errors.tape) is some(kit) {
    @errors.tape = kit.errors(unit).tape
  }

  if Kit.all.first_where(kit => kit.errors(@unit).station == @errors.station) is some(kit) {
    @errors.station = kit.errors(unit).station
  }

  @unit = unit
}

// Adds a leg with no readings, from the end of the last one to a new station.
fn Notebook.add_leg(edit self) {
  if @is_full() { return }
  from: Text = if @rows.is_empty() { "1" } else { ends_of(@rows, @rows.size - 1).1 }
  var to = next_name(from)
  while @rows.any(row => touches(row, to)) { to = next_name(to) }
  @rows.push(Row { from, to })
}

// Puts a leg with no readings after the one at `index`, for a leg that was missed in copying.
fn Notebook.insert_leg_after(edit self, index: Size) {
  if index >= @rows.size or @is_full() { return }
  @rows.insert(index + 1, Row { from: ends_of(@rows, index).1, to: "" })
}

// Counts on from a station's name, as from A9 to A10.
fn next_name(name: Str) -> Text {
  digits_start = name.bytes.find_last_where(byte => not byte.is_digit()).map(at => at + 1) else 0
  digits = name[digits_start..]
  next = digits.to_int()?.checked_add(1) else return "{name}.1"
  "{name[..digits_start]}{next.zero_pad(digits.size)}"
}
