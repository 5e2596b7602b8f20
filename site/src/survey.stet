// The notebook that's open. Other files can read it, and can change it only through this one.
import storage
import extra/undo
import ./rules/diagnosis { diagnose }
import ./rules/examples { Example }
import ./rules/instruments { Errors }
import ./rules/leg { positions }
import ./rules/notebook { Column, Notebook }
import ./rules/reading { Unit }
import ./rules/row { Correction }

type Spot = title | cell(Size, Column)

var history = undo.History<Notebook>.new(max_steps: 200)
var being_written: Spot? = none

// Once another tab has changed the notebook, an Undo here would erase that tab's work.
live saved =
  storage.slot("notebook", Example.swapped_digits.notebook(), on.outside_change: forget_history())

pub live notebook = @saved.value
pub live unit = @notebook.unit
pub live diagnosis = diagnose(@notebook.rows, @notebook.errors)
pub live places = positions(@diagnosis.traverse.legs)

pub live can_undo = @history.can_undo()
pub live can_redo = @history.can_redo()

fn save(make_change: fn(edit Notebook)) {
  var changed = copy @notebook
  make_change(edit changed)
  @saved.set(changed)
}

// Makes a change that Undo takes back as one step.
fn change(make_change: fn(edit Notebook)) {
  before = copy @notebook
  save(it => make_change(edit it))
  @being_written = none
  if @notebook != before { @history.record(before) }
}

// All that's typed into one field, until the focus leaves it, is a single step.
fn keep_writing(spot: Spot, make_change: fn(edit Notebook)) {
  if @being_written == spot { return save(it => make_change(edit it)) }
  change(it => make_change(edit it))
  @being_written = spot
}

fn forget_history() {
  @being_written = none
  @history.clear()
}

pub fn finish_writing() { @being_written = none }

pub fn write(index: Size, column: Column, text: Str) {
  keep_writing(:cell(index, column), it => it.write(index, column, text))
}

pub fn write_title(text: Str) { keep_writing(:title, it => it.title = text) }

pub fn open(other: Notebook) { change(it => it = other) }
pub fn set_errors(errors: Errors) { change(it => it.errors = errors) }
pub fn set_unit(unit: Unit) { change(it => it.set_unit(unit)) }
pub fn add_leg() { change(it => it.add_leg()) }
pub fn insert_leg_after(index: Size) { change(it => it.insert_leg_after(index)) }

pub fn remove_leg(index: Size) {
  change(it => if index < it.rows.size { _ = it.rows.remove(index) })
}

// Returns false if the reading has changed since the correction was suggested.
pub fn accept(correction: Correction) -> Bool {
  var is_accepted = false
  change(it => is_accepted = row.accept(edit it.rows, correction))
  is_accepted
}

pub fn step_back() {
  @being_written = none
  save(it => @history.undo(edit it))
}

pub fn step_forward() {
  @being_written = none
  save(it => @history.redo(edit it))
}
