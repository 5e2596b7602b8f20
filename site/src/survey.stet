// The notebook that's open. Other files can read it, and can change it only through this one.
import storage
import extra/undo
import widgets/toasts
import ./rules/declination { Declination, true_positions }
import ./rules/diagnosis { diagnose }
import ./rules/examples { Example }
import ./rules/instruments { Errors }
import ./rules/notebook { Change, Column, Notebook }
import ./rules/reading { Field, Unit }
import ./rules/row { Correction }

type Spot = title | cell(Size, Column)

var history = undo.History<Notebook>.new(max_steps: 200)
var being_written: Spot? = none

// Once another tab has changed the notebook, an Undo here would erase that tab's work.
live saved =
  storage.slot("notebook", Example.swapped_digits.notebook(), on.outside_change: forget_history())

pub live notebook = @saved.value
pub live unit = @notebook.unit
pub live declination = @notebook.declination
pub live is_full = @notebook.is_full()
pub live is_corrected = @notebook.rows.any(row => row != row.before_corrections())
pub live has_marks = @notebook.rows.any(row => row.has_marks())
pub live diagnosis = diagnose(@notebook.rows, @notebook.errors)

// These are to true north, whereas the diagnosis is all in the compass's own bearings.
pub live places = true_positions(@diagnosis.traverse.legs, @declination)

// Whether the example stands in for a saved loop that couldn't be read. It doesn't if the slot has
// a loop anyway: one that it read earlier, or a change that it couldn't save.
pub live is_standing_in = @saved.is_unreadable and @saved.found is none

pub live can_undo = @history.can_undo()
pub live can_redo = @history.can_redo()

// A tab that was asleep may not have heard of another tab's change. Then it catches up in place of
// making its own, which was meant for the old readings, and returns false.
fn save(make_change: fn(edit Notebook)) -> ignorable Bool {
  var changed = copy @notebook
  @saved.read_again()
  if @notebook != changed {
    forget_history()
    toasts.show("Another tab had changed this loop, and here's how it stands. Please try again.")
    return false
  }

  make_change(edit changed)

  // The example is taken for the surveyor's own loop only once something in it changes.
  if not @is_standing_in or changed != @notebook { @saved.set(changed) }
  true
}

// Makes a change that Undo takes back as one step. If nothing changes, then there's no step, and
// none for later typing at `spot` to join.
fn take_step(make_change: fn(edit Notebook), spot: Spot? = none) -> ignorable Bool {
  before = copy @notebook
  is_saved = save(it => make_change(edit it))
  @being_written = none
  if is_saved and @notebook != before {
    @history.record(before)
    @being_written = spot
  }

  is_saved
}

// All that's typed into one spot, until the focus leaves it, is a single step.
fn apply(change: Change, spot: Spot? = none) -> ignorable Bool {
  if spot is not none and @being_written == spot {
    save(it => it.apply(change))
  } else {
    take_step(it => it.apply(change), spot: spot)
  }
}

fn forget_history() {
  @being_written = none
  @history.clear()
}

pub fn finish_writing() { @being_written = none }

pub fn write(index: Size, column: Column, text: Str) {
  apply(:write(index, column, text), spot: :cell(index, column))
}

pub fn write_title(text: Str) { apply(:write_title(text), spot: :title) }
pub fn set_errors(errors: Errors) { apply(:set_errors(errors)) }
pub fn set_unit(unit: Unit) { apply(:set_unit(unit)) }
pub fn set_declination(entered: Declination) { apply(:set_declination(entered)) }
pub fn remove_leg(index: Size) { apply(:remove_leg(index)) }

// Returns false if the tab had to catch up with another instead.
pub fn mark(index: Size, fields: [Field], is_marked: Bool) -> ignorable Bool {
  apply(:mark(index, fields, is_marked))
}

// These make something for the page to go on to, so a caller has to ask whether they did.
pub fn add_leg() -> Bool { not @is_full and apply(:add_leg) }
pub fn insert_leg_after(index: Size) -> Bool { not @is_full and apply(:insert_leg_after(index)) }
pub fn open(other: Notebook) -> Bool { take_step(it => it = other) }

// Returns false if the reading has changed since the correction was suggested.
pub fn accept(correction: Correction) -> Bool {
  var is_accepted = false
  take_step(it => is_accepted = row.accept(edit it.rows, correction))
  is_accepted
}

pub fn step_back() {
  @being_written = none
  save(it => @history.undo(edit it))
}

pub fn step_forward() {
  @being_written = none
  save(it => @history.redo(edit it))
}
