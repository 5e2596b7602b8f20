// The notebook that's open. Other files can read it, and can change it only through this one.
import extra/undo
import ./rules/diagnosis { diagnose }
import ./rules/examples { Example }
import ./rules/leg { positions }
import ./rules/notebook { Notebook }
import ./rules/row { Correction }

pub var notebook = Example.swapped_digits.notebook()
var history = undo.History<Notebook>.new(max_steps: 200)

pub live diagnosis = diagnose(@notebook.rows, @notebook.errors)
pub live places = positions(@diagnosis.traverse.legs)

pub live can_undo = @history.can_undo()
pub live can_redo = @history.can_redo()

pub fn open(other: Notebook) { @history.change(edit @notebook, it => it = other) }

// Returns false if the reading has changed since the correction was suggested.
pub fn accept(correction: Correction) -> Bool {
  var is_accepted = false
  @history.change(edit @notebook, it => is_accepted = row.accept(edit it.rows, correction))
  is_accepted
}

pub fn step_back() { @history.undo(edit @notebook) }
pub fn step_forward() { @history.redo(edit @notebook) }
