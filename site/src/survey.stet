// The notebook that's open. Other files can read it, and can change it only through this one.
import ./rules/diagnosis { diagnose }
import ./rules/examples { Example }
import ./rules/leg { positions }
import ./rules/notebook { Notebook }

pub var notebook = Example.swapped_digits.notebook()

pub live diagnosis = diagnose(@notebook.rows, @notebook.errors)
pub live places = positions(@diagnosis.traverse.legs)

pub fn open(take other: Notebook) { @notebook = other }
