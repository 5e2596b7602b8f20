// The notebook that's open. Other files can read it, and can change it only through this one.
import ./rules/diagnosis { diagnose }
import ./rules/examples { Example }
import ./rules/notebook { Notebook }

pub var notebook = Example.reversed_bearing.notebook()

pub live diagnosis = diagnose(@notebook.rows, @notebook.errors)

pub fn open(take other: Notebook) { @notebook = other }
