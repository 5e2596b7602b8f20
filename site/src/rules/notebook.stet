// Everything that a surveyor enters. All else on the page is worked out from this.
import ./instruments { Errors, Kit }
import ./row { Row }

pub data Notebook { title: Text = "", errors: Errors = Kit.careful.errors, rows: List<Row> = [] }
