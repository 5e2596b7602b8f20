// Made-up loops to try, with one for each kind of verdict.
import ./notebook { Notebook }
import ./reading { Field }
import ./row { Cell, Row }

pub table Example  | label: Str {
  swapped_digits   | "Swapped digits"
  reversed_bearing | "A reversed bearing"
  wrong_sign       | "A wrong sign"
  two_slips        | "Two slips at once"
  misread_compass  | "A misread compass"
  clean            | "A clean survey"
}

pub fn Example.notebook(self) -> Notebook {
  match self {
    :swapped_digits => miscopied(cascade(), 5, :bearing, "141")
    :reversed_bearing => miscopied(oxbow(), 5, :bearing, "348")
    :wrong_sign => miscopied(pot(), 4, :slope, "-17")
    :two_slips => miscopied(miscopied(oxbow(), 0, :length, "21.92"), 4, :slope, "+26")
    :misread_compass => miscopied(oxbow(), 5, :bearing, "133")
    :clean => cascade()
  }
}

// Whether anyone has typed a name or a reading here, or marked one. Accepting a correction to an
// example doesn't count.
pub fn has_own_loop(notebook: Notebook) -> Bool {
  if notebook.rows.any(row => row.has_marks()) { return true }
  given = Example.all.map(example => example.notebook()) + [Notebook {}, notebook.next_loop()]
  typed = notebook.rows.map(row => row.before_corrections())
  not given.any(it => it.rows == typed) or not given.any(it => it.title == notebook.title)
}

fn miscopied(take notebook: Notebook, index: Size, field: Field, text: Str) -> Notebook {
  notebook.rows[index] = notebook.rows[index].with_cell(field, Cell { text })
  notebook
}

fn cascade() -> Notebook {
  Notebook {
    title: "Cascade Round Trip",
    rows: [
      Row("A1", "A2", "11.27", "037", "-08"),
      Row("A2", "A3", "9.17", "343", "-16"),
      Row("A3", "A4", "11.15", "053", "-08"),
      Row("A4", "A5", "12.52", "100", "-22"),
      Row("A5", "A6", "9.42", "155", "-29"),
      Row("A6", "A7", "11.09", "114", "+09"),
      Row("A7", "A8", "12.90", "204", "+21"),
      Row("A8", "A9", "12.67", "254", "+09"),
      Row("A9", "A10", "10.66", "249", "+25"),
      Row("A10", "A1", "14.57", "303", "+08"),
    ],
  }
}

// Two of these legs were measured backward.
fn oxbow() -> Notebook {
  Notebook {
    title: "Bat Roost Oxbow",
    rows: [
      Row("B1", "B2", "12.92", "072", "+09"),
      Row("B2", "B3", "12.25", "037", "+04"),
      Row("B3", "B4", "14.98", "081", "+20"),
      Row("B5", "B4", "12.09", "318", "-07"),
      Row("B5", "B6", "12.85", "211", "-26"),
      Row("B6", "B7", "9.54", "168", "-18"),
      Row("B8", "B7", "15.62", "083", "+15"),
      Row("B8", "B9", "13.94", "291", "-02"),
      Row("B9", "B1", "13.12", "314", "+15"),
    ],
  }
}

// The third leg is plumbed straight down a pitch.
fn pot() -> Notebook {
  Notebook {
    title: "Lantern Pot",
    rows: [
      Row("C1", "C2", "10.30", "109", "-23"),
      Row("C2", "C3", "11.23", "143", "-27"),
      Row("C3", "C4", "12.09", "000", "-90"),
      Row("C4", "C5", "12.28", "246", "-09"),
      Row("C5", "C6", "13.96", "282", "+17"),
      Row("C6", "C7", "13.91", "318", "+29"),
      Row("C7", "C8", "13.27", "031", "+29"),
      Row("C8", "C9", "8.06", "074", "+25"),
      Row("C9", "C1", "9.16", "154", "+13"),
    ],
  }
}
