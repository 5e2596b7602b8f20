// Makes up text for Import.
import ../rules/reading { Unit }
import ./leg_text { read_rows }
import ./unreadable { Unreadable }

pub type Piece = word | number | space | tab | comma | semicolon | quote | star

pub fn text_of(pieces: [Piece]) -> Text {
  pieces.map(piece => ["wet", "12", " ", "\t", ",", ";", "\"", "*"][Int(piece)]).join("")
}

pub fn comment_of(pieces: [Piece]) -> Text { ";" + text_of(pieces) }

const sheet_names: List<Text> = [
  "",
  "A",
  " ",
  "1.1",
  "Big Room",
  "From",
  "To",
  "Top of the first pitch",
  "Top of 2 big pitches",
  "a,b,1,d,e",
  "*A",
  "*",
  "*Big Room",
  "6\"",
  "6\" pipe",
]

const sheet_readings: List<Text> = [
  "", "10", " ", "12,3", "-05", "down", "10 m", "(ft)", "Length", "Length (ft)", "Bearing", "Slope",
  "9'6\"",
]

const sheet_headings: List<Text> = ["From", "To", "Length (m)", "Bearing", "Slope"]

// A Bool in `filled` says whether to leave that cell of the headings in.
pub type SheetLine = blank | headings(filled: [Bool; 5]) | cells(names: [u8; 2], readings: [u8; 3])

pub fn cells_of(line: SheetLine) -> List<Text> {
  match line {
    :blank => List.filled(5, Text(""))
    :headings(filled) => List.filled_by(5, i => if filled[i] { sheet_headings[i] } else { "" })
    :cells(names, readings) => names.map(pick => sheet_names[Int(pick) % sheet_names.size])
      + readings.map(pick => sheet_readings[Int(pick) % sheet_readings.size])
  }
}

pub fn refusal_of(text: Str, unit: Unit) -> Unreadable? {
  _ = read_rows(text, unit) catch e { return e }
  none
}
