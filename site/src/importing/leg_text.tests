import ../downloads { readings_csv }
import ../rules/examples { Example }
import ../rules/reading { Field }

test "legs are read from a spreadsheet, a CSV file or Survex's data lines" {
  text = each(
    "A\tB\t12,3\t047\t-05\n",
    "From;To;Length (m);Bearing;Slope\r\nA;B;12,3;047;-05\r\n",
    "A, B,\"12,3\", 047, -05",
    "; Entrance series\n\n  A   B\t12,3 047 -05 ; wet",
  )
  expect read_rows(text, :meters) == [Row("A", "B", "12,3", "047", "-05")]
}

test "a bad or missing reading is kept for the notebook to point out" {
  expect read_rows("A,B,12.3,,up", :meters) == [Row("A", "B", "12.3", "", "up")]
  expect read_rows("A\tB\t12.3\t047\t5;5", :meters) == [Row("A", "B", "12.3", "047", "5;5")]
}

test "text that can't be trusted is refused, with its line" {
  expect read_rows("A B 1 2 3\n\nB C 1 2", :meters) fails :not_five_columns(3)
  expect read_rows("*units tape feet\nA B 1 2 3", :meters) fails :survex_command(1)
  expect read_rows("from to compass clino tape\nA B 1 2 3", :meters) fails :strange_headings(1)
  expect read_rows(" \n; nothing", :meters) fails :no_legs
  expect read_rows("A B 1 2 3\n".repeat(501), :meters) fails :too_many_legs
  expect read_rows("A B 1 2 3\n".repeat(500), :meters).size == 500
}

test "what's downloaded can be read again" (example: Example) {
  rows = example.notebook().rows
    + [Row("=Main, \"wet\"", "a;b", "1,5", "", "+05"), Row("", "12 , 12 wet ,;", "", "", "")]
  expect read_rows(readings_csv(rows, :meters), :meters) == rows
}

test "no text makes the reader panic" (text: Text) {
  _ = read_rows(text, :meters) catch _ { return }
}

test "a Survex comment isn't taken for readings" {
  line = each(
    "A\tB\t12.3\t047\t-05 ; wet",
    "A\tB\t12.3\t047\t-05;wet",
    "A B 12.3 047 -05 ; LRUD, 1, 2, 3, 4",
  )
  expect read_rows(line, :meters) == [Row("A", "B", "12.3", "047", "-05")]
}

test "no leg is passed over as a comment" {
  expect read_rows("A;B;1;2;3\n;C;4;5;6", :meters).size == 2
  expect read_rows("A B 1 2 3 ; wet\rB C 4 5 6\r", :meters).size == 2
}

type Layout = tabs | semicolons | commas | survex_spaces | survex_tabs | survex_columns
type Piece = word | number | space | tab | comma | semicolon | quote | star

fn comment_of(pieces: [Piece]) -> Text {
  ";" + pieces.map(piece => ["wet", "12", " ", "\t", ",", ";", "\"", "*"][Int(piece)]).join("")
}

fn line_of(row: Row, layout: Layout, comment: Str) -> Text {
  cells = [row.from, row.to, row.length.text, row.bearing.text, row.slope.text]
  match layout {
    :tabs => cells.join("\t")
    :semicolons => cells.join(";")
    :commas => cells.map(cell => if cell.has(',') { "\"{cell}\"" } else { cell }).join(",")
    :survex_spaces => "{cells.join(" ")} {comment}"
    :survex_tabs => "{cells.join("\t")} {comment}"
    :survex_columns => "\t{cells.join("\t\t")}\t{comment}"
  }
}

test "every leg is read as it was written, in any layout and with any comment" (
  layout: Layout,
  comment: List<Piece>,
) {
  var rows: List<Row> = [
    Row("1.1", "2", "12.3", "047", "-05"),
    Row("2", "C", "12,3", "047,5", "-5,5"),
    Row("C", "D", "8", "-", "down"),
  ]

  // Only a spreadsheet's cells can be blank, or have spaces in them.
  if layout is :tabs | :semicolons | :commas {
    rows += [Row("", "Big Room", "9", "", "-90"), Row("Top of the first pitch", "E", "1", "2", "3")]
  }

  lines = rows.map(row => line_of(row, layout, comment_of(comment)))
  text = ([Text("; Entrance series"), ";A;B;1;2;3"] + lines).join(each("\n", "\r\n", "\r"))
  expect read_rows(text, :meters) == rows
}

test "whatever is typed in a row is read back from a download" (cells: [List<Piece>; 5]) {
  [from, to, length, bearing, slope] =
    cells.map(pieces => Text(comment_of(pieces)[1..].trim())) else panic("there are five")
  rows = [Row("A", "B", "1", "2", "3"), Row(from, to, length, bearing, slope)]
  is_blank = [from, to, length, bearing, slope].all(cell => cell.is_empty())
  expect read_rows(readings_csv(rows, :meters), :meters) == rows[..if is_blank { 1 } else { 2 }]
}

test "a Survex command isn't a leg, even if it has five words" {
  expect read_rows("A B 1 2 3\n*fix A 100 200 30", :meters) fails :survex_command(2)
}

test "headings that have To before From are refused" {
  expect read_rows("to from tape compass clino\nA B 1 2 3", :meters) fails :strange_headings(1)
}

test "a Survex command is refused, however many words it has and wherever it stands" {
  words = ["*calibrate", "tape", "0.3", "1", "2", "3", "4"][..each(1..=7)]
  command = each("", "  ") + words.join(each(" ", "\t")) + each("", " ; 1, 2, 3, 4, 5")
  expect read_rows(
    each("{command}\nA B 1 2 3", "A B 1 2 3\n{command}"),
    :meters,
  ) fails :survex_command(_)
}

test "of all the orders of the headings, only the usual one is taken" {
  var left: List<Text> = ["From", "To", "Length", "Bearing", "Slope"], headings = List<Text>()
  for place in [each(0..5), each(0..4), each(0..3), each(0..2), 0] {
    headings.push(left.remove(place))
  }

  text = "{headings.join(",")}\nA,B,1,2,3"
  if headings == ["From", "To", "Length", "Bearing", "Slope"] {
    expect read_rows(text, :meters).size == 1
  } else {
    expect read_rows(text, :meters) fails :strange_headings(1)
  }
}

// What a heading might have in brackets, and what that measures.
type Measure = meters | feet | degrees | other

const unit_names: List<(Text, Measure)> = [
  ("m", :meters), ("meters", :meters), ("metres", :meters), ("ft", :feet), ("feet", :feet),
  ("°", :degrees), ("deg", :degrees), ("degrees", :degrees), ("", :other), ("cm", :other),
  ("mm", :other), ("mils", :other), ("%", :other), ("grads", :other), ("ft in", :other),
  ("deg min", :other),
]

fn measure_of(field: Field, unit: Unit) -> Measure {
  if field != :length { :degrees } else if unit == :feet { :feet } else { :meters }
}

// Three headings with their units rightly given, but for one that has `brackets`.
fn headings_with(field: Field, brackets: Str, unit: Unit) -> List<Text> {
  var headings: List<Text> = ["From (station)", "To", "Tape ({unit.name})", "Compass", "Clino [°]"]
  headings[2 + Int(field)] = "{field.label}{brackets}"
  headings
}

fn refusal_of(text: Str, unit: Unit) -> Unreadable? {
  _ = read_rows(text, unit) catch e { return e }
  none
}

test "a column is taken just if its heading names the unit that it would be read in" {
  (field, unit) = (Field.all[each(0..3)], Unit.all[each(0..2)])
  for (name, measure) in unit_names {
    for style in [" (#)", "[#]", " (  # ) as read", " [\u{a0}#\u{a0}]", "（#）"] {
      for separator in [",", ";", "\t"] {
        for spelled in [name, name.upper_ascii()] {
          headings = headings_with(field, style.replace("#", spelled), unit)
          heading = headings[2 + Int(field)]
          text = "; Sump\n{headings.join(separator)}\nA B 1 2 3"
          if measure == measure_of(field, unit) {
            expect read_rows(text, unit) == [Row("A", "B", "1", "2", "3")]
          } else if field == :length and measure is :meters | :feet {
            other: Unit = if measure == :feet { :feet } else { :meters }
            expect refusal_of(text, unit) == Unreadable.other_unit(2, heading, other)
          } else {
            expect refusal_of(text, unit) == Unreadable.strange_unit(2, heading, field)
          }
        }
      }
    }
  }
}

type Mark = open_round | close_round | open_square | close_square | space | right_unit | wrong_unit

test "however the brackets are jumbled, a wrong unit that follows one isn't let through" (
  field: Field,
  unit: Unit,
  before: List<Mark>,
  after: List<Mark>,
) {
  right = if field == :length { unit.symbol } else { "deg" }
  marks = before + [each(Mark.open_round, Mark.open_square), :wrong_unit] + after
  brackets = marks.map(mark => ["(", ")", "[", "]", " ", right, "%"][Int(mark)]).join("")
  text = "{headings_with(field, brackets, unit).join(",")}\nA,B,1,2,3"
  expect read_rows(text, unit) fails :strange_unit(1, _, _)
}

test "a heading's unit counts further down, and in a line that's incomplete or out of order" {
  above = each("", "from,to,length,bearing,slope\n", "A,B,1,2,3\n")
  expect read_rows("{above}from,to,length (ft),bearing,\nB,C,1,2,3", :meters) fails :other_unit(
    _, _, :feet,
  )
  headings = each("from,to,length (ft),bearing,slope", "to,from,compass,tape [ft],clino")
  expect read_rows("A,B,1,2,3\n{headings}\nB,C,1,2,3", :meters) fails :other_unit(2, _, :feet)
}

test "brackets in a leg aren't a unit, and nor is a word that's outside them" (unit: Unit) {
  expect read_rows("from,to,length ft,bearing,slope %\nA (old),B [ft],tape (lost),2,3", unit)
    == [Row("A (old)", "B [ft]", "tape (lost)", "2", "3")]
}

test "a heading that names both units of length is refused in either" (unit: Unit) {
  text = "from,to,length {each("(m) [ft]", "(ft) (m)")},bearing,slope\nA,B,1,2,3"
  expect read_rows(text, unit) fails :strange_unit(1, _, :length)
}

test "headings that are separated by spaces can have units too" {
  text = "from to tape(ft) compass[deg] clino\nA B 1 2 3"
  expect read_rows(text, :feet).size == 1
  expect read_rows(text, :meters) fails :other_unit(1, "tape(ft)", :feet)
  expect read_rows(text.replace("(", " ("), :meters) fails :not_five_columns(1)
}

test "a download is read back in its own unit, and in no other" (written_in: Unit, unit: Unit) {
  rows = Example.clean.notebook().rows
  text = readings_csv(rows, written_in)
  if unit == written_in {
    expect read_rows(text, unit) == rows
  } else {
    expect read_rows(text, unit) fails :other_unit(1, _, _)
  }
}

test "an earlier download, which names no unit, is read in either" (unit: Unit) {
  expect read_rows("\u{feff}from,to,length,bearing,slope\r\nA,B,2.9,072,-10\r\n", unit)
    == [Row("A", "B", "2.9", "072", "-10")]
}

const sheet_names: List<Text> = [
  "",
  "A",
  " ",
  "1.1",
  "Big Room",
  "From",
  "To",
  "Top of the first pitch",
  "Top of 2 big pitches",
  "a,b,1,d,e",
  "*A",
  "*",
  "*Big Room",
  "6\"",
  "6\" pipe",
]

const sheet_readings: List<Text> = [
  "", "10", " ", "12,3", "-05", "down", "10 m", "(ft)", "Length", "Length (ft)", "Bearing", "Slope",
  "9'6\"",
]

const sheet_headings: List<Text> = ["From", "To", "Length (m)", "Bearing", "Slope"]

// A Bool in `filled` says whether to leave that cell of the headings in.
type SheetLine = blank | headings(filled: [Bool; 5]) | cells(names: [u8; 2], readings: [u8; 3])

fn cells_of(line: SheetLine) -> List<Text> {
  match line {
    :blank => List.filled(5, Text(""))
    :headings(filled) => List.filled_by(5, i => if filled[i] { sheet_headings[i] } else { "" })
    :cells(names, readings) => names.map(pick => sheet_names[Int(pick) % sheet_names.size])
      + readings.map(pick => sheet_readings[Int(pick) % sheet_readings.size])
  }
}

// As a spreadsheet would save it, with quotes only where they're needed.
fn sheet_of(lines: [SheetLine], separator: Str) -> Text {
  lines
    .map(line => {
      cells_of(line)
        .map(cell => if cell.contains(separator) { "\"{cell}\"" } else { cell })
        .join(separator)
    })
    .join("\n")
}

test "a sheet gets the same legs or the same refusal, whatever separates its columns" (
  lines: List<SheetLine>,
  unit: Unit,
) {
  // Most long sheets are refused, so each of its beginnings is tried too.
  for size in 0..=min(lines.size, 8) {
    with_commas = sheet_of(lines[..size], ",")
    for separator in [";", "\t"] {
      text = sheet_of(lines[..size], separator)
      expect refusal_of(text, unit) == refusal_of(with_commas, unit)
      if refusal_of(text, unit) is none {
        expect read_rows(text, unit) == read_rows(with_commas, unit)
      }
    }
  }
}

test "after a sheet's first leg, no line is lost or changed unless it's blank" (
  lines: List<SheetLine>,
) {
  separator = each(";", ",", "\t")
  kept = lines.filter(line => not cells_of(line).has("Length (ft)"))
  text = "{["A", "B", "1", "2", "3"].join(separator)}\n{sheet_of(kept, separator)}"
  expected = kept
    .map(line => cells_of(line).map(cell => Text(cell.trim())))
    .filter(cells => cells.join("") != "")
    .map(cells => Row(cells[0], cells[1], cells[2], cells[3], cells[4]))
  expect read_rows(text, :meters) == [Row("A", "B", "1", "2", "3")] + expected
}

test "unless semicolons separate the legs' columns, a line that begins with one changes nothing" (
  line: SheetLine,
) {
  comment = [Text("")] + cells_of(line)[1..]
  above = each("", "from;to;tape;compass;clino\n", ";;;;\n")
  leg = each("A B 1 2 3", "A B 1 2 3 ;4;5;6;7", "A\tB\t1\t2\t3", "A,B,1,2,3")
  text = "{comment.join(";")}\n{above}{leg}\n{comment.join(";")}"
  expect read_rows(text, :meters) == [Row("A", "B", "1", "2", "3")]
}

test "a line of five words and four semicolons is read as the other legs are, or else by its look" {
  line = "Top of 2 big pitches;B;;;"
  expect read_rows(";C;;;\n{line}", :meters)[1].to == "B"
  expect read_rows("{line}\nB C 1 2 3", :meters)[0].to == "of"
  expect read_rows("Pit 1 2 3 4;B;;;\nB;C;;;", :meters)[0].to == "B"
  with_comment = each("A B 1 2 3;wet;5;6;7", "A B 1 - up ;4;5;6;7", "A,B,1,2,3;;;;")
  expect read_rows(with_comment, :meters)[0].to == "B"
}

test "a name may begin with a star, and a cell may have an inch mark, with any separator" {
  cells = each(
    ["*A", "B", "10", "000", "0"],
    ["", "*B", "10", "", ""],
    ["6\" pipe", "B", "9'6\"", "", ""],
  )
  expect read_rows(cells.join(each(",", ";", "\t")), :meters)
    == [Row(cells[0], cells[1], cells[2], cells[3], cells[4])]
}

test "a Survex command isn't taken for a row, even if it has five columns" {
  command =
    each("*fix\tA\t100\t200\t30", "*\tUNITS\ttape\t1\tfeet", "*units tape feet ; a; b; c; d")
  expect read_rows("A B 1 2 3\n{command}", :meters) fails :survex_command(2)
}

// `word` picks one that suits its column, and `gap` what comes after it.
data Spaced { word: u8, gap: u8 }

test "five words and a comment are a Survex leg, however spaces and tabs are mixed" (
  indent: u8,
  spaced: [Spaced; 5],
  comment: List<Piece>,
) {
  (names, readings) = (["1", "A", "1.10", "2,1"], ["10.00", "12,3", "-05", "down", "-", "9'6\""])
  var words = List<Text>(), line = Text(["", "\t", " ", "\t\t"][Int(indent) % 4])
  for i, part in spaced {
    pick = Int(part.word)
    words.push(if i < 2 { names[pick % names.size] } else { readings[pick % readings.size] })
    line += words[i] + ["\t", " ", "\t\t", " \t"][Int(part.gap) % 4]
  }

  // A first line that has no numbers would be taken for headings.
  rows = read_rows("A B 1 2 3\n{line}{comment_of(comment)}", :meters)
  expect rows[1..] == [Row(words[0], words[1], words[2], words[3], words[4])]
}

test "a comment needs no space before it, even if it begins with a number" {
  words = each("A B 1 2 3", "A\tB\t1\t2\t3", "\tA B\t1\t2\t3", "A B\t1\t2\t3")
  comment = each(";", ";wet", ";12 m deep", ";\twet", ";4;5;6;7", ";4,5,6,7,8")
  expect read_rows(words + comment, :meters) == [Row("A", "B", "1", "2", "3")]
}

test "a comment doesn't make Survex's words of a sheet's row" {
  expect read_rows("A, B, 1, 2, 3 ; wet", :meters) == [Row("A", "B", "1", "2", "3")]
  separator = each(",", "\t")
  cells = each(
    ["Top of the first pitch; left", "B", "1", "2", "3"],
    ["Big Room", "Pit 1", "12;3", "2", "3"],
    ["Big Room", "B", "1", "47;5", "3"],
  )
  expect read_rows(cells.join(separator), :meters)
    == [Row(cells[0], cells[1], cells[2], cells[3], cells[4])]
  headings = ["from", "to", "tape", "compass", "clino; (%)"].join(separator)
  expect read_rows("{headings}\nA B 1 2 3", :meters) fails :strange_unit(1, _, :slope)
}

test "a Survex leg keeps its comment among rows that have semicolons" {
  expect read_rows("A;B;1;2;3\nB C 4 5 6 ; wet; cold; tight; muddy", :meters)[1]
    == Row("B", "C", "4", "5", "6")
}
