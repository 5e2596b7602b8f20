// These follow the order of the rules in `Line.content`.
import ../rules/row { Row }
import ./leg_text { read_rows }
import ./samples { Piece, SheetLine, cells_of, comment_of }

fn seen_in(text: Str, has_semicolon_columns: Bool) -> Text {
  match Line(text).content(has_semicolon_columns) {
    :nothing => "nothing"
    :command => "a command"
    :cells(cells) => cells.join("|")
    :not_five_columns => "not five"
  }
}

// Each rule has a case, in their order.
test seen_in {
  ";B;1;2;3", true                               => "|B|1|2|3"
  ";B;1;2;3", false                              => "nothing"
  "*fix A 1 2 3", false                          => "a command"
  "A B 1 2; 3", false                            => "not five"
  "from,to,tape,compass,clino ; old", false      => "from|to|tape|compass|clino ; old"
  "Top of the first pitch ; left,B,1,2,3", false => "Top|of|the|first|pitch"
  "Top of the first pitch; left,B,1,2,3", false  => "Top of the first pitch; left|B|1|2|3"
  "A,B,1,2,5;5", false                           => "A|B|1|2|5;5"
  "A,B,1,2,5;wet", false                         => "A|B|1|2|5"
}

// Rules 1 and 2: a row with semicolons, or a comment.

test "no leg is passed over as a comment" {
  expect read_rows("A;B;1;2;3\n;C;4;5;6", :meters).size == 2
  expect read_rows("A B 1 2 3 ; wet\rB C 4 5 6\r", :meters).size == 2
}

test "a Survex leg keeps its comment among rows that have semicolons" {
  expect read_rows("A;B;1;2;3\nB C 4 5 6 ; wet; cold; tight; muddy", :meters)[1]
    == Row("B", "C", "4", "5", "6")
}

test "a line of five words and four semicolons is read as the other legs are, or else by its look" {
  line = "Top of 2 big pitches;B;;;"
  expect read_rows(";C;;;\n{line}", :meters)[1].to == "B"
  expect read_rows("{line}\nB C 1 2 3", :meters)[0].to == "of"
  expect read_rows("Pit 1 2 3 4;B;;;\nB;C;;;", :meters)[0].to == "B"
  with_comment = each("A B 1 2 3;wet;5;6;7", "A B 1 - up ;4;5;6;7", "A,B,1,2,3;;;;")
  expect read_rows(with_comment, :meters)[0].to == "B"
}

test "unless semicolons separate the legs' columns, a line that begins with one changes nothing" (
  line: SheetLine,
) {
  comment = [Text("")] + cells_of(line)[1..]
  above = each("", "from;to;tape;compass;clino\n", ";;;;\n")
  leg = each("A B 1 2 3", "A B 1 2 3 ;4;5;6;7", "A\tB\t1\t2\t3", "A,B,1,2,3")
  text = "{comment.join(";")}\n{above}{leg}\n{comment.join(";")}"
  expect read_rows(text, :meters) == [Row("A", "B", "1", "2", "3")]
}

// Rule 3: a command.

test "a Survex command isn't a leg, even if it has five words" {
  expect read_rows("A B 1 2 3\n*fix A 100 200 30", :meters) fails :survex_command(2)
}

test "a Survex command is refused, however many words it has and wherever it stands" {
  words = ["*calibrate", "tape", "0.3", "1", "2", "3", "4"][..each(1..=7)]
  command = each("", "  ") + words.join(each(" ", "\t")) + each("", " ; 1, 2, 3, 4, 5")
  expect read_rows(
    each("{command}\nA B 1 2 3", "A B 1 2 3\n{command}"),
    :meters,
  ) fails :survex_command(_)
}

test "a Survex command isn't taken for a row, even if it has five columns" {
  command =
    each("*fix\tA\t100\t200\t30", "*\tUNITS\ttape\t1\tfeet", "*units tape feet ; a; b; c; d")
  expect read_rows("A B 1 2 3\n{command}", :meters) fails :survex_command(2)
}

test "a name may begin with a star, and a cell may have an inch mark, with any separator" {
  cells = each(
    ["*A", "B", "10", "000", "0"],
    ["", "*B", "10", "", ""],
    ["6\" pipe", "B", "9'6\"", "", ""],
  )
  expect read_rows(cells.join(each(",", ";", "\t")), :meters)
    == [Row(cells[0], cells[1], cells[2], cells[3], cells[4])]
}

// Rules 4 to 9: a row, or a leg and its comment.

test "a Survex comment isn't taken for readings" {
  line = each(
    "A\tB\t12.3\t047\t-05 ; wet",
    "A\tB\t12.3\t047\t-05;wet",
    "A B 12.3 047 -05 ; LRUD, 1, 2, 3, 4",
  )
  expect read_rows(line, :meters) == [Row("A", "B", "12.3", "047", "-05")]
}

// `word` picks one that suits its column, and `gap` what comes after it.
data Spaced { word: u8, gap: u8 }

test "five words and a comment are a Survex leg, however spaces and tabs are mixed" (
  indent: u8,
  spaced: [Spaced; 5],
  comment: List<Piece>,
) {
  (names, readings) = (["1", "A", "1.10", "2,1"], ["10.00", "12,3", "-05", "down", "-", "9'6\""])
  var words = List<Text>(), line = Text(["", "\t", " ", "\t\t"][Int(indent) % 4])
  for i, part in spaced {
    pick = Int(part.word)
    words.push(if i < 2 { names[pick % names.size] } else { readings[pick % readings.size] })
    line += words[i] + ["\t", " ", "\t\t", " \t"][Int(part.gap) % 4]
  }

  // A first line that has no numbers would be taken for headings.
  rows = read_rows("A B 1 2 3\n{line}{comment_of(comment)}", :meters)
  expect rows[1..] == [Row(words[0], words[1], words[2], words[3], words[4])]
}

test "a comment needs no space before it, even if it begins with a number" {
  words = each("A B 1 2 3", "A\tB\t1\t2\t3", "\tA B\t1\t2\t3", "A B\t1\t2\t3")
  comment = each(";", ";wet", ";12 m deep", ";\twet", ";4;5;6;7", ";4,5,6,7,8")
  expect read_rows(words + comment, :meters) == [Row("A", "B", "1", "2", "3")]
}

test "a comment doesn't make Survex's words of a sheet's row" {
  expect read_rows("A, B, 1, 2, 3 ; wet", :meters) == [Row("A", "B", "1", "2", "3")]
  separator = each(",", "\t")
  cells = each(
    ["Top of the first pitch; left", "B", "1", "2", "3"],
    ["Big Room", "Pit 1", "12;3", "2", "3"],
    ["Big Room", "B", "1", "47;5", "3"],
  )
  expect read_rows(cells.join(separator), :meters)
    == [Row(cells[0], cells[1], cells[2], cells[3], cells[4])]
  headings = ["from", "to", "tape", "compass", "clino; (%)"].join(separator)
  expect read_rows("{headings}\nA B 1 2 3", :meters) fails :strange_unit(1, _, :slope)
}
