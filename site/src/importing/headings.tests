import ../rules/row { Row }
import ./leg_text { read_rows }
import ./samples { refusal_of }

// Their order.

test "headings that have To before From are refused" {
  expect read_rows("to from tape compass clino\nA B 1 2 3", :meters) fails :strange_headings(1)
}

test "of all the orders of the headings, only the usual one is taken" {
  var left: List<Text> = ["From", "To", "Length", "Bearing", "Slope"], headings = List<Text>()
  for place in [each(0..5), each(0..4), each(0..3), each(0..2), 0] {
    headings.push(left.remove(place))
  }

  text = "{headings.join(",")}\nA,B,1,2,3"
  if headings == ["From", "To", "Length", "Bearing", "Slope"] {
    expect read_rows(text, :meters).size == 1
  } else {
    expect read_rows(text, :meters) fails :strange_headings(1)
  }
}

// Their units.

// What a heading might have in brackets, and what that measures.
type Measure = meters | feet | degrees | other

const unit_names: List<(Text, Measure)> = [
  ("m", :meters), ("meters", :meters), ("metres", :meters), ("ft", :feet), ("feet", :feet),
  ("°", :degrees), ("deg", :degrees), ("degrees", :degrees), ("", :other), ("cm", :other),
  ("mm", :other), ("mils", :other), ("%", :other), ("grads", :other), ("ft in", :other),
  ("deg min", :other),
]

fn measure_of(field: Field, unit: Unit) -> Measure {
  if field != :length { :degrees } else if unit == :feet { :feet } else { :meters }
}

// Three headings with their units rightly given, but for one that has `brackets`.
fn headings_with(field: Field, brackets: Str, unit: Unit) -> List<Text> {
  var headings: List<Text> = ["From (station)", "To", "Tape ({unit.name})", "Compass", "Clino [°]"]
  headings[2 + Int(field)] = "{field.label}{brackets}"
  headings
}

test "a column is taken just if its heading names the unit that it would be read in" {
  (field, unit) = (Field.all[each(0..3)], Unit.all[each(0..2)])
  for (name, measure) in unit_names {
    for style in [" (#)", "[#]", " (  # ) as read", " [\u{a0}#\u{a0}]", "（#）"] {
      for separator in [",", ";", "\t"] {
        for spelled in [name, name.upper_ascii()] {
          headings = headings_with(field, style.replace("#", spelled), unit)
          heading = headings[2 + Int(field)]
          text = "; Sump\n{headings.join(separator)}\nA B 1 2 3"
          if measure == measure_of(field, unit) {
            expect read_rows(text, unit) == [Row("A", "B", "1", "2", "3")]
          } else if field == :length and measure is :meters | :feet {
            other: Unit = if measure == :feet { :feet } else { :meters }
            expect refusal_of(text, unit) == Unreadable.other_unit(2, heading, other)
          } else {
            expect refusal_of(text, unit) == Unreadable.strange_unit(2, heading, field)
          }
        }
      }
    }
  }
}

type Token = open_round | close_round | open_square | close_square | space | right_unit | wrong_unit

test "however the brackets are jumbled, a wrong unit that follows one isn't let through" (
  field: Field,
  unit: Unit,
  before: List<Token>,
  after: List<Token>,
) {
  right = if field == :length { unit.symbol } else { "deg" }
  tokens = before + [each(Token.open_round, Token.open_square), :wrong_unit] + after
  brackets = tokens.map(token => ["(", ")", "[", "]", " ", right, "%"][Int(token)]).join("")
  text = "{headings_with(field, brackets, unit).join(",")}\nA,B,1,2,3"
  expect read_rows(text, unit) fails :strange_unit(1, _, _)
}

test "a heading that names both units of length is refused in either" (unit: Unit) {
  text = "from,to,length {each("(m) [ft]", "(ft) (m)")},bearing,slope\nA,B,1,2,3"
  expect read_rows(text, unit) fails :strange_unit(1, _, :length)
}

test "a heading's unit counts further down, and in a line that's incomplete or out of order" {
  above = each("", "from,to,length,bearing,slope\n", "A,B,1,2,3\n")
  expect read_rows("{above}from,to,length (ft),bearing,\nB,C,1,2,3", :meters) fails :other_unit(
    _, _, :feet,
  )
  headings = each("from,to,length (ft),bearing,slope", "to,from,compass,tape [ft],clino")
  expect read_rows("A,B,1,2,3\n{headings}\nB,C,1,2,3", :meters) fails :other_unit(2, _, :feet)
}

test "headings that are separated by spaces can have units too" {
  text = "from to tape(ft) compass[deg] clino\nA B 1 2 3"
  expect read_rows(text, :feet).size == 1
  expect read_rows(text, :meters) fails :other_unit(1, "tape(ft)", :feet)
  expect read_rows(text.replace("(", " ("), :meters) fails :not_five_columns(1)
}

test "brackets in a leg aren't a unit, and nor is a word that's outside them" (unit: Unit) {
  expect read_rows("from,to,length ft,bearing,slope %\nA (old),B [ft],tape (lost),2,3", unit)
    == [Row("A (old)", "B [ft]", "tape (lost)", "2", "3")]
}
