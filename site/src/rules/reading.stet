// Reads the numbers that a surveyor types. Each is kept as a whole number of thousandths, of a
// degree or of the unit of length, so that sums are exact and claims about them can be proved.

type Thousandths = Decimal(3)

// A distance that the page has worked out is written with two decimals.
pub type Hundredths = Decimal(2)

// The deepest known pitch is a little under 2,000 feet.
pub const longest_leg = 2_000_000
pub const full_turn = 360_000
pub const quarter_turn = 90_000

pub type Length = Int where 1 <= it <= longest_leg
pub type Bearing = Int where 0 <= it <= full_turn
pub type Slope = Int where -quarter_turn <= it <= quarter_turn

// The sums are the same in either unit, so this only says what the lengths mean.
pub table Unit | symbol: Str | per_hundred_meters: Int {
  meters       | "m"         | 100
  feet         | "ft"        | 328
}

// The three readings of a leg. A notebook pads each to `whole_digits`, as in 047 and +05.
pub table Field | label: Str | whole_digits: Int | limits: Str {
  length        | "Length"   | 1                 | "more than 0, and at most 2000"
  bearing       | "Bearing"  | 3                 | "from 0 to 360"
  slope         | "Slope"    | 2                 | "from -90 to +90"
}

pub fn Field.allows(self, value: Int) -> Bool {
  match self {
    :length => Length.of(value) is not none
    :bearing => Bearing.of(value) is not none
    :slope => Slope.of(value) is not none
  }
}

// Respells a number as Stet writes one. People also use a decimal comma and a degree sign, and a
// word processor turns their hyphen into a minus.
pub fn plain_spelling(text: Str) -> Text {
  number = text.trim().strip_suffix("°") else text.trim()
  number.replace(",", ".").replace("−", "-")
}

pub fn parse_thousandths(text: Str) -> Int? {
  spelled = plain_spelling(text)

  // A Decimal could have an exponent, but in a notebook "1e2" is a slip of the finger.
  if spelled.has('e') or spelled.has('E') { return none }
  Thousandths.read(spelled)?.units
}

// Says why `text` isn't a reading of this field, or gives none if it is one.
pub fn Field.complaint(self, text: Str) -> Text? {
  if text.is_blank() { return "The {@name} is missing." }
  value =
    parse_thousandths(text) else return "The {@name} has to be a number, with up to three decimals."
  if not @allows(value) { return "The {@name} has to be {@limits}." }
  none
}
