// Checks that a sheet's headings say what Import takes its columns for, and in what units.
import unicode
import ../rules/reading { Field, Unit }
import ./unreadable { Unreadable }

// Columns in another order would be taken for blunders, so headings have to show that they aren't.
pub fn are_usual_headings(cells: [Text]) -> Bool {
  is_called(cells[0], ["from", "start"])
    and is_called(cells[1], ["to", "end"])
    and field_called(cells[2]) == :length
    and field_called(cells[3]) == :bearing
    and field_called(cells[4]) == :slope
}

fn field_called(heading: Str) -> Field? {
  if is_called(heading, ["len", "tape", "dist"]) { return :length }
  if is_called(heading, ["bear", "comp", "azi"]) { return :bearing }
  if is_called(heading, ["slope", "clino", "inc", "grad"]) { return :slope }
  none
}

fn is_called(heading: Str, beginnings: [Str]) -> Bool {
  beginnings.any(beginning => heading.lower_ascii().starts_with(beginning))
}

// Fails unless all that a reading's heading has in brackets is the unit that it would be read in.
pub fn check_unit(heading: Str, line: Size, unit: Unit) {
  field = field_called(heading) else return
  names = names_in_brackets(heading)
  if field == :length {
    if names.all(name => unit_called(name) == unit) { return }
    if unit_called(names[0]) is some(other) and names.all(name => unit_called(name) == other) {
      fail Unreadable.other_unit(line, heading, other)
    }
  } else if names.all(name => name is "°" | "deg" | "degrees") {
    return
  }

  fail Unreadable.strange_unit(line, heading, field)
}

table unit_called(name: Str) -> Unit? {
  "m" or "meters" or "metres" => :meters
  "ft" or "feet"              => :feet
  else                        => none
}

// Full-width brackets count too. One that's left open gives an empty name, which is no unit's.
fn names_in_brackets(heading: Str) -> List<Text> {
  plain = unicode.nfkc(heading).replace("[", "(").replace("]", ")")
  plain.split('(').list()[1..].map(part => {
    if part.cut(')') is (name, some(_)) { unicode.name_key(name) } else { "" }
  })
}
