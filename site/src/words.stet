// The page's figures, its names for legs and its longer sentences.
import unicode
import ./rules/closure { most_legs }
import ./rules/declination { Declination }
import ./rules/diagnosis { Diagnosis, Inquiry }
import ./rules/reading { Hundredths, Unit }
import ./rules/row { Row }
import ./rules/traverse { Hitch, fewest_legs }

pub fn distance(hundredths: Int, unit: Unit) -> Text {
  "{Hundredths.units(hundredths).text()} {unit.symbol}"
}

// Leaves off any trailing zeros, as in 0.05 and 2.
pub fn plain_number(thousandths: Int) -> Text { "{F64(thousandths) / 1000.0}" }

// Rounds a half away from zero, as the gap's own figures do.
pub fn to_hundredths(thousandths: Int) -> Int { (thousandths + 5 * thousandths.sign()) / 10 }

// With a declination of 0 there's nothing to say, since it may just not have been entered.
pub fn true_north(declination: Declination) -> Text? {
  if declination == 0 { return none }
  side = if declination > 0 { "east" } else { "west" }
  "True north, declination {plain_number(declination.abs())}° {side}"
}

// This is for the screen only, since it may have characters that weren't typed.
pub fn leg_name(row: Row) -> Text { "{isolated(row.from.trim())} → {isolated(row.to.trim())}" }

// A browser would swap two names that run right to left, but not turn the arrow between them. So
// such a name goes inside a pair of Unicode's invisible isolates, which any of its own would
// unpair.
fn isolated(name: Str) -> Text {
  if unicode.split_prefix_where(name, c => not can_reorder(c)).1.is_empty() { return name }
  plain = unicode.split_where(name, c => c is '\u{2066}'..='\u{2069}').join("")
  "\u{2066}{plain}\u{2069}"
}

// The blocks that Unicode keeps for right-to-left scripts, and its characters that set a direction.
fn can_reorder(c: Char) -> Bool {
  c is '\u{590}'..='\u{8ff}' | '\u{fb1d}'..='\u{fdff}' | '\u{fe70}'..='\u{fefe}'
    or c is '\u{10800}'..='\u{10fff}' | '\u{1e800}'..='\u{1efff}'
    or c is '\u{200f}' | '\u{202a}'..='\u{202e}' | '\u{2066}'..='\u{2069}'
}

pub data Summary { headline: Text, detail: Text }

pub fn summary(diagnosis: Diagnosis, rows: [Row]) -> Summary {
  match diagnosis.verdict {
    :unfinished(hitch) => Summary {
      headline: "Not a loop yet",
      detail: explain(hitch, rows, diagnosis.traverse.stations),
    }
    :ordinary(_) => Summary {
      headline: "The loop closes",
      detail: "These instruments could leave this gap, so no reading is suspected. It's spread round the loop.",
    }
    :blunder(inquiry) => accusation(inquiry, rows)
  }
}

fn accusation(inquiry: Inquiry, rows: [Row]) -> Summary {
  closing = inquiry.suspects.filter(suspect => suspect.closes_the_loop())
  opening =
    "The gap is too wide for these instruments. Of {inquiry.tried.with_noun("correction")} tried,"
  to_resurvey = worth_resurveying(inquiry.best_fits.size)
  match closing {
    [] => match inquiry.best_fits {
      [] => Summary {
        headline: "No single slip explains it",
        detail: "{opening} none closes the loop. There may be two slips, a missing leg or a misread instrument.",
      }
      [only] => Summary {
        headline: "Resurvey the {only.field.name} of {leg_name(rows[only.index])}",
        detail: "{opening} none closes the loop. This reading may have been misread, so measure it again.",
      }
      else => Summary {
        headline: to_resurvey,
        detail: "{opening} none closes the loop. One of these readings may have been misread, so measure them again.",
      }
    }
    [only] => Summary {
      headline: "Suspect the {only.correction.field.name} of {leg_name(rows[only.correction.index])}",
      detail: "{opening} just one closes the loop: {only.correction.text} in place of {only.correction.was.trim()}. {to_resurvey}.",
    }
    else => Summary {
      headline: "{closing.size} slips could each explain it",
      detail: "{opening} {closing.size} close the loop, so check them against the original notes. {to_resurvey}.",
    }
  }
}

table worth_resurveying(count: Size) -> Text {
  0    => "No reading is worth resurveying"
  1    => "1 reading is worth resurveying"
  else => "{count.with_commas()} readings are worth resurveying"
}

// `stations` are those that were reached before the hitch.
fn explain(hitch: Hitch, rows: [Row], stations: [Text]) -> Text {
  (first, reached) = (stations.first() else "", stations.last() else "")
  match hitch {
    :no_legs => "Add the first leg, or try an example."
    :unnamed(index) => "Leg {index + 1} needs a station at each end."
    :going_nowhere(index) => "Leg {index + 1} has the same station at both ends."
    :detached(index) =>
      "Leg {index + 1} has to lead on from {reached} to a new station, or back to {first}."
    :unreadable(index, field) =>
      "Leg {index + 1}: {field.complaint(rows[index].cell(field).text) else ""}"
    :revisiting(index) =>
      "Leg {index + 1} returns to a station other than {first}. Enter one loop at a time."
    :past_the_end(index) =>
      "The loop is back at {first} before leg {index + 1}. Enter one loop at a time."
    :still_open =>
      "The survey has reached {reached}. It will be judged once a leg comes back to {first}."
    :too_few_legs => "A loop needs at least {fewest_legs} legs."
    :too_many_legs => "A loop can have at most {most_legs} legs."
  }
}

expect distance(5, :meters) == "0.05 m" and distance(1230, :feet) == "12.30 ft"
expect [14, 15, -15, -4].map(n => to_hundredths(n)) == [1, 2, -2, 0]
