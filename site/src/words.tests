import ./rules/diagnosis { diagnose }
import ./rules/helpers { rows_named, usual_errors }

fn why_not(pairs: Str) -> Text {
  rows = rows_named(pairs)
  summary(diagnose(rows, usual_errors), rows).detail
}

test why_not {
  "A-B B-"           => "Leg 2 needs a station at each end."
  "A-B B-b"          => "Leg 2 has the same station at both ends."
  "A-B B-C D-A"      => "Leg 3 has to lead on from C to a new station, or back to A."
  "A-B B-C C-D D-B"  => "Leg 4 returns to a station other than A. Enter one loop at a time."
  "A-B B-C C-A A-D"  => "The loop is back at A before leg 4. Enter one loop at a time."
  "A-B C-B"          => "The survey has reached C. It will be judged once a leg comes back to A."
  "A-B B-A"          => "A loop needs at least 3 legs."
  "A-B ".repeat(501) => "A loop can have at most 500 legs."
}

test worth_resurveying {
  0    => "No reading is worth resurveying"
  1    => "1 reading is worth resurveying"
  1200 => "1,200 readings are worth resurveying"
}
