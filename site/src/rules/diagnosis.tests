import random
import ./helpers { honest_survey, triangle, usual_errors }
import ./mistakes { guesses }
import ./reading { Field, parse_thousandths }
import ./row { Correction, accept }

// Makes one of the mistakes in one of the readings, and gives back the correction that undoes it.
fn miscopy(edit rows: List<Row>, seed: Int) -> Correction {
  var rng = random.stream(seed, 1)
  loop {
    (index, field) = (rng.below(rows.size), Field.all[rng.below(3)])
    right = copy rows[index].cell(field).text
    wrong = rng.choice(guesses(field, right)) else continue
    expect accept(edit rows, Correction { index, field, was: right, text: wrong.text })
    return Correction { index, field, was: wrong.text, text: right }
  }
}

fn is_same_change(a: Correction, b: Correction) -> Bool {
  a.index == b.index
    and a.field == b.field
    and parse_thousandths(a.text) == parse_thousandths(b.text)
}

test "a reversed bearing is found, with the gap that would remain" {
  var rows = triangle()
  rows[1].bearing.text = "270"
  diagnosis = diagnose(rows, usual_errors)

  // The last leg goes 50 × sin 233° = -39.932 east, and 50 × cos 233° = -30.091 north.
  expect diagnosis.closure()?.distance == 7993
  best = diagnosis.suspects()[0]
  expect best.correction == Correction { index: 1, field: :bearing, was: "270", text: "090" }
  expect best.mistake == :reversed_bearing and best.remaining.distance == 11
}

test "an unfinished loop is never judged" {
  expect diagnose(triangle()[..2], usual_errors).verdict == :unfinished(:still_open)
}

test "a gap that no copying mistake explains has no suspect that closes it" {
  var rows = triangle()
  rows[0].length.text = "33.3"
  diagnosis = diagnose(rows, usual_errors)
  expect diagnosis.verdict is :blunder(_)
  expect not diagnosis.suspects().any(suspect => suspect.closes_the_loop())
}

test "accepting any suspect leaves just the gap that it promised" (seed: Int) {
  var rows = honest_survey(seed)
  _ = miscopy(edit rows, seed)
  diagnosis = diagnose(rows, usual_errors)
  for suspect in diagnosis.suspects()[..min(4, diagnosis.suspects().size)] {
    var corrected = copy rows
    expect accept(edit corrected, suspect.correction)
    expect diagnose(corrected, usual_errors).closure() == suspect.remaining
  }
}

test "honest surveys seldom stray beyond the expected error" {
  // Three standard deviations let through all but about three in a thousand.
  surveys = List.filled_by(1000, seed => honest_survey(seed))
  strays = surveys.count(rows => diagnose(rows, usual_errors).verdict is not :ordinary(_))
  expect strays <= 6
}

test "a planted mistake that shows is always a suspect, and usually the first" {
  var noticed = 0, ranked_first = 0
  for seed in 0..400 {
    var rows = honest_survey(seed)
    if diagnose(rows, usual_errors).verdict is not :ordinary(_) { continue }
    cure = miscopy(edit rows, seed)
    :blunder(inquiry) = diagnose(rows, usual_errors).verdict else continue
    place = inquiry.suspects.find_where(suspect => is_same_change(suspect.correction, cure))
    expect place is some(at) and inquiry.suspects[at].closes_the_loop()
    noticed += 1
    if place == 0 { ranked_first += 1 }
  }

  expect noticed >= 200 and ranked_first * 100 >= noticed * 85
}
