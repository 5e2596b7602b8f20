import random
import ./helpers { PlainOffset, honest_survey, plain_offset, plain_sum, triangle, usual_errors }
import ./mistakes { Mistake }
import ./reading { Field }
import ./row { Cell, Correction, accept }
import ./slips { Slip, Written, slips_of }

// A change to one reading, told by its new value and not by how that's spelled.
data Cure { index: Int, field: Field, slip: Slip }

fn cure_of(suspect: Suspect) -> Cure {
  (index, field) = (suspect.correction.index, suspect.correction.field)
  value = Written(field, suspect.correction.text).value
  Cure { index, field, slip: Slip { mistake: suspect.mistake, value } }
}

fn reading_at(rows: [Row], index: Int, field: Field) -> Written {
  Written(field, rows[index].cell(field).text)
}

// Makes the slip in one reading, and gives back what undoes it.
fn plant(edit rows: List<Row>, index: Int, field: Field, slip: Slip) -> Cure {
  right = reading_at(rows, index, field)
  rows[index] = rows[index].with_cell(field, Cell { text: right.spell(slip.value) })

  // Turning 180 round gives north as 000, and not as 360.
  value = if slip.mistake == :reversed_bearing { right.value % 360_000 } else { right.value }
  Cure { index, field, slip: Slip { ..slip, value } }
}

// Makes one of the mistakes in one of the readings.
fn miscopy(edit rows: List<Row>, seed: Int) -> Cure {
  var rng = random.stream(seed, 1)
  loop {
    (index, field) = (rng.below(rows.size), Field.all[rng.below(3)])
    slip = rng.choice(slips_of(reading_at(rows, index, field))) else continue
    return plant(edit rows, index, field, slip)
  }
}

test "a reversed bearing is found, with the gap that would remain" {
  var rows = triangle()
  rows[1].bearing.text = "270"
  diagnosis = diagnose(rows, usual_errors)

  // The last leg goes 50 × sin 233° = -39.932 east, and 50 × cos 233° = -30.091 north.
  expect diagnosis.closure()?.distance == 7993
  best = diagnosis.suspects()[0]
  expect best.correction == Correction { index: 1, field: :bearing, was: "270", text: "090" }
  expect best.mistake == :reversed_bearing and best.remaining.distance == 11
}

test "an unfinished loop is never judged" {
  expect diagnose(triangle()[..2], usual_errors).verdict == :unfinished(:still_open)
}

test "a gap that no copying mistake explains has no suspect that closes it" {
  var rows = triangle()
  rows[0].length.text = "33.3"
  diagnosis = diagnose(rows, usual_errors)
  expect diagnosis.verdict is :blunder(_)
  expect not diagnosis.suspects().any(suspect => suspect.closes_the_loop())
}

test "accepting any suspect leaves just the gap that it promised" (seed: Int) {
  var rows = honest_survey(seed)
  _ = miscopy(edit rows, seed)
  diagnosis = diagnose(rows, usual_errors)
  for suspect in diagnosis.suspects()[..min(4, diagnosis.suspects().size)] {
    var corrected = copy rows
    expect accept(edit corrected, suspect.correction)
    expect diagnose(corrected, usual_errors).closure() == suspect.remaining
  }
}

test "honest surveys seldom stray beyond the expected error" {
  // Three standard deviations let through all but about three in a thousand.
  surveys = List.filled_by(1000, seed => honest_survey(seed))
  strays = surveys.count(rows => diagnose(rows, usual_errors).verdict is not :ordinary(_))
  expect strays <= 6
}

test "a planted mistake that shows is always a suspect, and usually the first" {
  var noticed = List<Mistake>(), ranked_first = 0
  for seed in 0..400 {
    var rows = honest_survey(seed)
    if diagnose(rows, usual_errors).verdict is not :ordinary(_) { continue }
    cure = miscopy(edit rows, seed)
    :blunder(inquiry) = diagnose(rows, usual_errors).verdict else continue
    place = inquiry.suspects.find_where(suspect => cure_of(suspect) == cure)
    expect place is some(at) and inquiry.suspects[at].closes_the_loop()
    noticed.push(cure.slip.mistake)
    if place == 0 { ranked_first += 1 }
  }

  expect noticed.size >= 200 and ranked_first * 100 >= noticed.size * 85
  expect Mistake.all.all(mistake => noticed.count(it => it == mistake) >= 25)
}

// The row's length has two decimals.
fn without_last_zeros(row: Row) -> Row {
  length = row.length.text
  text = length.strip_suffix(".00") else (length.strip_suffix("0") else length)
  row.with_cell(:length, Cell { text })
}

test "dropped last zeros hide no suspect, while one length has all its decimals" (seed: Int) {
  var rows = honest_survey(seed)
  _ = miscopy(edit rows, seed)
  rows[seed.floor_mod(rows.size)].length.text = "12.34"
  in_full = diagnose(rows, usual_errors)
  shortened = diagnose(rows.map(row => without_last_zeros(row)), usual_errors)
  expect shortened.suspects().map(it => (cure_of(it), it.remaining))
    == in_full.suspects().map(it => (cure_of(it), it.remaining))
}

test "each kind of mistake is found in each reading, far along the longest loop" {
  set_time_limit(120s)
  honest = honest_survey(1, legs: 500)
  expect diagnose(honest, usual_errors).verdict is :ordinary(_)

  var noticed = Set<(Field, Mistake)>()
  for index in 19..500 by 10 {
    for field in Field.all {
      for slip in slips_of(reading_at(honest, index, field)) {
        var rows = copy honest
        cure = plant(edit rows, index, field, slip)
        :blunder(inquiry) = diagnose(rows, usual_errors).verdict else continue
        expect inquiry.suspects.any(it => cure_of(it) == cure and it.closes_the_loop())
        noticed.add((field, slip.mistake))
      }
    }
  }

  // These are swaps in all three readings, a reversal and a wrong sign.
  expect noticed.size == 5
}

// Where a leg of `honest_survey` leads, with any cure made.
fn offset_of_row(rows: [Row], index: Int, cure: Cure?) -> PlainOffset {
  readings = Field.all.map(field => {
    if cure is some(it) and it.field == field {
      it.slip.value
    } else {
      reading_at(rows, index, field).value
    }
  })

  plain_offset(readings, rows[index].from != "S{index}")
}

// In hundredths, as the page shows it.
fn plain_gap(offsets: [PlainOffset]) -> F64 { plain_sum(offsets).length() / 10.0 }

test "the suspects are those that a plain search finds, on loops of any size" {
  set_time_limit(120s)
  var rows = honest_survey(each(2, 3), legs: each(3, 12, 21, 130, 500))

  // No slip explains this, so the gap is wide and many corrections narrow it.
  rows[0].length.text = "99.99"
  :blunder(inquiry) = diagnose(rows, usual_errors).verdict else panic("the gap is wide")
  listed = Map.of(inquiry.suspects, suspect => (cure_of(suspect), suspect.remaining.distance))
  offsets = List.filled_by(rows.size, index => offset_of_row(rows, index, none))
  gap = plain_gap(offsets)

  // The page rounds each leg to a millionth, and then the gap to a hundredth.
  rounding = 0.55
  expect F64(inquiry.closure.distance).is_near(gap, rounding)

  var tried = 0, found = 0
  for index in 0..rows.size {
    for field in Field.all {
      for slip in slips_of(reading_at(rows, index, field)) {
        cure = Cure { index, field, slip }
        var cured = copy offsets
        cured[index] = offset_of_row(rows, index, cure)
        tried += 1
        if listed.get(cure) is some(shown) {
          found += 1
          expect F64(shown).is_near(plain_gap(cured), rounding)
        } else {
          // A gap that's narrowed by less than a hundredth may be shown as the same.
          expect plain_gap(cured) > gap - 1.5
        }
      }
    }
  }

  expect inquiry.tried == tried and inquiry.suspects.size == found and found > 0
}

test "a loop that closes exactly isn't accused, however many of its legs are alike" {
  // These go 200 along one straight line, and one leg comes back.
  rows = List.filled_by(40, i => Row("S{i}", "S{i + 1}", "5.00", "045", "0"))
    + [Row("S40", "S0", "200.00", "225", "0")]
  diagnosis = diagnose(rows, Errors { tape: 0, compass: 0, clino: 0, station: 0 })
  expect diagnosis.verdict is :ordinary(_) and diagnosis.closure()?.distance == 0
}

test "marks take away their own readings' suspects and guesses, and change nothing else" (
  seed: Int,
) {
  var rows = honest_survey(seed), rng = random.stream(seed, 2)
  _ = miscopy(edit rows, seed)
  :blunder(before) = diagnose(rows, usual_errors).verdict else return

  guessed = try_everything(rows, follow(rows).legs, usual_errors).map(it => it.correction)
  var marked = Set<(Int, Field)>()
  for index in 0..rows.size {
    for field in Field.all {
      if rng.below(3) > 0 { continue }
      rows[index] =
        rows[index].with_cell(field, Cell { ..rows[index].cell(field), is_marked: true })
      marked.add((index, field))
    }
  }

  suspects =
    before.suspects.filter(it => not marked.has((it.correction.index, it.correction.field)))
  tried = guessed.count(it => not marked.has((it.index, it.field)))
  expect diagnose(rows, usual_errors).verdict == :blunder(Inquiry { ..before, suspects, tried })
}

test "a marked length still counts toward the loop's decimals" {
  var rows = [
    Row("A", "B", "14", "000", "0"), Row("B", "C", "8.25", "090", "0"),
    Row("C", "A", "13.3", "218", "0"),
  ]
  rows[1].length.is_marked = true
  expect diagnose(rows, usual_errors).suspects()[0].correction.text == "10.40"
}
