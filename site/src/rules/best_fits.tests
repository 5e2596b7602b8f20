import random
import ../importing/leg_text { read_rows }
import ./closure { closure_of }
import ./diagnosis { Diagnosis, diagnose }
import ./helpers {
  PlainOffset, honest_survey, plain_end, plain_offset, plain_sum, readings_of, usual_errors,
}
import ./instruments { Kit }
import ./notebook { Notebook }
import ./slips { Written }

// A slash separates the legs. The gaps that are left are in hundredths.
fn listed(legs: Str) -> Text {
  rows = read_rows(legs.replace("/", "\n"), :meters) catch e { panic("{legs} aren't legs") }
  diagnose(rows, Kit.careful.metric_errors)
    .best_fits()
    .map(fit => "{fit.index + 1} {fit.field.name} {fit.text} {fit.remaining.distance}")
    .join(", ")
}

test "the smallest gap is first, and ties go by leg" {
  expect listed("A B 2.9 072 2 / B C 7.67 082 -10 / C D 4.71 172 4 / D A 10.51 286 5")
    == "1 length 2.06 9, 3 bearing 182.0 14, 2 length 6.84 17, 4 length 11.25 41"
  expect listed("A B 13 000 0 / B C 10 090 0 / C D 10 180 0 / D A 10 270 0")
    == "1 length 10.00 0, 3 length 13.00 0, 2 bearing 106.7 44, 4 bearing 253.3 44"
}

test "a backward leg's best fit is as it was shot" {
  expect listed("A B 10 000 0 / C B 10 310 0 / C D 10 180 0 / D A 10 270 0")
    == "2 bearing 270.0 0, 4 bearing 310.0 0"
}

test "a best fit stops at its reading's limits" {
  expect listed("A B 8 090 -70 / B C 6.1 090 0 / C A 10 270 +53") == "1 slope -90.0 8"
  expect listed("A B 5 000 0 / B C 10 088.9 0 / C A 10 270 0") == "1 length 0.01 20"
  expect listed("A B 1500 000 0 / B C 1000.2 180 0 / C A 1000 180 0")
    .starts_with("2 length 500.00 0, 3 length 499.80 0, 1 length 2000.00 20")
}

test "a best fit that's just short of north, or of level, is written as 0.0" {
  expect listed("A B 10 040 0 / B C 9.999 090 0 / C A 14.142 225.003 0")
    .starts_with("1 bearing 0.0 0")
  expect listed("A B 10 000 40 / B C 10 090 0.01 / C A 14.142 225 0").starts_with("1 slope 0.0 0")
}

test "a loop that closes, is unfinished or has two wrong readings has none to resurvey" {
  expect listed("A B 10.3 000 0 / B C 10 090 0 / C D 10 180 0 / D A 10 270 0") == ""
  expect listed("A B 13 000 0 / B C 10 090 0 / C D 10 180 0") == ""
  expect listed("A B 13 000 0 / B C 10 090 20 / C D 10 180 0 / D A 10 270 0") == ""
}

// The model below does its own geometry, and searches where the page calculates. `rest` is where
// all the other legs lead.
fn plain_gap(rest: PlainOffset, leg: Leg, field: Field, value: Int) -> F64 {
  var readings = readings_of(leg)
  readings[Int(field)] = value
  plain_sum([rest, plain_offset(readings, leg.is_backward)]).length()
}

// Tries every angle. It tries every whole length, and then every hundredth on each side of the
// best.
fn searched_value(rest: PlainOffset, leg: Leg, field: Field) -> Int {
  match field {
    :length => {
      rough = best_of(rest, leg, field, 0, 2_000_000, 1000)
      best_of(rest, leg, field, max(10, rough - 1000), min(rough + 1000, 2_000_000), 10)
    }
    :bearing => best_of(rest, leg, field, 0, 359_900, 100)
    :slope => best_of(rest, leg, field, -90_000, 90_000, 100)
  }
}

fn best_of(rest: PlainOffset, leg: Leg, field: Field, low: Int, high: Int, step: Int) -> Int {
  var best = (plain_gap(rest, leg, field, low), low)
  for i in 1..=(high - low) / step {
    gap = plain_gap(rest, leg, field, low + i * step)
    if gap < best.0 { best = (gap, low + i * step) }
  }

  best.1
}

test "no value leaves less than a best fit, for any leg and gap" (leg: Leg, others: [Leg; 2]) {
  rest = plain_end(others)
  gap = totals_of([leg, others[0], others[1]], usual_errors).gap
  for field in Field.all {
    fit = Written(field, best_value(leg, field, gap))
    expect field.allows(fit.value) and fit.decimals == if field == :length { 2 } else { 1 }

    // The page works each of the three legs to a millionth.
    least = plain_gap(rest, leg, field, searched_value(rest, leg, field))
    expect plain_gap(rest, leg, field, fit.value).is_near(least, 0.005)
  }
}

// Makes one reading wrong by more than any instrument's error, and says which.
fn misread(edit rows: List<Row>, seed: Int) -> (Size, Field) {
  var rng = random.stream(seed, 1)
  (index, field) = (Size(rng.below(rows.size)), Field.all[rng.below(3)])
  right = Written(field, rows[index].cell(field).text)
  value = match field {
    :length => right.value + 1000 * rng.between(3, 30)
    :bearing => (right.value + 1000 * rng.between(20, 100)) % 360_000
    :slope => right.value + 1000 * rng.between(20, 60) * if right.value > 0 { -1 } else { 1 }
  }

  rows[index] = rows[index].with_cell(field, Cell { text: right.spell(value) })
  (index, field)
}

// A long loop can hide a misreading, so this goes on until one shows.
fn accused_loop(first_seed: Int, legs: Int) -> Diagnosis {
  for seed in first_seed..first_seed + 100 {
    var rows = honest_survey(seed, legs: legs)
    _ = misread(edit rows, seed)
    diagnosis = diagnose(rows, usual_errors)
    if diagnosis.verdict is :blunder(_) { return diagnosis }
  }

  panic("no misreading showed")
}

test "the readings to resurvey are those that a plain search finds, on loops of any size" {
  set_time_limit(120s)
  diagnosis = accused_loop(each(100, 200, 300), each(3, 15, 130, 500))
  legs = diagnosis.traverse.legs

  var found = List<(Int, Int, Int, Int)>()
  for index, leg in legs {
    rest = plain_end(legs[..index] + legs[index + 1..])
    for field in Field.all {
      value = searched_value(rest, leg, field)
      var fitted = copy legs
      match field {
        :length => fitted[index].length = value
        :bearing => fitted[index].bearing = value
        :slope => fitted[index].slope = value
      }

      closure = closure_of(fitted, usual_errors)
      if closure.is_ordinary() { found.push((closure.distance, index, Int(field), value)) }
    }
  }

  expect not found.is_empty()
  expect found.sorted() == diagnosis.best_fits().map(
    fit => (
      fit.remaining.distance,
      Int(fit.index),
      Int(fit.field),
      Written(fit.field, fit.text).value,
    )
  )
}

test "any best fit that's typed in closes the loop, with just the gap that was shown" (seed: Int) {
  var rows = honest_survey(seed)
  _ = misread(edit rows, seed)
  for fit in diagnose(rows, usual_errors).best_fits() {
    var notebook = Notebook { rows }
    notebook.apply(:write(fit.index, :reading(fit.field), fit.text))
    expect diagnose(notebook.rows, usual_errors).verdict == :ordinary(fit.remaining)
  }
}

test "a misread instrument that shows is nearly always among the readings to resurvey" {
  var noticed = 0, found = 0
  for seed in 0..400 {
    var rows = honest_survey(seed, legs: 15)
    culprit = misread(edit rows, seed)
    :blunder(inquiry) = diagnose(rows, usual_errors).verdict else continue
    noticed += 1
    if inquiry.best_fits.any(fit => (fit.index, fit.field) == culprit) { found += 1 }
  }

  expect noticed >= 350 and found * 100 >= noticed * 99
}
