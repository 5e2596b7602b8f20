import ./reading { Bearing, Length, Slope }
import ./slips { Slip, Written, slips_of }

fn texts(field: Field, typed: Str, length_decimals: Size = 0) -> List<Text> {
  guesses(field, typed, length_decimals).map(guess => guess.text)
}

fn written(thousandths: Int) -> Text { (F64(thousandths) / 1000.0).to_fixed(3) }

test "a length may have had any two neighboring digits swapped" {
  expect texts(:length, "12.35") == ["21.35", "13.25", "12.53"]
  expect texts(:length, "5,3") == ["3,5"]
  expect texts(:length, ".85") == ["8.05", "0.58"]
  expect texts(:length, "11.1") == []
}

test "a length is filled out with zeros, however it's spelled" {
  expect texts(:length, "2.9", 2) == ["9.20", "2.09"]
  expect texts(:length, " 2,9 ", 3) == ["9,200", "2,090"]
  expect texts(:length, each("14", "14."), 2) == ["41.00", "10.40"]
  expect texts(:length, ".5", 2) == ["5.00", "0.05"]
}

test "a length gets no zero in front that it wasn't typed with" {
  expect texts(:length, "01.58", 2) == ["10.58", "05.18", "01.85"]
  expect texts(:length, "1.58", 2) == ["5.18", "1.85"]
}

test "a length's decimals are counted as they're written, zeros and all" {
  (text, decimals) = each(("8", 0), ("8.", 0), (" 8,20 ", 2), ("8.2°", 1), ("8.2500", 4))
  expect most_decimals([Row("A", "B", "14", "047.25", "-5.125"), Row("B", "C", text, "0", "0")])
    == decimals
}

test "a bearing may have been reversed or swapped, but never to more than 360" {
  expect guesses(:bearing, "47", 0) == [
    Guess { mistake: :reversed_bearing, text: "227" },
    Guess { mistake: :swapped_digits, text: "074" },
  ]
  expect texts(:bearing, "213.5°") == ["033.5", "123.5", "231.5", "215.3"]
  expect texts(:bearing, "180") == ["000", "108"]
  expect texts(:bearing, "360") == ["180", "306"]
}

test "a slope may have had the wrong sign or been swapped, but never past the vertical" {
  expect texts(:slope, "-12") == ["+12", "-21"]
  expect texts(:slope, "5") == ["-05", "50"]
  expect texts(:slope, "+19") == ["-19"]
  expect texts(:slope, "0") == []
}

test "two mistakes that come to the same reading are one guess" {
  expect guesses(:bearing, "020", 0) == [
    Guess { mistake: :reversed_bearing, text: "200" },
    Guess { mistake: :swapped_digits, text: "002" },
  ]
}

test "every bearing is tried half a turn away" (bearing: Bearing) {
  guess = guesses(:bearing, written(bearing), 0)[0]
  turned = parse_thousandths(guess.text) else panic("a guess is a number")
  expect guess.mistake == :reversed_bearing and (turned - bearing).abs() == 180_000
}

test "every slope but a level one is tried with the other sign" (slope: Slope) {
  signs = guesses(:slope, written(slope), 0).filter(guess => guess.mistake == :wrong_sign)
  expect signs.map(guess => parse_thousandths(guess.text))
    == if slope == 0 { [] } else { [some(-slope)] }
}

test "a swap can be swapped back" (length: Length) {
  for text in texts(:length, written(length)) { expect texts(:length, text).has(written(length)) }
}

test "whatever is typed, each guess is a valid reading" (field: Field, typed: Text) {
  for text in texts(field, typed, each(0..=4)) { expect field.complaint(text) is none }
}

fn expect_every_slip(reading: Written, typed: Str) {
  found = guesses(reading.field, typed, reading.decimals).map(guess => {
    Slip {
      mistake: guess.mistake,
      value: Written(reading.field, guess.text.replace(",", ".")).value,
    }
  })

  expect (typed, found) == (typed, slips_of(reading))
}

test "the guesses are just the slips that arithmetic gives, for every reading of a usual size" {
  set_time_limit(120s)
  (field, low, high) =
    each((Field.length, 1, 200_000), (Field.bearing, 0, 360_000), (Field.slope, -90_000, 90_000))
  (decimals, step) = each((0, 1000), (1, 100), (2, 10))
  for count in low.ceil_div(step)..=high / step {
    reading = Written { field, value: count * step, decimals }
    expect_every_slip(reading, reading.spell(reading.value))
  }
}

test "they're the same for any reading, however it's spelled" (
  length: Length,
  bearing: Bearing,
  slope: Slope,
) {
  for (field, value, width) in [
    (Field.length, Int(length), 1),
    (Field.bearing, Int(bearing), 3),
    (Field.slope, Int(slope), 2),
  ] {
    reading = Written { field, value, decimals: 3 }
    plain = reading.spell(value)
    padded =
      "{if value < 0 { "−" } else { "+" }}{reading.spell(value.abs()).pad_start(width + 4, '0')}"
    for typed in [plain, padded, " {plain.replace(".", ",")}° "] {
      expect_every_slip(reading, typed)
    }
  }
}
