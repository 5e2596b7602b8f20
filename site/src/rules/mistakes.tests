import ./reading { Bearing, Length, Slope }

fn texts(field: Field, typed: Str) -> List<Text> { guesses(field, typed).map(guess => guess.text) }

fn written(thousandths: Int) -> Text { (F64(thousandths) / 1000.0).to_fixed(3) }

test "a length may have had any two neighboring digits swapped" {
  expect texts(:length, "12.35") == ["21.35", "13.25", "12.53"]
  expect texts(:length, "5,3") == ["3,5"]
  expect texts(:length, ".85") == ["8.05", "0.58"]
  expect texts(:length, "11.1") == []
}

test "a bearing may have been reversed or swapped, but never to more than 360" {
  expect guesses(:bearing, "47") == [
    Guess { mistake: :reversed_bearing, text: "227" },
    Guess { mistake: :swapped_digits, text: "074" },
  ]
  expect texts(:bearing, "213.5°") == ["033.5", "123.5", "231.5", "215.3"]
  expect texts(:bearing, "180") == ["000", "108"]
  expect texts(:bearing, "360") == ["180", "306"]
}

test "a slope may have had the wrong sign or been swapped, but never past the vertical" {
  expect texts(:slope, "-12") == ["+12", "-21"]
  expect texts(:slope, "5") == ["-05", "50"]
  expect texts(:slope, "+19") == ["-19"]
  expect texts(:slope, "0") == []
}

test "two mistakes that come to the same reading are one guess" {
  expect guesses(:bearing, "020") == [
    Guess { mistake: :reversed_bearing, text: "200" },
    Guess { mistake: :swapped_digits, text: "002" },
  ]
}

test "every bearing is tried half a turn away" (bearing: Bearing) {
  guess = guesses(:bearing, written(bearing))[0]
  turned = parse_thousandths(guess.text) else panic("a guess is a number")
  expect guess.mistake == :reversed_bearing and (turned - bearing).abs() == 180_000
}

test "every slope but a level one is tried with the other sign" (slope: Slope) {
  signs = guesses(:slope, written(slope)).filter(guess => guess.mistake == :wrong_sign)
  expect signs.map(guess => parse_thousandths(guess.text))
    == if slope == 0 { [] } else { [some(-slope)] }
}

test "a swap can be swapped back" (length: Length) {
  for text in texts(:length, written(length)) { expect texts(:length, text).has(written(length)) }
}

test "whatever is typed, each guess is a valid reading" (field: Field, typed: Text) {
  for text in texts(field, typed) { expect field.complaint(text) is none }
}
