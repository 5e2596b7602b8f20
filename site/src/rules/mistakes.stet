// The copying mistakes that are tried. These work on a reading as it's written, since that's what
// gets miscopied.
import ./reading { Field, full_turn, parse_thousandths, plain_spelling }
import ./row { Row }

pub table Mistake  | label: Str {
  reversed_bearing | "Reversed bearing"
  wrong_sign       | "Wrong sign"
  swapped_digits   | "Swapped digits"
}

// What a reading would really have been, if this mistake was made in copying it.
pub data Guess { mistake: Mistake, text: Text }

// A spreadsheet drops a number's last zeros, so each length counts as having this many decimals.
pub fn most_decimals(rows: [Row]) -> Size {
  claim every row in rows { decimals_in(row.length.text) <= result }
  claim result == 0 or any row in rows { decimals_in(row.length.text) == result }

  rows.map(row => decimals_in(row.length.text)).max() else 0
}

fn decimals_in(typed: Str) -> Size { plain_spelling(typed).cut('.').1?.size else 0 }

// Every guess is a valid reading, and has a value unlike the typed one and unlike each other's. For
// instance, 020 is 200 whether it was reversed or swapped, and that's only offered once.
pub fn guesses(field: Field, typed: Str, length_decimals: Size) -> List<Guess> {
  claim every guess in result {
    parse_thousandths(guess.text) is some(guessed)
      and field.allows(guessed)
      and parse_thousandths(typed) != guessed
  }

  claim every later in 0..result.size {
    every earlier in 0..later {
      parse_thousandths(result[earlier].text) != parse_thousandths(result[later].text)
    }
  }

  value = parse_thousandths(typed) else return []

  var found = List<Guess>(), values_seen: List<Int> = [value]
  for guess in unchecked_guesses(field, as_in_a_notebook(field, typed, length_decimals), value) {
    invariant every kept in found {
      parse_thousandths(kept.text) is some(seen) and values_seen.has(seen)
    }

    text = if typed.has(',') { guess.text.replace(".", ",") } else { guess.text }
    guessed = parse_thousandths(text) else continue
    if not field.allows(guessed) or values_seen.has(guessed) { continue }
    values_seen.push(guessed)
    found.push(Guess { ..guess, text })
  }

  found
}

fn unchecked_guesses(field: Field, written: Str, value: Int) -> List<Guess> {
  swaps = swaps_of(written).map(text => Guess { mistake: :swapped_digits, text })
  match field {
    :length => swaps
    :bearing => [Guess { mistake: :reversed_bearing, text: reversed(written, value) }] + swaps
    :slope => [Guess { mistake: :wrong_sign, text: with_other_sign(written) }] + swaps
  }
}

// Puts back the zeros that get left out, so that 47 can be a slip for 074, and 2.9 for 2.09.
fn as_in_a_notebook(field: Field, typed: Str, length_decimals: Size) -> Text {
  spelled = plain_spelling(typed)
  sign = if spelled.starts_with("-") { "-" } else if spelled.starts_with("+") { "+" } else { "" }
  (whole, decimals) = spelled[sign.size..].cut('.')
  front = sign + whole.pad_start(field.whole_digits, '0')
  if field == :length and length_decimals > 0 {
    return "{front}.{(decimals else "").pad_end(length_decimals, '0')}"
  }

  if decimals is some(digits) { "{front}.{digits}" } else { front }
}

fn reversed(written: Str, bearing: Int) -> Text {
  degrees = ((bearing + full_turn / 2) % full_turn / 1000).zero_pad(3)
  if written.cut('.') is (_, some(decimals)) { "{degrees}.{decimals}" } else { degrees }
}

fn with_other_sign(written: Str) -> Text {
  if written.strip_prefix("-") is some(size) { return "+{size}" }
  "-{written.strip_prefix("+") else written}"
}

// Swaps each digit with the next one if they differ, even if the decimal point is between them.
fn swaps_of(written: Str) -> List<Text> {
  var swaps = List<Text>(), previous: Size? = none
  for at, byte in written.bytes {
    if not byte.is_digit() { continue }
    if previous is some(before) and written[before] != byte {
      between = written[before + 1..at]
      swaps.push(
        "{written[..before]}{Char(byte)}{between}{Char(written[before])}{written[at + 1..]}"
      )
    }

    previous = at
  }

  swaps
}
