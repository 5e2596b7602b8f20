// The copying mistakes as README.md gives them, worked out by arithmetic. Tests plant these, and
// compare `guesses` with them, so nothing here may use that or the page's way of reading a number.
import ./mistakes { Mistake }
import ./reading { Field }

// A reading in thousandths, and how many decimals it's written with.
pub data Written { field: Field, value: Int, decimals: Int }

pub data Slip { mistake: Mistake, value: Int }

pub fn Written.new(field: Field, text: Str) -> Written {
  number = text.to_float() else panic("{text} isn't a number")
  decimals = text.cut('.').1?.size else 0
  Written { field, value: (number * 1000.0).round().to_int_clamped(), decimals }
}

// Writes another value in this reading's style. A length keeps a zero that's swapped to its front.
pub fn Written.spell(self, value: Int) -> Text {
  width = if @field == :length { whole_digits(self) } else { 1 }
  whole = "{if value < 0 { "-" } else { "" }}{(value.abs() / 1000).zero_pad(width)}"
  if @decimals == 0 { whole } else { "{whole}.{(value.abs() % 1000).zero_pad(3)[..@decimals]}" }
}

fn whole_digits(reading: Written) -> Int {
  match reading.field {
    :length => "{reading.value / 1000}".size
    :bearing => 3
    :slope => 2
  }
}

fn is_in_range(field: Field, value: Int) -> Bool {
  match field {
    :length => 0 < value <= 2_000_000
    :bearing => 0 <= value <= 360_000
    :slope => value.abs() <= 90_000
  }
}

// Each other valid reading that one mistake turns this one into. A mistake is its own cure.
pub fn slips_of(reading: Written) -> List<Slip> {
  (value, size) = (reading.value, reading.value.abs())
  var slips = List<Slip>()
  if reading.field == :bearing {
    opposite = if value < 180_000 { value + 180_000 } else { value - 180_000 }
    slips.push(Slip { mistake: :reversed_bearing, value: opposite % 360_000 })
  }

  if reading.field == :slope and value != 0 {
    slips.push(Slip { mistake: :wrong_sign, value: -value })
  }

  for power in reverse 3 - reading.decimals..2 + whole_digits(reading) {
    place = Int(10).pow(power)
    (left, right) = (size / (10 * place) % 10, size / place % 10)
    swapped = value.sign() * (size + 9 * place * (right - left))
    is_new = swapped != value and not slips.any(slip => slip.value == swapped)
    if is_new and is_in_range(reading.field, swapped) {
      slips.push(Slip { mistake: :swapped_digits, value: swapped })
    }
  }

  slips
}

test "the model's own slips are the ones that a person would list" {
  expect slips_of(Written(:length, "12.35")).map(slip => slip.value) == [21_350, 13_250, 12_530]
  expect slips_of(Written(:bearing, "47")).map(slip => slip.value) == [227_000, 74_000]
  expect slips_of(Written(:slope, "-1.5")).map(slip => slip.value) == [1500, -10_500, -5100]
  expect Written(:length, "10.5").spell(1500) == "01.5"
}
