// Tries each copying mistake on each leg, and ranks those that would help.
import ./closure { Closure, Totals, totals_of }
import ./instruments { Errors }
import ./leg { Leg }
import ./mistakes { Guess, Mistake, guesses, most_decimals }
import ./reading { Field }
import ./row { Correction, Row }
import ./traverse { read_leg }

// `leg` is the corrected leg, and `remaining` is the closure that the loop would then have.
pub data Suspect { mistake: Mistake, correction: Correction, leg: Leg, remaining: Closure }

// Whether the suspect can be accepted, and tells the truth about what that would do.
pub spec fn Suspect.is_honest(self, rows: [Row], legs: [Leg], errors: Errors) -> Bool {
  index = @correction.index
  @correction.fits(rows)
    and read_leg(rows[index].corrected(@correction), legs[index].is_backward) == @leg
    and any totals: Totals {
      totals.add_up(legs.with_item_at(index, @leg), errors) and @remaining == totals.closure()
    }
}

// Whether the correction undoes that mistake, and isn't just any change to its reading.
pub spec fn undoes(correction: Correction, mistake: Mistake, length_decimals: Size) -> Bool {
  guesses(correction.field, correction.was, length_decimals)
    .has(Guess { mistake, text: correction.text })
}

// Whether this is one of the copying mistakes, in one of the readings, and is worked out truly.
pub spec fn Suspect.is_possible(self, rows: [Row], legs: [Leg], errors: Errors) -> Bool {
  @is_honest(rows, legs, errors) and undoes(@correction, @mistake, most_decimals(rows))
}

// Every guess about every reading that isn't marked, whether or not it helps.
pub fn try_everything(rows: [Row], legs: [Leg], errors: Errors) -> List<Suspect> {
  require rows.size == legs.size
  claim every suspect in result { suspect.is_possible(rows, legs, errors) }
  claim every suspect: Suspect {
    if suspect.is_possible(rows, legs, errors) { result.has(suspect) }
  }

  totals = totals_of(legs, errors)
  length_decimals = most_decimals(rows)
  var tried = List<Suspect>()
  for index, row in rows {
    invariant every suspect in tried { suspect.is_possible(rows, legs, errors) }
    invariant every suspect: Suspect {
      if suspect.correction.index < index and suspect.is_possible(rows, legs, errors) {
        tried.has(suspect)
      }
    }

    corrections = corrections_of(row, index, length_decimals)
    for at, (mistake, correction) in corrections {
      invariant every suspect in tried { suspect.is_possible(rows, legs, errors) }
      invariant every suspect: Suspect {
        is_passed = suspect.correction.index < index
          or corrections[..at].has((suspect.mistake, suspect.correction))
        if is_passed and suspect.is_possible(rows, legs, errors) { tried.has(suspect) }
      }

      if not correction.fits(rows) { continue }
      leg = read_leg(row.corrected(correction), legs[index].is_backward) else continue
      new_totals = totals.exchanging(legs, index, leg, errors)
      remaining = new_totals.closure()
      tried.push(Suspect { mistake, correction, leg, remaining })
    }
  }

  tried
}

fn corrections_of(row: Row, index: Size, length_decimals: Size) -> List<(Mistake, Correction)> {
  claim every (mistake, correction) in result {
    correction.index == index and undoes(correction, mistake, length_decimals)
  }

  claim every field: Field {
    was = row.cell(field).text
    every guess in guesses(field, was, length_decimals) {
      result.has((guess.mistake, Correction { index, field, was, text: guess.text }))
    }
  }

  Field.all.flat_map(field => {
    was = row.cell(field).text
    guesses(field, was, length_decimals)
      .map(guess => (guess.mistake, Correction { index, field, was, text: guess.text }))
  })
}

pub fn Suspect.closes_the_loop(self) -> Bool { @remaining.is_ordinary() }

pub fn Suspect.helps(self, as_typed: Closure) -> Bool {
  @closes_the_loop() or @remaining.distance < as_typed.distance
}

// Those that close the loop come first, and after that a smaller gap is better.
pub spec fn Suspect.is_no_worse_than(self, other: Suspect) -> Bool {
  if @closes_the_loop() != other.closes_the_loop() { return @closes_the_loop() }
  @remaining.distance <= other.remaining.distance
}

pub fn rank(tried: [Suspect], as_typed: Closure) -> List<Suspect> {
  claim is_permutation(result, tried.filter(suspect => suspect.helps(as_typed)))
  claim every later in 0..result.size {
    every earlier in 0..later { result[earlier].is_no_worse_than(result[later]) }
  }

  tried
    .filter(suspect => suspect.helps(as_typed))
    .sorted_by(suspect => (not suspect.closes_the_loop(), suspect.remaining.distance))
}
