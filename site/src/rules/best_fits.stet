// Finds the readings that are worth measuring again: those that could close the loop on their own,
// if the instrument was misread.
import ./closure { Closure, Totals, totals_of }
import ./instruments { Errors }
import ./leg { Leg, Offset, radians }
import ./reading { Field, Hundredths, longest_leg }
import ./row { Cell, Row }
import ./traverse { read_leg }

part proofs/best_fits

type Tenths = Decimal(1)

// `text` is the best fit for one reading of the row at `index`, `leg` is the leg with it, and
// `remaining` is the closure that the loop would then have. It's no Correction, so it can't be
// accepted.
pub data BestFit { index: Size, field: Field, text: Text, leg: Leg, remaining: Closure }

// The value of one reading that leaves the smallest gap, while every other reading stays. The gap
// only grows on either side of the exact answer, so the nearest value that can be written is best.
fn best_value(leg: Leg, field: Field, gap: Offset) -> Text {
  // This is where the leg would have to lead, as it was shot, to leave no gap at all.
  wanted = leg.offset().minus(gap).times(if leg.is_backward { -1 } else { 1 })
  (east, north, up) = (F64(wanted.east), F64(wanted.north), F64(wanted.up))
  ahead = east * radians(leg.bearing).sin() + north * radians(leg.bearing).cos()

  match field {
    :length => {
      millionths = ahead * radians(leg.slope).cos() + up * radians(leg.slope).sin()
      Hundredths.units((millionths / 10_000.0).round().to_int_clamped(1, longest_leg / 10)).text()
    }
    :bearing => Tenths.units(tenths_of_a_degree(east.atan2(north)).floor_mod(3600)).text()
    :slope => Tenths.units(tenths_of_a_degree(up.atan2(ahead)).clamp(-900, 900)).text()
  }
}

fn tenths_of_a_degree(angle: F64) -> Int {
  (angle.to_degrees() * 10.0).round().to_int(-1800, 1800)
    else panic("an angle is within half a turn")
}

// Whether this is its reading's best fit, and tells the truth about what typing it in would do.
pub spec fn BestFit.is_honest(self, rows: [Row], legs: [Leg], errors: Errors) -> Bool {
  @index < rows.size
    and (any totals: Totals {
      totals.add_up(legs, errors) and @text == best_value(legs[@index], @field, totals.gap)
    })
    and read_leg(rows[@index].with_cell(@field, Cell { text: @text }), legs[@index].is_backward)
      == @leg
    and any totals: Totals {
      totals.add_up(legs.with_item_at(@index, @leg), errors) and @remaining == totals.closure()
    }
}

// The smaller gap, as it's shown, comes first. Ties go by leg, and then length, bearing, slope.
pub spec fn BestFit.comes_before(self, other: BestFit) -> Bool {
  if @remaining.distance != other.remaining.distance {
    return @remaining.distance < other.remaining.distance
  }

  if @index != other.index { @index < other.index } else { Int(@field) < Int(other.field) }
}

// The best fits that close the loop, whether or not their readings are marked.
pub fn closing_fits(rows: [Row], legs: [Leg], errors: Errors) -> List<BestFit> {
  require rows.size == legs.size
  claim every fit: BestFit {
    result.has(fit) == (fit.is_honest(rows, legs, errors) and fit.remaining.is_ordinary())
  }

  claim every later in 0..result.size {
    every earlier in 0..later { result[earlier].comes_before(result[later]) }
  }

  totals = totals_of(legs, errors)
  var fits = List<BestFit>()
  for index, row in rows {
    invariant has_the_first(fits, 3 * index, rows, legs, errors)

    for at, field in Field.all {
      invariant has_the_first(fits, 3 * index + at, rows, legs, errors)

      text = best_value(legs[index], field, totals.gap)

      // It's judged as it's written, since that's what would be typed in.
      leg = read_leg(row.with_cell(field, Cell { text }), legs[index].is_backward)
        else panic("a best fit is within its reading's limits")
      remaining = totals.exchanging(legs, index, leg, errors).closure()
      if remaining.is_ordinary() { fits.push(BestFit { index, field, text, leg, remaining }) }
    }
  }

  fits.sorted_by(fit => (fit.remaining.distance, fit.index, Int(fit.field)))
}
