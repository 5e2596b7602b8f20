// Measures a loop's gap, and judges it against the error that the instruments could explain.
import ./instruments { Errors }
import ./leg { Leg, Offset }

// A gap is ordinary if it's within this many standard deviations.
pub const deviations_allowed = 3

// With this many of the longest legs, a gap in square thousandths still fits in an Int.
pub const most_legs = 500

// What a loop's legs add up to. The gap runs from the first station to where the readings end.
pub data Totals { gap: Offset, level_variance: Int, height_variance: Int }

pub fn totals_of(legs: [Leg], errors: Errors) -> Totals {
  claim result.add_up(legs, errors)

  Totals {
    gap: Offset {
      east: legs.sum(leg => leg.offset().east),
      north: legs.sum(leg => leg.offset().north),
      up: legs.sum(leg => leg.offset().up),
    },
    level_variance: legs.sum(leg => Int(errors.variance_of(leg).level)),
    height_variance: legs.sum(leg => Int(errors.variance_of(leg).height)),
  }
}

// Whether these are the totals of those legs. Unlike `totals_of`, it can be asked of any list.
pub spec fn Totals.add_up(self, legs: [Leg], errors: Errors) -> Bool {
  @gap.east == legs.sum(leg => leg.offset().east)
    and @gap.north == legs.sum(leg => leg.offset().north)
    and @gap.up == legs.sum(leg => leg.offset().up)
    and @level_variance == legs.sum(leg => Int(errors.variance_of(leg).level))
    and @height_variance == legs.sum(leg => Int(errors.variance_of(leg).height))
}

// The totals with one leg exchanged for another, without adding them all up again.
pub fn Totals.exchanging(self, legs: [Leg], index: Size, leg: Leg, errors: Errors) -> Totals {
  proved require @add_up(legs, errors)
  claim result.add_up(legs.with_item_at(index, leg), errors)

  (less, more) = (errors.variance_of(legs[index]), errors.variance_of(leg))
  Totals {
    gap: @gap.minus(legs[index].offset()).plus(leg.offset()),
    level_variance: @level_variance - less.level + more.level,
    height_variance: @height_variance - less.height + more.height,
  }
}

// A gap and the most that's expected of it, in hundredths, which is just as the page shows them. So
// a verdict can't disagree with the figures beside it.
pub data Gauge { gap: Int, allowed: Int }

pub fn Gauge.is_within(self) -> Bool { @gap <= @allowed }

// The allowance is rounded up, so that rounding never counts against a loop.
fn gauge(squared_gap: Int, variance: Int) -> Gauge {
  squared_allowance = deviations_allowed * deviations_allowed * variance
  Gauge { gap: hundredths(squared_gap), allowed: squared_allowance.isqrt() / 10 + 1 }
}

// The distance whose square is given in square thousandths, to the nearest hundredth.
fn hundredths(squared: Int) -> Int { (squared.isqrt() + 5) / 10 }

// `distance` is the whole gap in hundredths. It's judged once from above and once from the side,
// since a survey is usually much surer of its heights than of its plan.
pub data Closure { gap: Offset, distance: Int, level: Gauge, height: Gauge }

pub fn Closure.is_ordinary(self) -> Bool {
  claim result == (@level.gap <= @level.allowed and @height.gap <= @height.allowed)

  @level.is_within() and @height.is_within()
}

pub fn Totals.closure(self) -> Closure {
  claim result.gap == @gap
  claim if @is_within_expected_error() { result.is_ordinary() }

  // The figures are the true ones, rounded.
  claim is_nearest(result.distance, @level_squared() + @height_squared())
  claim is_nearest(result.level.gap, @level_squared())
  claim is_nearest(result.height.gap, @height_squared())
  claim is_next_above(result.level.allowed, 9 * @level_variance)
  claim is_next_above(result.height.allowed, 9 * @height_variance)

  Closure {
    gap: @gap,
    distance: hundredths(@gap.squared_length()),
    level: gauge(Offset { ..@gap, up: 0 }.squared_length(), @level_variance),
    height: gauge(Offset { up: @gap.up }.squared_length(), @height_variance),
  }
}

// These two are in square millionths, and a variance is in square thousandths.
spec fn Totals.level_squared(self) -> Int { @gap.east * @gap.east + @gap.north * @gap.north }
spec fn Totals.height_squared(self) -> Int { @gap.up * @gap.up }

// What the brief means by "within the expected error": three standard deviations, unrounded.
pub spec fn Totals.is_within_expected_error(self) -> Bool {
  @level_squared() <= 9 * @level_variance * 1_000_000
    and @height_squared() <= 9 * @height_variance * 1_000_000
}

// Compares a figure in hundredths with the root of `squared`, which is in millionths.
spec fn is_nearest(figure: Int, squared: Int) -> Bool {
  (low, high) = (max(0, 10_000 * figure - 5000), 10_000 * figure + 5000)
  figure >= 0 and low * low <= squared < high * high
}

// Here the root is in thousandths.
spec fn is_next_above(figure: Int, squared: Int) -> Bool {
  (low, high) = (10 * figure - 10, 10 * figure)
  figure >= 1 and low * low <= squared < high * high
}

pub fn closure_of(legs: [Leg], errors: Errors) -> Closure { totals_of(legs, errors).closure() }
