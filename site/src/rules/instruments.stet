// The instruments' usual errors, and how much doubt they leave about where a leg ends.
import ./leg { Leg, radians }
import ./reading { Unit, parse_thousandths }

// One standard deviation, in thousandths of a degree or of the unit of length.
pub type UsualError = Int where 0 <= it <= 10_000

pub fn parse_usual_error(text: Str) -> UsualError? { UsualError.of(try parse_thousandths(text)) }

// `station` is how far an instrument may be held from the station's mark.
pub data Errors { tape: UsualError, compass: UsualError, clino: UsualError, station: UsualError }

pub table Instrument | label: Str | is_angle: Bool {
  tape               | "Tape"     | false
  compass            | "Compass"  | true
  clino              | "Clino"    | true
  station            | "Station"  | false
}

pub fn Errors.error_of(self, instrument: Instrument) -> UsualError {
  match instrument {
    :tape => @tape
    :compass => @compass
    :clino => @clino
    :station => @station
  }
}

pub fn Errors.with_error(self, instrument: Instrument, error: UsualError) -> Errors {
  match instrument {
    :tape => Errors { ..self, tape: error }
    :compass => Errors { ..self, compass: error }
    :clino => Errors { ..self, clino: error }
    :station => Errors { ..self, station: error }
  }
}

// Starting points for someone who hasn't measured their own errors.
pub table Kit | label: Str | metric_errors: Errors {
  laser       | "Laser"    | Errors { tape: 10, compass: 500, clino: 250, station: 30 }
  careful     | "Careful"  | Errors { tape: 50, compass: 750, clino: 500, station: 50 }
  rough       | "Rough"    | Errors { tape: 250, compass: 2000, clino: 1500, station: 250 }
}

pub fn Kit.errors(self, unit: Unit) -> Errors {
  metric = @metric_errors
  Errors { ..metric, tape: in_unit(metric.tape, unit), station: in_unit(metric.station, unit) }
}

// Rounds to a hundredth, since these are only rough figures.
fn in_unit(millimeters: Int, unit: Unit) -> UsualError {
  (millimeters * unit.per_hundred_meters + 500) / 1000 * 10
}

// The variance of a position, in square thousandths. `level` is for east and north together.
pub data Variance { level: Size, height: Size }

// The errors are taken to be small and independent, so each moves the leg's end along a straight
// line: the tape along the leg, the compass to its side, and the clino at right angles to both.
pub fn Errors.variance_of(self, leg: Leg) -> Variance {
  (sine, cosine) = (radians(leg.slope).sin(), radians(leg.slope).cos())
  along = F64(@tape)
  sideways = F64(leg.length) * cosine * radians(@compass)
  tilted = F64(leg.length) * radians(@clino)
  on_each_axis = squared(F64(@station)) / 3.0

  level = squared(along * cosine) + squared(sideways) + squared(tilted * sine) + 2.0 * on_each_axis
  height = squared(along * sine) + squared(tilted * cosine) + on_each_axis
  Variance { level: rounded_up(level), height: rounded_up(height) }
}

fn squared(x: F64) -> F64 { x * x }

fn rounded_up(variance: F64) -> Size {
  variance.ceil().to_int(0, 1 << 40) else panic("lengths and errors are both limited")
}
