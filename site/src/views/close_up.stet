// An ordinary gap is too small to see in a drawing of the whole loop, so each has a close-up of its
// first station, with the expected error drawn round it.
import ../rules/closure { Closure, Gauge }
import ../rules/reading { Unit }
import ../survey
import ../words

pub type Aspect = level | height

const zone_radius = 24.0
const furthest_dot = 41.0

fn gauge_of(closure: Closure, aspect: Aspect) -> Gauge {
  if aspect == :level { closure.level } else { closure.height }
}

// The way that the gap runs in the close-up, in degrees clockwise from its top. That's toward where
// the drawn loop ends, since a closure's own gap isn't to true north.
fn heading(aspect: Aspect) -> F64 {
  end = survey.places[survey.places.size - 1]
  match aspect {
    :level => F64(end.east).atan2(F64(end.north)).to_degrees().floor_mod(360.0)
    :height => if end.up < 0 { 180.0 } else { 0.0 }
  }
}

fn describe(closure: Closure, aspect: Aspect, unit: Unit) -> Text {
  gap = gauge_of(closure, aspect).gap
  size = words.distance(gap, unit)
  if gap == 0 { return "No gap" }
  match aspect {
    :level => "{size} off, toward {(heading(aspect).round().to_int_clamped() % 360).zero_pad(3)}°"
    :height => if closure.gap.up < 0 { "{size} too low" } else { "{size} too high" }
  }
}

pub view CloseUp(closure: Closure, aspect: Aspect) {
  gauge = gauge_of(closure, aspect)

  <svg viewBox="-50 -50 100 100" aria-hidden="true">
    <circle class="lens" r="49"/>
    match aspect {
      :level => <circle class="zone" r={zone_radius}/>
      :height => <path
        class="zone"
        d="M-42.7 -24H42.7A49 49 0 0 1 42.7 24H-42.7A49 49 0 0 1 -42.7 -24"
      />
    }
    <LoopEnd closure={closure} aspect={aspect}/>
    <circle class="start" r="2.5"/>
  </svg>
  <div>
    <strong class.is-within={gauge.is_within()}>{describe(closure, aspect, survey.unit)}</strong>
    <span>
      if gauge.is_within() { "Within" } else { "Beyond" }
      " the {words.distance(gauge.allowed, survey.unit)} expected"
    </span>
  </div>
}

// A dot where the readings end, or an arrow toward that if it's outside the close-up.
view LoopEnd(closure: Closure, aspect: Aspect) {
  gauge = gauge_of(closure, aspect)
  reach = zone_radius * F64(gauge.gap) / F64(gauge.allowed)

  <g
    class="loop-end"
    class.is-within={gauge.is_within()}
    transform="rotate({heading(aspect).to_fixed(0)})"
  >
    <line y2={-min(reach, furthest_dot)}/>
    if reach <= furthest_dot {
      <circle cy={-reach} r="4.5"/>
    } else {
      <path d="M0 -47 6 -36H-6Z"/>
    }
  </g>
}
