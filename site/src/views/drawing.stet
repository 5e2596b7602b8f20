// The picture of the loop, from above or from the side.
import extra/zoomable { Zoom, Zoomable }
import ../drawing/frame { Frame, Point, Viewpoint, fit, height, polyline, width }
import ../drawing/labels { place_labels }
import ../drawing/shifts { enlarged_shifts }
import ../preview { Trial }
import ../rules/diagnosis { Diagnosis }
import ../survey
import ../words

pub view Drawing(viewpoint: Viewpoint, label: Str) {
  var zoom = Zoom()
  live picture = fit(viewpoint, survey.places + preview.places)
  live typed = @picture.points_of(survey.places)
  live corrected = @picture.points_of(preview.places)

  <Zoomable label={label} zoom={edit @zoom}>
    <svg
      viewBox="0 0 {width} {height}"
      role="img"
      aria-label={label}
      style.--pen="{1.0 / @zoom.scale}px"
    >
      <Grid picture={@picture}/>
      <polyline class="passage" points={polyline(@typed)}/>
      <polyline class="typed" points={polyline(@typed)}/>
      if survey.diagnosis.closure() is some(closure) {
        <polyline
          class="gap typed-gap"
          class.is-ordinary={closure.is_ordinary()}
          points={polyline(ends(@typed))}
        />
      }
      if survey.diagnosis.verdict is :ordinary(_) {
        <Shifts picture={@picture}/>
      }
      if preview.trial is some(trial) {
        <TrialLines trial={trial} typed={@typed} corrected={@corrected}/>
      }
      <Stations points={@typed} corrected={@corrected} zoom={@zoom.scale}/>
      <ScaleBar picture={@picture}/>
      if viewpoint == :above { <NorthArrow/> }
    </svg>
  </Zoomable>
}

fn ends(points: [Point]) -> List<Point> { [points[points.size - 1], points[0]] }

view Shifts(picture: Frame) {
  <g class="shifts">
    for i, (from, to) in enlarged_shifts(survey.diagnosis.traverse.legs, survey.declination) key i {
      <polyline points={polyline(picture.points_of([from, to]))}/>
    }
  </g>
}

const swing_ms = 700.0

// The loop from the trial's leg on, which swings from where it was typed to where it would be.
view TrialLines(trial: Trial, typed: List<Point>, corrected: List<Point>) {
  var progress = 0.0

  task swing {
    restart on trial.id

    @progress = if Window.matches_media("(prefers-reduced-motion: reduce)") { 1.0 } else { 0.0 }
    start = await Window.next_frame()
    while @progress < 1.0 {
      now = await Window.next_frame()
      @progress = min((now - start) / swing_ms, 1.0)
    }
  }

  first = trial.index
  eased = @progress * @progress * (3.0 - 2.0 * @progress)
  points =
    List.filled_by(typed.size - first, i => typed[first + i].toward(corrected[first + i], eased))

  <polyline class="suspect" points={polyline(typed[first..first + 2])}/>
  <polyline class="trial" points={polyline(points)}/>
  <polyline
    class="gap remaining-gap"
    class.is-ordinary={trial.remaining.is_ordinary() and @progress == 1.0}
    points={polyline([points[points.size - 1], typed[0]])}
  />
}

// Each square is as wide as the scale bar.
view Grid(picture: Frame) {
  step = F64(picture.scale_bar()) * picture.scale

  <g class="grid">
    for i in 0..(width / step).to_int_clamped() + 1 {
      <line x1={20.0 + F64(i) * step} x2={20.0 + F64(i) * step} y1="0" y2={height}/>
    }
    for i in 0..(height / step).to_int_clamped() + 1 {
      <line
        x1="0"
        x2={width}
        y1={height - 18.0 - F64(i) * step}
        y2={height - 18.0 - F64(i) * step}
      />
    }
  </g>
}

// A finished loop comes to its first station twice, which needs naming only if the two are apart.
fn station_names(diagnosis: Diagnosis) -> List<Text> {
  var names = diagnosis.traverse.stations
  if diagnosis.verdict is :ordinary(_) { names.pop() }
  if diagnosis.verdict is :blunder(_) { names[names.size - 1] += "?" }
  names
}

fn enlarged(points: [Point], zoom: F64) -> List<Point> {
  points.map(point => Point { x: point.x * zoom, y: point.y * zoom })
}

// Names keep their size as the picture is zoomed, so they're laid out on the enlarged points.
view Stations(points: List<Point>, corrected: List<Point>, zoom: F64) {
  live names = station_names(survey.diagnosis)
  live labels = place_labels(@names, enlarged(points, zoom), other_line: enlarged(corrected, zoom))

  // The first station is drawn last, to be on top.
  for i, point in reverse points key i {
    <circle
      class="station"
      class.is-first={i == 0}
      cx={point.x}
      cy={point.y}
      r={(if i == 0 { 5.5 } else { 3.0 }) / zoom}
    />
  }
  for i, label in @labels key i {
    <text class="name" x={label.at.x / zoom} y={label.at.y / zoom}>{label.name}</text>
  }
}

view ScaleBar(picture: Frame) {
  length = F64(picture.scale_bar()) * picture.scale

  <g class="scale-bar" transform="translate(20 {height - 18.0})">
    <polyline points="0,-5 0,0 {length.to_fixed(1)},0 {length.to_fixed(1)},-5"/>
    <text x={length + 7.0} y="1">
      "{words.plain_number(picture.scale_bar())} {survey.unit.symbol}"
    </text>
  </g>
}

view NorthArrow() {
  <g class="north" transform="translate({width - 24.0} 18)">
    <path d="M0 0 6 20 0 15 -6 20Z"/>
    <text y="35">"N"</text>
  </g>
}
