// Lays out a diagram in a box that's 100 wide and 100 high, which the page stretches to fit.
import ../engine/beam { Beam, Mm }
import ../engine/envelope { Bounds, Envelope, Station }
import ../engine/outcome { both_senses }
import ../engine/piece { Curve }
import ../engine/report { Extreme, Report, Scope }
import ../engine/response { Effect, Response, is_shown_as_zero }
import ./wording { figure }

// Moments are drawn on the side that's in tension, and deflections the way that the beam goes.
pub table Diagram | title: Str       | hint: Str                   | effect: Effect | curve: Curve | grows_down: Bool {
  shear           | "Shear force"    | "kN"                        | :shear         | :shear       | false
  moment          | "Bending moment" | "kN·m, sagging drawn below" | :moment        | :moment      | true
  deflection      | "Deflection"     | "mm"                        | :deflection    | :deflection  | true
}

pub fn percent(beam: Beam, x: Mm) -> F64 { (F64(x) * 100.0 / F64(beam.length())).round_to(3) }

// How far it is from x to the nearest of the others, as a percentage of the beam.
pub fn room_at(beam: Beam, x: Mm, all: [Mm]) -> F64 {
  percent(
    beam,
    all.filter(other => other != x).map(other => (other - x).abs()).min() else beam.length(),
  )
}

// The values at the top and the bottom of the box.
pub data Scale { top: F64, bottom: F64 }

pub fn Scale.y(self, value: F64) -> F64 { ((value - @top) / (@bottom - @top) * 100.0).round_to(2) }

// `room` says on which screens there's space for the label. Without it, only a dot is drawn.
pub data Marker { extreme: Extreme, x: F64, y: F64, is_below: Bool, room: Room = :nowhere }

pub type Room = everywhere | wide | nowhere

// All of a diagram that stays still while the vehicle moves. `outline` is the envelope's polygon.
pub data Plot { scale: Scale, outline: Text, markers: List<Marker> }

pub fn Plot.new(diagram: Diagram, report: Report, scope: Scope) -> Plot {
  beam = report.frame.beam
  bounds = diagram.bounds(report.envelope(scope))
  peaks = peaks_of(diagram.effect, report, scope)
  scale = diagram.scale_for(bounds.low + bounds.high + peaks.map(peak => peak.reading.value))
  high = points(beam, scale, report.stations, bounds.high)
  low = points(beam, scale, report.stations, bounds.low)
  var markers = peaks.map(extreme => Marker {
    extreme,
    x: percent(beam, extreme.reading.x),
    y: scale.y(extreme.reading.value),
    is_below: (extreme.reading.value > 0.0) == diagram.grows_down,
  })

  make_room(edit markers)
  Plot { scale, outline: (high + low.reversed()).join(" "), markers }
}

fn Diagram.bounds(self, envelope: Envelope) -> Bounds {
  match self {
    :shear => envelope.shear
    :moment => envelope.moment
    :deflection => envelope.deflection
  }
}

// A diagram of nothing but rounding errors is drawn flat.
fn Diagram.scale_for(self, values: [F64]) -> Scale {
  var low = 0.0, high = 0.0
  for value in values { (low, high) = (min(low, value), max(high, value)) }
  if is_shown_as_zero(@effect, high - low) { (low, high) = (-1.0, 1.0) }
  if @grows_down { Scale { top: low, bottom: high } } else { Scale { top: high, bottom: low } }
}

fn points(beam: Beam, scale: Scale, stations: [Station], values: [F64]) -> List<Text> {
  List.filled_by(stations.size, i => "{percent(beam, stations[i].x)},{scale.y(values[i])}")
}

// Whether the beam goes that way at all. The "highest" moment of a cantilever isn't a peak.
pub fn is_a_peak(extreme: Extreme) -> Bool {
  value = extreme.reading.value
  extreme.query.sense.score(value) > 0.0 and not is_shown_as_zero(extreme.query.effect, value)
}

// Two spans share the peak that's over their pier, and it's drawn once.
fn peaks_of(effect: Effect, report: Report, scope: Scope) -> List<Extreme> {
  var peaks = List<Extreme>()
  for query in report.frame.beam.spans().flat_map(span => both_senses(effect, span)) {
    extreme = report.extreme(query, scope) else continue
    if is_a_peak(extreme) and not peaks.any(peak => are_same_peak(peak, extreme)) {
      peaks.push(extreme)
    }
  }

  peaks
}

pub fn are_same_peak(a: Extreme, b: Extreme) -> Bool {
  a.query.effect == b.query.effect
    and a.scenario == b.scenario
    and a.reading.x == b.reading.x
    and figure(a.query.effect, a.reading.value) == figure(b.query.effect, b.reading.value)
}

// How much of the box a label takes up.
const label_height = 26.0
const narrow_label_width = 20.0
const wide_label_width = 10.0

// The biggest peaks get their labels first.
fn make_room(edit markers: List<Marker>) {
  order = List
    .filled_by(markers.size, i => i)
    .sorted_by(i => (-markers[i].extreme.reading.value.abs()).ordered_bits())
  for i in order {
    marker = copy markers[i]
    if markers.any(
      other => other.room is not :nowhere and collide(marker, other, wide_label_width)
    ) {
      continue
    }

    is_tight =
      markers.any(other => other.room is :everywhere and collide(marker, other, narrow_label_width))
    markers[i].room = if is_tight { :wide } else { :everywhere }
  }
}

fn collide(a: Marker, b: Marker, width: F64) -> Bool {
  a.is_below == b.is_below and (a.x - b.x).abs() < width and (a.y - b.y).abs() < label_height
}

// The line for one loading, which starts and ends on the axis.
pub fn line_for(diagram: Diagram, response: Response, beam: Beam, scale: Scale) -> Text {
  var line: List<Text> = ["0,{scale.y(0.0)}"]
  for piece in response.pieces {
    count = max(160 * piece.over.length() / beam.length(), 4)
    for k in 0..=count {
      x = piece.over.from + piece.over.length() * k / count
      line.push("{percent(beam, x)},{scale.y(piece.value(diagram.curve, x))}")
    }
  }

  line.push("100,{scale.y(0.0)}")
  line.join(" ")
}
