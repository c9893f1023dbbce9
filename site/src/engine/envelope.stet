// The lowest and highest that each curve gets at a row of stations, for the diagrams.
import ./beam { Beam, Mm, Stretch }
import ./loads { Load }
import ./piece { Curve }
import ./response { Response }

// A curve may jump at x, so a station says which side of x it reads.
pub data Station { x: Mm, reads_left: Bool = false }

const station_count = 240
const least_per_member = 12

// The stations go from left to right, with one on each side of every joint and point load.
pub fn stations_for(beam: Beam, loads: [Load]) -> List<Station> {
  var stations = List<Station>()
  for i in 0..beam.stiffness.size {
    member = beam.member(i)
    count = max(station_count * member.length() / beam.length(), least_per_member)
    for k in 0..count {
      stations.push(Station { x: member.from + member.length() * k / count })
    }

    stations.push(Station { x: member.to, reads_left: true })
  }

  for load in loads {
    if load is :point(x, _) and 0 < x < beam.length() {
      stations.extend([Station { x, reads_left: true }, Station { x }])
    }
  }

  stations.sorted_by(station => (station.x, not station.reads_left))
}

pub fn sample(response: Response, curve: Curve, stations: [Station]) -> List<F64> {
  var values = List.filled(stations.size, 0.0), at = 0
  for i, station in stations {
    while station.is_past(response.pieces[at].over) { at += 1 }
    values[i] = response.pieces[at].value(curve, station.x)
  }

  values
}

pub fn Station.is_past(self, over: Stretch) -> Bool {
  @x > over.to or (@x == over.to and not @reads_left)
}

// The lowest and the highest that one curve gets, at each station.
pub data Bounds { low: List<F64>, high: List<F64> }

fn Bounds.empty(size: Size) -> Bounds {
  Bounds { low: List.filled(size, F64.infinity()), high: List.filled(size, -F64.infinity()) }
}

pub fn Bounds.widen(edit self, values: [F64]) {
  for i, value in values {
    if value < @low[i] { @low[i] = value }
    if value > @high[i] { @high[i] = value }
  }
}

fn Bounds.add(edit self, other: Bounds, factor: F64) {
  for i in 0..@low.size {
    @low[i] += factor * other.low[i]
    @high[i] += factor * other.high[i]
  }
}

pub data Envelope { shear: Bounds, moment: Bounds, deflection: Bounds }

pub fn Envelope.empty(size: Size) -> Envelope {
  Envelope { shear: Bounds.empty(size), moment: Bounds.empty(size), deflection: Bounds.empty(size) }
}

pub fn Envelope.include(edit self, response: Response, stations: [Station]) {
  @shear.widen(sample(response, :shear, stations))
  @moment.widen(sample(response, :moment, stations))
  @deflection.widen(sample(response, :deflection, stations))
}

pub fn Envelope.merge(edit self, other: Envelope) {
  for values in [other.shear.low, other.shear.high] { @shear.widen(values) }
  for values in [other.moment.low, other.moment.high] { @moment.widen(values) }
  for values in [other.deflection.low, other.deflection.high] { @deflection.widen(values) }
}

// Adds a load that can do its worst at any station, whatever else is on the beam.
pub fn Envelope.add(edit self, other: Envelope, factor: F64) {
  @shear.add(other.shear, factor)
  @moment.add(other.moment, factor)
  @deflection.add(other.deflection, factor)
}
