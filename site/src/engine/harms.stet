// The most that a lane load of 1 kN/m can do at each section, with that section's own lengths.
//
// That takes an influence line for each section, which is too slow to do for each position of a
// vehicle. So it's charted once for the beam, closely enough to say where to look.
import ./beam { Stretch }
import ./envelope { Bounds, Envelope, Station }
import ./frame { Frame }
import ./influence { Influence }
import ./member { Member }
import ./parabola { Parabola }
import ./response { Effect, Sense }

// There's a chart for each effect. The envelope isn't taken from those, and is exact.
pub type Harms { charts: List<Chart>, pub readonly envelope: Envelope }

// Returns none if rounding would spoil them.
pub fn Harms.of(frame: Frame, stations: [Station]) -> Harms? {
  _ = try frame.solve([])
  envelope = Envelope {
    shear: bounds_of(frame, :shear, stations),
    moment: bounds_of(frame, :moment, stations),
    deflection: bounds_of(frame, :deflection, stations),
  }

  Harms { charts: Effect.all.map(effect => Chart(frame, effect)), envelope }
}

pub fn Harms.cells(self, effect: Effect, sense: Sense) -> [Cell] {
  @charts[Int(effect)].cells(sense)
}

fn bounds_of(frame: Frame, effect: Effect, stations: [Station]) -> Bounds {
  harms = stations.map(station => harm_at(frame, effect, station))
  Bounds { low: harms.map(harm => -harm.down), high: harms.map(harm => harm.up) }
}

// How far it can raise a figure, and how far it can lower it.
data Harm { up: F64, down: F64 }

fn harm_at(frame: Frame, effect: Effect, station: Station) -> Harm {
  influence = Influence(frame, effect, station)
  Harm { up: influence.harm(:highest), down: influence.harm(:lowest) }
}

// `most` is the top of its curve.
pub data Cell { curve: Parabola, most: F64 }

// The cells go from left to right, and none crosses a joint. A reaction has one at each support.
type Chart { up: List<Cell> = [], down: List<Cell> = [] }

// The sense is :highest or :lowest.
fn Chart.cells(self, sense: Sense) -> [Cell] {
  if sense is :highest { @up } else { @down }
}

fn Chart.new(frame: Frame, effect: Effect) -> Chart {
  var chart = Chart {}
  if effect is :reaction {
    for joint in frame.beam.joints {
      if not joint.is_supported() { continue }
      harm = harm_at(frame, effect, Station { x: joint.x })
      chart.add(Panel { over: Stretch { from: joint.x, to: joint.x }, harms: [harm; 3] })
    }
  } else {
    for member in frame.members { chart.add_member(frame, effect, member) }
  }

  chart
}

// The harms at the start, the middle and the end of a length.
data Panel { over: Stretch, harms: [Harm; 3] }

fn Panel.up(self) -> Parabola { Parabola(@over, @harms[0].up, @harms[1].up, @harms[2].up) }

fn Panel.down(self) -> Parabola {
  Parabola(@over, @harms[0].down, @harms[1].down, @harms[2].down)
}

fn Panel.between(frame: Frame, effect: Effect, over: Stretch, start: Harm, end: Harm) -> Panel {
  Panel { over, harms: [start, harm_at(frame, effect, Station { x: over.middle() }), end] }
}

// Whether its parabolas pass through the middle of this part of it.
fn Panel.foretells(self, part: Panel, slack: Harm) -> Bool {
  (x, harm) = (part.over.middle(), part.harms[1])
  (@up().at(x) - harm.up).abs() <= slack.up and (@down().at(x) - harm.down).abs() <= slack.down
}

const panels_in_a_member = 8

// How close the chart is, as a share of the most harm in that member.
const closeness = 1e-5

fn Chart.add_member(edit self, frame: Frame, effect: Effect, member: Member) {
  (from, to) = (member.over.from, member.over.to)
  xs = List.filled_by(panels_in_a_member + 1, i => from + (to - from) * i / panels_in_a_member)
  harms = xs.map(x => harm_at(frame, effect, Station { x, reads_left: x == to }))
  var most = Harm { up: 0.0, down: 0.0 }
  for harm in harms {
    most = Harm { up: max(most.up, harm.up), down: max(most.down, harm.down) }
  }

  // Where one way is next to nothing, there's no need to chart its rounding errors.
  floor = 0.001 * max(most.up, most.down)
  slack = Harm { up: closeness * max(most.up, floor), down: closeness * max(most.down, floor) }
  for i in 1..xs.size {
    over = Stretch { from: xs[i - 1], to: xs[i] }
    @add_halves(frame, effect, Panel.between(frame, effect, over, harms[i - 1], harms[i]), slack)
  }
}

// A panel is halved until parabolas fit it, which takes longest where the lengths change suddenly.
fn Chart.add_halves(edit self, frame: Frame, effect: Effect, panel: Panel, slack: Harm) {
  if panel.over.length() <= 2 {
    @add(panel)
    return
  }

  (from, x, to) = (panel.over.from, panel.over.middle(), panel.over.to)
  [start, middle, end] = panel.harms
  left = Panel.between(frame, effect, Stretch { from, to: x }, start, middle)
  right = Panel.between(frame, effect, Stretch { from: x, to }, middle, end)
  is_close = panel.foretells(left, slack) and panel.foretells(right, slack)
  for half in [left, right] {
    if is_close { @add(half) } else { @add_halves(frame, effect, half, slack) }
  }
}

fn Chart.add(edit self, panel: Panel) {
  @up.push(cell_of(panel.up()))
  @down.push(cell_of(panel.down()))
}

fn cell_of(curve: Parabola) -> Cell { Cell { curve, most: curve.at(curve.summit()) } }
