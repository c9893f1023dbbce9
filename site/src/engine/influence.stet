// Influence lines, which say what a load at each place does to one figure at one section.
//
// By Müller-Breslau's principle, such a line is the shape that the beam takes when it's made to
// move by one unit against that figure. That's a slip for shear, a kink for a moment and a
// settlement for a reaction. For a deflection, it's the shape under a load at the section.
import ./arc { Arc, Lobe }
import ./beam { Beam, Mm, Stretch, metres }
import ./envelope { Station }
import ./frame { Cut, Frame }
import ./lengths { Lengths }
import ./loads { Load }
import ./member { Ends, Member }
import ./response { Effect, Query, Sense }

// Each lobe's area is what 1 kN/m on its length does to the figure.
pub type Influence { lobes: List<Lobe> }

// A height that's under this share of the line's size is just rounding, as it is beyond a hinge.
const noise_share = 1e-12

// Movements are in metres, so this makes a line's heights mm for each kN, or kN for each kN.
const thousand = 1000.0

// A reaction's station has to be at its support.
pub fn Influence.new(frame: Frame, effect: Effect, station: Station) -> Influence {
  x = station.x
  index = frame.members.find_where(it => not station.is_past(it.over)) else frame.members.size - 1
  member = frame.members[index]
  match effect {
    :reaction => Influence.of_supports(frame, Stretch { from: x, to: x })
    :shear => Influence.along(line_of(frame, [], index, x, slip), 1.0)
    :moment =>
      Influence.along(line_of(frame, [], index, x, kink(member, x)), metres(frame.beam.length()))
    :deflection =>
      Influence.along(line_of(frame, [:point(x, thousand)], index, x, dent(member, x)), 0.0)
  }
}

// For what the supports in a length carry together, whether that's one or several. They all settle.
pub fn Influence.of_supports(frame: Frame, over: Stretch) -> Influence {
  settlements = frame.beam.joints
    .filter(joint => joint.is_supported() and over.from <= joint.x <= over.to)
    .map(joint => Load.settlement(joint.x, thousand))
  shape = frame.shape(settlements)
  Influence.along(List.filled_by(shape.size, i => Arc(frame.members[i].over, shape[i])), 1.0)
}

// A line can be zero everywhere, so the movement that made it counts towards its size.
fn Influence.along(arcs: [Arc], movement: F64) -> Influence {
  var size = movement
  for arc in arcs {
    for point in arc.points { size = max(size, point.abs()) }
  }

  var lobes = List<Lobe>()
  for arc in arcs { arc.add_lobes(edit lobes, noise_share * size) }
  Influence { lobes }
}

// The most that 1 kN/m can add to the figure's score. The sense is :highest or :lowest.
pub fn Influence.harm(self, sense: Sense) -> F64 {
  @lobes.sum(lobe => max(sense.score(lobe.area), 0.0))
}

// Where it stands to do so.
pub fn Influence.lengths(self, sense: Sense, beam: Beam) -> Lengths {
  harmful = @lobes.filter(lobe => sense.score(lobe.area) > 0.0).map(lobe => lobe.over)
  Lengths.of(harmful, beam.length()) catch _ { panic("lobes follow each other along the beam") }
}

// The worst lengths for a query at its section x. Each sign has its own, and so may each line. The
// shortest come first.
pub fn worst_lengths(frame: Frame, query: Query, x: Mm) -> List<Lengths> {
  claim every lengths in result { lengths.fit(frame.beam.length()) }

  var found = List<Lengths>()
  for influence in lines_for(frame, query, x) {
    for sense in query.sense.signs() {
      lengths = influence.lengths(sense, frame.beam)
      if not found.has(lengths) { found.push(lengths) }
    }
  }

  found.sorted_by(lengths => lengths.total())
}

// Supports have one line, and a curve has one for each side of x. As in `Response.read`, a length
// of the beam reads only its own side of its ends.
fn lines_for(frame: Frame, query: Query, x: Mm) -> List<Influence> {
  if query.effect is :reaction {
    supports = if query.adds_up { query.over } else { Stretch { from: x, to: x } }
    return [Influence.of_supports(frame, supports)]
  }

  seen = if query.over.length() == 0 { frame.beam.whole() } else { query.over }
  [true, false]
    .filter(reads_left => x != (if reads_left { seen.from } else { seen.to }))
    .map(reads_left => Influence(frame, query.effect, Station { x, reads_left }))
}

// What a slip, a kink or a load at a section adds to its own member's shape, on each side of it.
data OwnShape { left: Ends = [0.0; 4], right: Ends }

const slip = OwnShape { right: [1.0, 0.0, 1.0, 0.0] }

fn kink(member: Member, x: Mm) -> OwnShape {
  OwnShape { right: [0.0, -1.0, -metres(member.over.to - x), -1.0] }
}

// This is how it bends under the load with both of its ends fixed.
fn dent(member: Member, x: Mm) -> OwnShape {
  (a, b) = (metres(x - member.over.from), metres(member.over.to - x))
  give = thousand * a * a * b * b / (member.stiffness * (a + b).powi(3))
  (drop, turn) = (give * a * b / 3.0, give * (b - a) / 2.0)
  OwnShape { left: [0.0, 0.0, drop, turn], right: [drop, turn, 0.0, 0.0] }
}

// The whole beam's shape, where the member that has x also has its own.
fn line_of(frame: Frame, loads: [Load], member: Size, x: Mm, own: OwnShape) -> List<Arc> {
  cut = Cut { member, gap: [0.0, 0.0, own.right[2], own.right[3]] }
  var arcs = List<Arc>()
  for i, ends in frame.shape(loads, cut: cut) {
    arc = Arc(frame.members[i].over, ends)
    if i == member {
      (left, right) = arc.split(x)
      arcs.extend([left.plus(own.left), right.plus(own.right)])
    } else {
      arcs.push(arc)
    }
  }

  arcs
}
