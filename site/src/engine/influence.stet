// Influence lines, which say what a load at each place does to one figure at one section.
//
// By Müller-Breslau's principle, such a line is the shape that the beam takes when it's made to
// move by one unit against that figure. That's a slip for shear, a kink for a moment and a
// settlement for a reaction. For a deflection, it's the shape under a load at the section.
import ./arc { Arc, Lobe }
import ./beam { Beam, Mm, Stretch, metres }
import ./envelope { Station }
import ./frame { Frame }
import ./lengths { Lengths }
import ./loads { Load }
import ./member { Ends, Member }
import ./response { Effect, Query, Sense }

// Each lobe's area is what 1 kN/m on its length does to the figure.
pub type Influence { lobes: List<Lobe> }

// A height that's under this share of the line's size is just rounding, as it is beyond a hinge.
const noise_share = 1e-12

// A reaction's station has to be at its support.
pub fn Influence.new(frame: Frame, effect: Effect, station: Station) -> Influence {
  movement = match effect {
    :shear | :reaction => 1.0
    :moment => metres(frame.beam.length())
    :deflection => 0.0
  }

  Influence.along(line_of(frame, effect, station), movement)
}

// For a total reaction, all the supports in its length settle together.
pub fn Influence.of_total(frame: Frame, over: Stretch) -> Influence {
  settlements = frame.beam.joints
    .filter(joint => joint.is_supported() and over.from <= joint.x <= over.to)
    .map(joint => Load.settlement(joint.x, thousand))
  shape = frame.shape(settlements, 0, [0.0; 4])
  Influence.along(List.filled_by(shape.size, i => Arc(frame.members[i].over, shape[i])), 1.0)
}

// A line can be zero everywhere, so the movement that made it counts towards its size.
fn Influence.along(arcs: [Arc], movement: F64) -> Influence {
  var size = movement
  for arc in arcs {
    for point in arc.points { size = max(size, point.abs()) }
  }

  var lobes = List<Lobe>()
  for arc in arcs { arc.add_lobes(edit lobes, noise_share * size) }
  Influence { lobes }
}

// The most that 1 kN/m can add to the figure's score. The sense is :highest or :lowest.
pub fn Influence.harm(self, sense: Sense) -> F64 {
  @lobes.sum(lobe => max(sense.score(lobe.area), 0.0))
}

// Where it stands to do so.
pub fn Influence.lengths(self, sense: Sense, beam: Beam) -> Lengths {
  harmful = @lobes.filter(lobe => sense.score(lobe.area) > 0.0).map(lobe => lobe.over)
  Lengths.of(harmful, beam.length()) catch _ { panic("lobes follow each other along the beam") }
}

// The worst lengths for a query at its section x. Each sign has its own, and so may each side of x.
// As in `Response.read`, a length of the beam reads only its own side of its ends. The shortest
// come first.
pub fn worst_lengths(frame: Frame, query: Query, x: Mm) -> List<Lengths> {
  claim every lengths in result { lengths.fit(frame.beam.length()) }

  seen = if query.over.length() == 0 { frame.beam.whole() } else { query.over }
  var found = List<Lengths>()
  for reads_left in [true, false] {
    if x == (if reads_left { seen.from } else { seen.to }) { continue }
    influence = if query.is_total {
      Influence.of_total(frame, query.over)
    } else {
      Influence(frame, query.effect, Station { x, reads_left })
    }

    for sense in query.sense.signs() {
      lengths = influence.lengths(sense, frame.beam)
      if not found.has(lengths) { found.push(lengths) }
    }
  }

  found.sorted_by(lengths => lengths.total())
}

// Movements are in metres, so this makes a line's heights mm for each kN, or kN for each kN.
const thousand = 1000.0

fn line_of(frame: Frame, effect: Effect, station: Station) -> List<Arc> {
  x = station.x
  cut = frame.members.find_where(it => not station.is_past(it.over)) else frame.members.size - 1
  (left_own, right_own) = own_shape(frame.members[cut], effect, x)
  loads: List<Load> = match effect {
    :shear | :moment => []
    :deflection => [:point(x, thousand)]
    :reaction => [:settlement(x, thousand)]
  }

  var arcs = List<Arc>()
  for i, ends in frame.shape(loads, cut, [0.0, 0.0, right_own[2], right_own[3]]) {
    arc = Arc(frame.members[i].over, ends)
    if i == cut {
      (left, right) = arc.split(x)
      arcs.extend([left.plus(left_own), right.plus(right_own)])
    } else {
      arcs.push(arc)
    }
  }

  arcs
}

// What the slip, the kink or the load adds to the member's shape, on the left of x and on its
// right.
fn own_shape(member: Member, effect: Effect, x: Mm) -> (Ends, Ends) {
  (a, b) = (metres(x - member.over.from), metres(member.over.to - x))
  still: Ends = [0.0; 4]
  match effect {
    :shear => (still, [1.0, 0.0, 1.0, 0.0])
    :moment => (still, [0.0, -1.0, -b, -1.0])
    :reaction => (still, still)
    :deflection => {
      // This is how it bends with both of its ends fixed.
      give = thousand * a * a * b * b / (member.stiffness * (a + b).powi(3))
      (drop, turn) = (give * a * b / 3.0, give * (b - a) / 2.0)
      ([0.0, 0.0, drop, turn], [drop, turn, 0.0, 0.0])
    }
  }
}
