// Beams, loads and vehicles for the engine's tests.
import random
import ./beam { Beam, Joint, Mm, Stretch, Support }
import ./cases { Axle, Case, Heading, Placement, Vehicle }
import ./loads { Load }
import ./stability { find_weakness }

const usual_stiffness = 100_000.0

// Spans are in metres here, and hinges in millimetres.
pub fn beam_of(spans: [Int], supports: [Support], hinges: [Mm] = []) -> Beam {
  var joints = List<Joint>()
  for i, support in supports {
    x = spans[..i].sum() * 1000
    joints.push(Joint { x, support, is_hinge: hinges.has(x), name: "{Char(u8(65 + i))}" })
  }

  for x in hinges {
    if not joints.any(joint => joint.x == x) { joints.push(Joint { x, is_hinge: true }) }
  }

  joints.sort_by(joint => joint.x)
  Beam { stiffness: List.filled(joints.size - 1, usual_stiffness), joints }
}

pub fn spread(from: Mm, to: Mm, intensity: F64) -> Load { :spread(Stretch { from, to }, intensity) }

pub fn are_near(found: [F64], expected: [F64], tolerance: F64 = 1e-6) -> Bool {
  found.size == expected.size
    and every i in 0..found.size { (found[i] - expected[i]).abs() <= tolerance }
}

// Everything is on a grid of half metres, so that loads often land on joints and on each other.
pub fn any_beam(edit rng: random.Rng) -> Beam {
  kinds: List<Support> = [:pin, :roller, :roller, :free, :fixed, :spring(2000.0)]
  loop {
    spans = List.filled_by(1 + rng.below(4), _ => 1 + rng.below(12))
    supports = List.filled_by(spans.size + 1, _ => kinds[rng.below(kinds.size)])
    hinges = List.filled_by(rng.below(3), _ => 500 + 500 * rng.below(spans.sum() * 2 - 1))
    var beam = beam_of(spans, supports, hinges)
    for edit stiffness in beam.stiffness { stiffness *= F64(1 + rng.below(5)) }
    is_odd = beam.joints.any(joint => joint.is_hinge and joint.support is :fixed)
    if not is_odd and find_weakness(beam) is none { return beam }
  }
}

pub fn any_load(edit rng: random.Rng, beam: Beam) -> Load {
  (a, b) = (500 * rng.below(beam.length() / 500 + 1), 500 * rng.below(beam.length() / 500 + 1))
  size = F64(rng.below(120) - 20)
  supports = beam.joints.filter(joint => joint.is_supported())
  match rng.below(5) {
    0 => :settlement(supports[rng.below(supports.size)].x, size / 10.0)
    1 | 2 => :point(a, size)
    else => spread(min(a, b), max(a, b), size)
  }
}

// The gaps are in millimetres.
pub fn any_axles(
  edit rng: random.Rng,
  most: Int = 3,
  least_gap: Mm = 700,
  most_gap: Mm = 4699,
) -> List<Axle> {
  var axles = List<Axle>(), behind = 0
  for _ in 0..=rng.below(most) {
    axles.push(Axle { weight: F64(20 + rng.below(200)), behind })
    behind += least_gap + rng.below(most_gap - least_gap + 1)
  }

  axles
}

pub type Traffic = vehicle | lane | both

// Beside a lane load, standing loads often lift, so the peaks aren't always where they usually are.
pub fn any_case(edit rng: random.Rng, beam: Beam, traffic: Traffic) -> Case {
  vehicle = Vehicle { name: "Any", axles: any_axles(edit rng) }
  if traffic is :vehicle {
    loads = List.filled_by(rng.below(3), _ => any_load(edit rng, beam))
    return Case { name: "Any", loads, vehicle }
  }

  Case {
    name: "Any",
    loads: List.filled_by(rng.below(4), _ => any_load(edit rng, beam).times(F64(rng.below(3) - 1))),
    vehicle: if traffic is :both { vehicle } else { none },
    lane: F64(1 + rng.below(80)),
  }
}

pub fn any_heading(edit rng: random.Rng) -> Heading {
  if rng.below(2) == 0 { :right } else { :left }
}

// It can be up to 10 m off either end.
pub fn any_front(edit rng: random.Rng, beam: Beam) -> Mm {
  rng.below(beam.length() + 20_000) - 10_000
}

pub fn any_placement(edit rng: random.Rng, beam: Beam) -> Placement {
  Placement { front: any_front(edit rng, beam), heading: any_heading(edit rng) }
}
