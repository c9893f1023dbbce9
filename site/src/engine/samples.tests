// Beams for the engine's tests.
import random
import ./beam { Beam, Joint, Mm, Stretch, Support }
import ./loads { Load }
import ./stability { find_weakness }

const usual_stiffness = 100_000.0

// Spans are in metres here, and hinges in millimetres.
pub fn beam_of(spans: [Int], supports: [Support], hinges: [Mm] = []) -> Beam {
  var joints = List<Joint>()
  for i, support in supports {
    x = spans[..i].sum() * 1000
    joints.push(Joint { x, support, is_hinge: hinges.has(x), name: "{Char(u8(65 + i))}" })
  }

  for x in hinges {
    if not joints.any(joint => joint.x == x) { joints.push(Joint { x, is_hinge: true }) }
  }

  joints.sort_by(joint => joint.x)
  Beam { stiffness: List.filled(joints.size - 1, usual_stiffness), joints }
}

pub fn spread(from: Mm, to: Mm, intensity: F64) -> Load { :spread(Stretch { from, to }, intensity) }

pub fn are_near(found: [F64], expected: [F64], tolerance: F64 = 1e-6) -> Bool {
  found.size == expected.size
    and every i in 0..found.size { (found[i] - expected[i]).abs() <= tolerance }
}

// Everything is on a grid of half metres, so that loads often land on joints and on each other.
pub fn any_beam(edit rng: random.Rng) -> Beam {
  kinds: List<Support> = [:pin, :roller, :roller, :free, :fixed, :spring(2000.0)]
  loop {
    spans = List.filled_by(1 + rng.below(4), _ => 1 + rng.below(12))
    supports = List.filled_by(spans.size + 1, _ => kinds[rng.below(kinds.size)])
    hinges = List.filled_by(rng.below(3), _ => 500 + 500 * rng.below(spans.sum() * 2 - 1))
    var beam = beam_of(spans, supports, hinges)
    for edit stiffness in beam.stiffness { stiffness *= F64(1 + rng.below(5)) }
    is_odd = beam.joints.any(joint => joint.is_hinge and joint.support is :fixed)
    if not is_odd and find_weakness(beam) is none { return beam }
  }
}

pub fn any_load(edit rng: random.Rng, beam: Beam) -> Load {
  (a, b) = (500 * rng.below(beam.length() / 500 + 1), 500 * rng.below(beam.length() / 500 + 1))
  size = F64(rng.below(120) - 20)
  supports = beam.joints.filter(joint => joint.is_supported())
  match rng.below(5) {
    0 => :settlement(supports[rng.below(supports.size)].x, size / 10.0)
    1 | 2 => :point(a, size)
    else => spread(min(a, b), max(a, b), size)
  }
}
