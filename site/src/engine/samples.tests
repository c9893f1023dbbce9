// Beams for the engine's tests.
import ./beam { Beam, Joint, Mm, Stretch, Support }
import ./loads { Load }

pub const stiffness = 100_000.0

// Spans are in metres here, and hinges in millimetres.
pub fn beam_of(spans: [Int], supports: [Support], hinges: [Mm] = []) -> Beam {
  var joints = List<Joint>()
  for i, support in supports {
    x = spans[..i].sum() * 1000
    joints.push(Joint { x, support, is_hinge: hinges.has(x), name: "{Char(u8(65 + i))}" })
  }

  for x in hinges {
    if not joints.any(joint => joint.x == x) { joints.push(Joint { x, is_hinge: true }) }
  }

  joints.sort_by(joint => joint.x)
  Beam { stiffness: List.filled(joints.size - 1, stiffness), joints }
}

pub fn spread(from: Mm, to: Mm, intensity: F64) -> Load { :spread(Stretch { from, to }, intensity) }

pub fn are_near(found: [F64], expected: [F64], tolerance: F64 = 1e-6) -> Bool {
  found.size == expected.size
    and every i in 0..found.size { (found[i] - expected[i]).abs() <= tolerance }
}
