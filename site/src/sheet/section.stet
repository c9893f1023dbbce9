// Reads the diagrams at one section of the beam.
import ../engine/beam { Beam, Mm }
import ../engine/envelope { Station, sample }
import ../engine/response { Response }
import ./plot { Diagram }
import ./wording { figure }

// The section that's meant by pointing a share of the way along: a joint if one is close, and
// otherwise a round distance.
pub fn section_near(beam: Beam, share: F64) -> Mm {
  x = (share * F64(beam.length())).round().to_int_clamped(0, beam.length())
  if beam.joints.first_where(joint => (joint.x - x).abs() <= beam.length() / 200) is some(joint) {
    return joint.x
  }

  grain = if beam.length() < 10_000 { 10 } else { 100 }
  min((x + grain / 2) / grain * grain, beam.length())
}

// Where the curve jumps, this gives both sides.
pub fn value_at(diagram: Diagram, response: Response, beam: Beam, x: Mm) -> Text {
  sides = [Station { x, reads_left: x > 0 }, Station { x, reads_left: x == beam.length() }]
  figures = sample(response, diagram.curve, sides).map(value => figure(diagram.effect, value))
  if figures[0] == figures[1] { figures[0] } else { "{figures[0]} left, {figures[1]} right" }
}
