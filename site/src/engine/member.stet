// One straight member of the beam, as the stiffness method sees it.
import ./beam { Mm, Stretch, metres }
import ./loads { Load }

// A value for each of a member's four movements: the drop and the clockwise turn of its left end,
// and then those of its right end.
pub type Ends = [F64; 4]

// `unknowns` says where those four movements are among the whole beam's.
pub data Member { over: Stretch, stiffness: F64, unknowns: [Size; 4] }

// The forces at the ends that it takes to move them so.
pub fn Member.forces_for(self, moved: Ends) -> Ends {
  length = metres(@over.length())
  chord = (moved[2] - moved[0]) / length
  (left_turn, right_turn) = (moved[1] - chord, moved[3] - chord)
  left = @stiffness / length * (4.0 * left_turn + 2.0 * right_turn)
  right = @stiffness / length * (2.0 * left_turn + 4.0 * right_turn)
  shear = (left + right) / length
  [shear, left, -shear, right]
}

pub fn Member.ends_in(self, movements: [F64]) -> Ends {
  [
    movements[@unknowns[0]],
    movements[@unknowns[1]],
    movements[@unknowns[2]],
    movements[@unknowns[3]],
  ]
}

// The loads at the ends that stand in for those between them. A point load that's exactly on a
// joint belongs to that joint, and not to either member.
pub fn Member.equivalent_loads(self, loads: [Load]) -> Ends {
  var total: Ends = [0.0; 4]
  for load in loads {
    match load {
      :point(x, force) if @over.from < x < @over.to => @share_out(edit total, F64(x), force)
      :spread(over, intensity) => {
        (from, to) = (max(over.from, @over.from), min(over.to, @over.to))
        if from < to { @share_out_spread(edit total, from, to, intensity) }
      }
      else => continue
    }
  }

  total
}

// The shares are cubics in x, which two Gauss points add up exactly.
fn Member.share_out_spread(self, edit total: Ends, from: Mm, to: Mm, intensity: F64) {
  middle = F64(from + to) / 2.0
  offset = F64(to - from) / 12.0.sqrt()
  half = intensity * metres(to - from) / 2.0
  @share_out(edit total, middle - offset, half)
  @share_out(edit total, middle + offset, half)
}

fn Member.share_out(self, edit total: Ends, x: F64, force: F64) {
  length = metres(@over.length())
  a = (x - F64(@over.from)) / F64(@over.length())
  b = 1.0 - a
  total[0] += force * b * b * (1.0 + 2.0 * a)
  total[1] += force * length * a * b * b
  total[2] += force * a * a * (1.0 + 2.0 * b)
  total[3] -= force * length * a * a * b
}
