// A cubic curve over a length of the beam, which can say where it's above and below zero.
import ./beam { Mm, Stretch, metres }
import ./member { Ends }

// `points` are its Bézier points. The curve never leaves their range, and its mean is theirs.
pub data Arc { over: Stretch, points: [F64; 4] }

// The one that has these heights and slopes at its ends.
pub fn Arc.new(over: Stretch, ends: Ends) -> Arc {
  third = metres(over.length()) / 3.0
  Arc { over, points: [ends[0], ends[0] + ends[1] * third, ends[2] - ends[3] * third, ends[2]] }
}

pub fn Arc.plus(self, ends: Ends) -> Arc {
  var sum = Arc(@over, ends)
  for i, point in @points { sum.points[i] += point }
  sum
}

pub fn Arc.split(self, x: Mm) -> (Arc, Arc) {
  share = F64(x - @over.from) / F64(@over.length())
  [a, b, c, d] = @points
  (ab, bc, cd) = (mix(a, b, share), mix(b, c, share), mix(c, d, share))
  (abc, bcd) = (mix(ab, bc, share), mix(bc, cd, share))
  at_x = mix(abc, bcd, share)
  (
    Arc { over: Stretch { from: @over.from, to: x }, points: [a, ab, abc, at_x] },
    Arc { over: Stretch { from: x, to: @over.to }, points: [at_x, bcd, cd, d] },
  )
}

fn mix(a: F64, b: F64, share: F64) -> F64 { a * (1.0 - share) + b * share }

// A length over which a curve keeps to one side of zero, and the area that it makes there.
pub data Lobe { over: Stretch, area: F64 }

// Adds them from left to right. Heights within `noise` count as zero, and make no lobe. A
// millimetre in which the curve crosses zero goes with the side that has more of it.
pub fn Arc.add_lobes(self, edit lobes: List<Lobe>, noise: F64) {
  rises = @points.any(point => point > noise)
  falls = @points.any(point => point < -noise)
  if rises and falls and @over.length() > 1 {
    (left, right) = @split(@over.middle())
    left.add_lobes(edit lobes, noise)
    right.add_lobes(edit lobes, noise)
  } else if (rises or falls) and @over.length() > 0 {
    lobes.push(Lobe { over: @over, area: @points.sum() / 4.0 * metres(@over.length()) })
  }
}
