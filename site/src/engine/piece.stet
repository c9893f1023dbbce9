// Between one load or joint and the next, the beam's curves are plain polynomials.
import ./beam { Mm, Stretch, metres }

// Each of these is, but for a factor, the gradient of the next. Shear is in kN, and is positive
// where the moment grows to the right. Moment is in kN·m, and is positive when it sags. Deflection
// is in mm, and is positive downward.
pub type Curve = shear | moment | slope | deflection

// The curves' values at a piece's left end.
pub data Start { shear: F64, moment: F64, slope: F64, deflection: F64 }

pub data Piece { over: Stretch, stiffness: F64, intensity: F64, start: Start }

pub fn Piece.value(self, curve: Curve, x: Mm) -> F64 {
  t = metres(x - @over.from)
  (w, v, m) = (@intensity, @start.shear, @start.moment)
  match curve {
    :shear => v - w * t
    :moment => m + t * (v - w * t / 2.0)
    :slope => @start.slope - t * (m + t * (v / 2.0 - w * t / 6.0)) / @stiffness
    :deflection => {
      bending = t * t * (m / 2.0 + t * (v / 6.0 - w * t / 24.0)) / @stiffness
      @start.deflection + 1000.0 * (@start.slope * t - bending)
    }
  }
}

// The values at the right end, where the next piece starts.
pub fn Piece.end(self) -> Start {
  Start {
    shear: @value(:shear, @over.to),
    moment: @value(:moment, @over.to),
    slope: @value(:slope, @over.to),
    deflection: @value(:deflection, @over.to),
  }
}

// The places inside the piece where the moment or the deflection has a peak.
pub fn Piece.turning_points(self) -> List<Mm> {
  no_shear = @zeros(:shear, [])
  no_shear + @zeros(:slope, @zeros(:moment, no_shear))
}

// A curve crosses zero at most once between one of its own turns and the next.
fn Piece.zeros(self, curve: Curve, turns: [Mm]) -> List<Mm> {
  var zeros = List<Mm>(), from = @over.from
  for i in 0..=turns.size {
    to = turns.get(i) else @over.to
    if @is_negative(curve, from) != @is_negative(curve, to) { zeros.push(@bisect(curve, from, to)) }
    from = to
  }

  zeros
}

fn Piece.is_negative(self, curve: Curve, x: Mm) -> Bool { @value(curve, x) < 0.0 }

// Finds the crossing to the nearest millimetre.
fn Piece.bisect(self, curve: Curve, from: Mm, to: Mm) -> Mm {
  starts_negative = @is_negative(curve, from)
  var low = from, high = to
  while high - low > 1 {
    middle = (low + high) / 2
    if @is_negative(curve, middle) == starts_negative { low = middle } else { high = middle }
  }

  if @value(curve, low).abs() <= @value(curve, high).abs() { low } else { high }
}
