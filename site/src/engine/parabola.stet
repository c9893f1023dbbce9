// A parabola, which stands in for a smooth curve over a short length.
import ./beam { Mm, Stretch }

// `slope` is that of its chord, for each millimetre.
pub type Parabola { pub readonly over: Stretch, start: F64, slope: F64, bend: F64 }

// The one that has these values at the start, the middle and the end of the length.
pub fn Parabola.new(over: Stretch, start: F64, middle: F64, end: F64) -> Parabola {
  (near, far) = (F64(over.middle() - over.from), F64(over.to - over.middle()))
  slope = if over.length() < 1 { 0.0 } else { (end - start) / (near + far) }
  bend = if over.length() < 2 { 0.0 } else { (middle - start - slope * near) / (near * far) }
  Parabola { over, start, slope, bend }
}

pub fn Parabola.at(self, x: Mm) -> F64 {
  @start + F64(x - @over.from) * (@slope + @bend * F64(@over.to - x))
}

// Where in its length it's highest.
pub fn Parabola.summit(self) -> Mm {
  if not (@bend > 0.0) {
    return if @slope > 0.0 { @over.to } else { @over.from }
  }

  x = (F64(@over.from + @over.to) + @slope / @bend) / 2.0
  x.round().to_int_clamped(@over.from, @over.to)
}
