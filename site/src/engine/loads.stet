// What a beam carries. Forces are in kN, and are positive downward.
import ./beam { Mm, Stretch, metres }

pub type Load =
  | point(x: Mm, force: F64)
  // The intensity is in kN/m.
  | spread(over: Stretch, intensity: F64)
  // The support at x sinks by `drop` millimetres.
  | settlement(x: Mm, drop: F64)

pub fn Load.times(self, factor: F64) -> Load {
  match self {
    :point(x, force) => :point(x, force * factor)
    :spread(over, intensity) => :spread(over, intensity * factor)
    :settlement(x, drop) => :settlement(x, drop * factor)
  }
}

pub fn Load.force(self) -> F64 {
  match self {
    :point(_, force) => force
    :spread(over, intensity) => intensity * metres(over.length())
    :settlement(_, _) => 0.0
  }
}

// The clockwise moment about the beam's left end, in kN·m.
pub fn Load.moment(self) -> F64 {
  match self {
    :point(x, force) => force * metres(x)
    :spread(over, _) => @force() * metres(over.from + over.to) / 2.0
    :settlement(_, _) => 0.0
  }
}
