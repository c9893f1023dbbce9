// The lengths of the beam that a lane load stands on.
import ./beam { Mm, Stretch }

// They go from left to right with a gap between each two, so nothing is loaded twice, and there's
// just one way to write them.
pub type Lengths { pub readonly parts: List<Stretch> }
  claim are_apart(@parts)

spec fn are_apart(parts: [Stretch]) -> Bool {
  (every part in parts { 0 <= part.from < part.to }) and every later in 0..parts.size {
    every earlier in 0..later { parts[earlier].to < parts[later].from }
  }
}

pub const nowhere = Lengths { parts: [] }

pub type Misfit = overlap(Stretch, Stretch) | off_the_beam(Stretch)

// The parts can come in any order, and those that touch are joined.
pub fn Lengths.of(parts: [Stretch], beam_length: Mm) -> Lengths fails Misfit {
  require parts.all(part => part.from < part.to)

  claim if succeeds { result.fit(beam_length) }

  // Nothing is loaded that wasn't asked for, and nothing is dropped.
  claim if succeeds {
    every x: Int { take_in(result.parts, x) == take_in(parts, x) }
  }

  // Lengths that the sheet names are never refused.
  claim if are_apart(parts) and parts.all(part => part.to <= beam_length) { succeeds }

  var joined = List<Stretch>()
  in_order = parts.sorted_by(it => it.from)
  for at, part in in_order {
    invariant every x: Int { take_in(joined, x) == take_in(in_order[..at], x) }
    invariant if at == 0 { joined.is_empty() } else { joined.last()?.to == in_order[at - 1].to }

    if part.from < 0 or part.to > beam_length { fail Misfit.off_the_beam(part) }
    match joined.last() {
      some(last) if part.from < last.to => fail Misfit.overlap(last, part)
      some(last) if part.from == last.to => joined[joined.size - 1].to = part.to
      else => joined.push(part)
    }
  }

  Lengths { parts: joined }
}

// Whether one of them has the millimetre that starts at x.
spec fn take_in(parts: [Stretch], x: Int) -> Bool {
  any part in parts { part.from <= x < part.to }
}

pub fn Lengths.fit(self, beam_length: Mm) -> Bool { @parts.all(part => part.to <= beam_length) }

pub fn Lengths.total(self) -> Mm { @parts.sum(part => part.length()) }
