// The lengths of the beam that a lane load stands on.
import ./beam { Mm, Stretch }

// They go from left to right with a gap between each two, so nothing is loaded twice, and there's
// just one way to write them.
pub type Lengths { pub readonly parts: List<Stretch> }
  claim are_apart(@parts)

spec fn are_apart(parts: [Stretch]) -> Bool {
  (every part in parts { 0 <= part.from < part.to }) and every later in 0..parts.size {
    every earlier in 0..later { parts[earlier].to < parts[later].from }
  }
}

pub const nowhere = Lengths { parts: [] }

pub type Misfit = overlap(Stretch, Stretch) | off_the_beam(Stretch)

// The parts can come in any order, and those that touch are joined.
pub fn Lengths.of(parts: [Stretch], beam_length: Mm) -> Lengths fails Misfit {
  require parts.all(part => part.from < part.to)

  claim if succeeds { result.fit(beam_length) }

  var joined = List<Stretch>()
  for part in parts.sorted_by(it => it.from) {
    if part.from < 0 or part.to > beam_length { fail Misfit.off_the_beam(part) }
    match joined.last() {
      some(last) if part.from < last.to => fail Misfit.overlap(last, part)
      some(last) if part.from == last.to => joined[joined.size - 1].to = part.to
      else => joined.push(part)
    }
  }

  Lengths { parts: joined }
}

pub fn Lengths.fit(self, beam_length: Mm) -> Bool { @parts.all(part => part.to <= beam_length) }

pub fn Lengths.total(self) -> Mm { @parts.sum(part => part.length()) }
