// Reads the lengths that are typed for a lane load, as the sheet prints them.
import ../engine/beam { Beam, Stretch }
import ../engine/lengths { Lengths }
import ./distances { range }
import ./line { Line, Mistake }

// Reads "0 to 18, 44 to 62 m", with or without "lane on". A blank is "no lane load".
pub fn read_lengths(text: Str, beam: Beam) -> Lengths fails Mistake {
  claim if succeeds { result.fit(beam.length()) }

  var line = Line(1, text), parts = List<Stretch>()
  if line.accept(["no"]) {
    for word in ["lane", "load"] { line.demand(word) }
    line.finish()
  } else if line.accept(["lane"]) {
    line.demand("on")
  }

  while not line.is_done() {
    if not parts.is_empty() { _ = line.accept(["and"]) }
    parts.push(read_part(edit line))
  }

  Lengths.of(parts, beam.length()) catch misfit {
    fail line.blame(0, match misfit {
      :overlap(a, b) => "{range(a)} m and {range(b)} m overlap."
      :off_the_beam(part) =>
        "{range(part)} m leaves the beam, which runs from {range(beam.whole())} m."
    })
  }
}

fn read_part(edit line: Line) -> Stretch {
  first = line.at
  from = line.length(:lane_end)
  line.demand("to")
  to = line.length(:lane_end)
  if from >= to {
    fail line.blame(first, "“{line.text_since(first)}” has to run from left to right.")
  }

  Stretch { from, to }
}
