fn stretches(ends: [(Mm, Mm)]) -> List<Stretch> { ends.map(((from, to)) => Stretch { from, to }) }

test "lengths are put in order, and those that touch are one" {
  expect Lengths.of(stretches([(7, 10), (2, 4), (0, 2), (5, 6)]), 10).parts
    == stretches([(0, 4), (5, 6), (7, 10)])
  expect Lengths.of([], 10) == nowhere
}

test "any three lengths are refused just if they load a place twice or leave the beam" {
  var all = List<Stretch>()
  for from in -1..5 {
    for to in from + 1..=5 { all.push(Stretch { from, to }) }
  }

  for a in all {
    for b in all {
      for c in all {
        times = List.filled_by(6, i => [a, b, c].count(it => it.from <= i - 1 < it.to))
        if times.any(it => it > 1) or times[0] > 0 or times[5] > 0 {
          expect Lengths.of([a, b, c], 4) fails _
        } else {
          parts = Lengths.of([a, b, c], 4).parts
          expect List.filled_by(6, i => parts.count(it => it.from <= i - 1 < it.to)) == times
        }
      }
    }
  }
}
