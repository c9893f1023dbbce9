import random
import ./samples { any_beam, are_near, beam_of }

test "on two spans, the worst at 18 m and at the pier are as worked out by hand" {
  frame = Frame(beam_of([20, 20], [:pin, :roller, :roller]))
  harm = harm_at(frame, :moment, Station { x: 18_000 })
  expect are_near([harm.up, harm.down], [22.0 / 9.0, 265.0 / 9.0])

  reactions = Chart(frame, :reaction)
  expect are_near(reactions.cells(:highest).map(cell => cell.most), [8.75, 25.0, 8.75])
  expect are_near(reactions.cells(:lowest).map(cell => cell.most), [1.25, 0.0, 1.25])
}

test "the chart is within 0.01% of its member's most, at any section" (seed: u32) {
  set_time_limit(120s)
  var rng = random.new(seed)
  frame = Frame(any_beam(edit rng))
  effect = [Effect.shear, :moment, :deflection][rng.below(3)]
  chart = Chart(frame, effect)
  for member in frame.members {
    (from, to) = (member.over.from, member.over.to)
    ups = chart.cells(:highest).filter(it => from <= it.curve.over.from < to)
    downs = chart.cells(:lowest).filter(it => from <= it.curve.over.from < to)
    expect ups.sum(cell => cell.curve.over.length()) == to - from
    slack = 0.000_1 * ((ups + downs).max_by(cell => cell.most.ordered_bits())?.most else 0.0)
    for i, up in ups {
      x = up.curve.over.from + rng.below(up.curve.over.length())
      harm = harm_at(frame, effect, Station { x })
      expect are_near([up.curve.at(x), downs[i].curve.at(x)], [harm.up, harm.down], slack)
      expect harm.up <= up.most + slack and harm.down <= downs[i].most + slack
    }
  }
}
