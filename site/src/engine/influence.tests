import random
import ./beam { Stretch, Support }
import ./macaulay { model_of }
import ./samples { any_beam, beam_of, spread }

fn ends_for(beam: Beam, effect: Effect, sense: Sense, station: Station) -> List<(Mm, Mm)> {
  Influence(Frame(beam), effect, station).lengths(sense, beam).parts.map(it => (it.from, it.to))
}

test "near a pier, the lengths that sag a section start at L√(5 − 4L/x)" {
  beam = beam_of([20, 20], [:pin, :roller, :roller])
  expect ends_for(beam, :moment, :highest, Station { x: 18_000 }) == [(14_907, 20_000)]
  expect ends_for(beam, :moment, :lowest, Station { x: 18_000 }) == [(0, 14_907), (20_000, 40_000)]
  expect ends_for(beam, :moment, :highest, Station { x: 16_000 }) == [(0, 20_000)]
}

test "each side of a fixed support has its own lengths" {
  beam = beam_of([10, 10], [:pin, :fixed, :roller])
  expect ends_for(beam, :moment, :lowest, Station { x: 10_000, reads_left: true }) == [(0, 10_000)]
  expect ends_for(beam, :moment, :lowest, Station { x: 10_000 }) == [(10_000, 20_000)]
}

// The stiffnesses differ by nearly as much as the solver will take, which makes rounding worst.
test "a length that makes no difference stays unloaded, however the stiffness varies" {
  support: Support = each(Support.roller, :spring(300.0))
  var beam = beam_of([24, 42, 24], [:pin, support, support, support], [33_000, 57_000])
  beam.stiffness[each(0..5)] *= each(1.0, 1e-5, 1e6)
  expect ends_for(beam, :moment, :lowest, Station { x: 24_000 }) == [(24_000, 57_000)]
  expect ends_for(beam, :moment, :highest, Station { x: 45_000 }) == [(33_000, 57_000)]
  expect ends_for(beam, :reaction, :lowest, Station { x: 0 }) == [(24_000, 57_000)]
  expect ends_for(beam, :reaction, :highest, Station { x: 0 }) == [(0, 24_000)]
  expect ends_for(beam, :deflection, :highest, Station { x: 33_000 }).all(it => it.1 <= 57_000)
  for sense in [Sense.highest, :lowest] {
    for x in [0, 33_000, 57_000, 90_000] {
      expect ends_for(beam, :moment, sense, Station { x }).is_empty()
    }

    expect ends_for(beam, :deflection, sense, Station { x: 0 }).is_empty()
  }
}

test "a total's lengths stop at a hinge too, and all the supports together never lift" {
  support: Support = each(Support.roller, :spring(300.0))
  var beam = beam_of([24, 42, 24], [:pin, support, support, support], [33_000, 57_000])
  beam.stiffness[each(0..5)] *= each(1.0, 1e-5, 1e6)
  for (to, loaded_to) in [(24_000, 57_000), (90_000, 90_000)] {
    influence = Influence.of_supports(Frame(beam), Stretch { from: 0, to })
    expect influence.lengths(:highest, beam).parts == [Stretch { from: 0, to: loaded_to }]
    expect influence.lengths(:lowest, beam).parts.is_empty()
  }
}

fn by_macaulay(beam: Beam, loads: [Load], effect: Effect, station: Station) -> F64 {
  x = station.x
  side = if station.reads_left {
    Stretch { from: 0, to: x }
  } else {
    Stretch { from: x, to: x + 1 }
  }

  model_of(beam, loads).values_at(effect, x, side)[0]
}

test "by Macaulay's method, a load does harm on the lengths and nowhere else" (seed: u32) {
  set_time_limit(120s)
  var rng = random.new(seed)
  beam = any_beam(edit rng)
  effect = Effect.all[rng.below(4)]
  joints = beam.joints.filter(it => effect is not :reaction or it.is_supported())
  x = if effect is :reaction or rng.below(2) == 0 {
    joints[rng.below(joints.size)].x
  } else {
    rng.below(beam.length())
  }

  station = Station { x, reads_left: x == beam.length() or (x > 0 and rng.below(2) == 0) }
  influence = Influence(Frame(beam), effect, station)
  for sense in [Sense.highest, :lowest] {
    parts = influence.lengths(sense, beam).parts
    loaded = by_macaulay(beam, parts.map(it => spread(it.from, it.to, 1.0)), effect, station)
    expect (sense.score(loaded) - influence.harm(sense)).abs() <= 1e-6 * (1.0 + loaded.abs())

    // Each of these is the start of a millimetre to try, and none is split by an end.
    near_ends = parts.flat_map(it => [it.from - 1, it.from, it.to - 1, it.to])
    for at in near_ends + List.filled_by(30, _ => rng.below(beam.length())) {
      if at < 0 or at >= beam.length() { continue }
      harm = sense.score(by_macaulay(beam, [spread(at, at + 1, 1000.0)], effect, station))
      expect if parts.any(it => it.from <= at < it.to) { harm > -1e-6 } else { harm < 1e-6 }
    }
  }
}
