import random
import ./asking { ask }
import ./beam { Beam }
import ./macaulay { model_of }
import ./samples { any_beam, any_load, are_near, beam_of, spread }

fn response_of(beam: Beam, loads: [Load]) -> Response {
  respond(Frame(beam), loads) else panic("the reactions don't balance")
}

fn reads(response: Response, effect: Effect, sense: Sense, from: Mm, to: Mm) -> (Mm, F64) {
  reading = response.read(ask(effect, sense, from, to))
  (reading.x, reading.value.round_to(3))
}

test "a simple span under a uniform load has wL/2, wL²/8 and 5wL⁴/384EI" {
  response = response_of(beam_of([10], [:pin, :roller]), [spread(0, 10_000, 12.0)])
  expect reads(response, :shear, :highest, 0, 10_000) == (0, 60.0)
  expect reads(response, :shear, :lowest, 0, 10_000) == (10_000, -60.0)
  expect reads(response, :moment, :highest, 0, 10_000) == (5000, 150.0)
  expect reads(response, :deflection, :highest, 0, 10_000) == (5000, 15.625)
}

test "two spans sag by 9wL²/128 at 3L/8, and each span's shear stops at the pier" {
  response = response_of(beam_of([8, 8], [:pin, :roller, :roller]), [spread(0, 16_000, 10.0)])
  expect reads(response, :moment, :highest, 0, 8000) == (3000, 45.0)
  expect reads(response, :moment, :lowest, 0, 16_000) == (8000, -80.0)
  expect reads(response, :shear, :highest, 0, 8000) == (0, 30.0)
  expect reads(response, :shear, :highest, 8000, 8000) == (8000, 50.0)
  expect reads(response, :shear, :lowest, 8000, 8000) == (8000, -50.0)
  expect reads(response, :reaction, :highest, 0, 16_000) == (8000, 100.0)
  expect reads(response, :reaction, :highest, 16_000, 16_000) == (16_000, 30.0)
}

test "a load on a cantilever's tip gives PL and PL³/3EI" {
  response = response_of(beam_of([3], [:free, :fixed]), [:point(0, 100.0)])
  expect reads(response, :shear, :largest, 0, 3000) == (3000, -100.0)
  expect reads(response, :moment, :lowest, 0, 3000) == (3000, -300.0)
  expect reads(response, :deflection, :highest, 0, 3000) == (0, 9.0)
}

test "a span that's bent into an S has both of its deflection's peaks found" {
  beam = beam_of([2, 10, 2], [:free, :pin, :roller, :free])
  response = response_of(beam, [:point(0, 100.0), :point(14_000, -100.0)])
  expect reads(response, :deflection, :lowest, 2000, 12_000) == (4113, -3.208)
  expect reads(response, :deflection, :highest, 2000, 12_000) == (9887, 3.208)
}

test "any beam's reactions, curves and extremes agree with Macaulay's method" (seed: u32) {
  var rng = random.new(seed)
  beam = any_beam(edit rng)
  loads = List.filled_by(rng.below(6), _ => any_load(edit rng, beam))
  (response, model) = (response_of(beam, loads), model_of(beam, loads))
  expect are_near(response.balance.reactions.map(it => it.force), model.reactions, 1e-3)

  for piece in response.pieces {
    for x in [piece.over.from, piece.over.to - 137] {
      found = [piece.value(:shear, x), piece.value(:moment, x), piece.value(:deflection, x)]
      expect are_near(found, [model.shear(x), model.moment(x), model.deflection(x)], 1e-3)
    }
  }

  for span in beam.spans() {
    xs = List.filled_by(40, i => span.from + span.length() * i / 40)
    for sense in Sense.all {
      moment = response.read(Query { effect: :moment, sense, over: span })
      expect xs.all(x => sense.score(model.moment(x)) <= sense.score(moment.value) + 1e-3)
      deflection = response.read(Query { effect: :deflection, sense, over: span })
      expect are_near([deflection.value], [model.deflection(deflection.x)], 1e-3)
      expect xs.all(x => sense.score(model.deflection(x)) <= sense.score(deflection.value) + 1e-3)
    }
  }
}

// Loads and joints are half a metre apart, so a grid of an eighth lands on each and between them.
test "any length or section reads a value that's there, and none there is worse" (seed: u32) {
  var rng = random.new(seed)
  beam = any_beam(edit rng)
  loads = List.filled_by(rng.below(6), _ => any_load(edit rng, beam))
  (response, model) = (response_of(beam, loads), model_of(beam, loads))
  (a, b) = (250 * rng.below(beam.length() / 250 + 1), 250 * rng.below(beam.length() / 250 + 1))
  joint = beam.joints[rng.below(beam.joints.size)].x
  for (from, to) in [
    (min(a, b), max(a, b)),
    (min(a, joint), max(a, joint)),
    (a, a),
    (joint, joint),
  ] {
    over = Stretch { from, to }
    grid = List.filled_by((to - from) / 125 + 1, i => from + 125 * i)
    for effect in Effect.all {
      values = grid.flat_map(x => model.values_at(effect, x, over))
      if values.is_empty() { continue }
      readings = [Sense.highest, :lowest, :largest].map(sense => response.read(Query {
        effect,
        sense,
        over,
      }))

      for reading in readings {
        there = model.values_at(effect, reading.x, over)
        expect there.any(value => are_near([value], [reading.value], 1e-3))
      }

      (highest, lowest, largest) = (readings[0].value, readings[1].value, readings[2].value)
      expect values.all(value => lowest - 1e-3 <= value <= highest + 1e-3)
      expect are_near([largest.abs()], [max(highest, -lowest)])
    }
  }
}

test "a total adds up the supports in its length, with those at its ends, and no others" (
  seed: u32,
) {
  var rng = random.new(seed)
  beam = any_beam(edit rng)
  loads = List.filled_by(rng.below(6), _ => any_load(edit rng, beam))
  (response, model) = (response_of(beam, loads), model_of(beam, loads))
  ends = beam.joints.flat_map(joint => [joint.x - 1, joint.x, joint.x + 1])
  for _ in 0..10 {
    (a, b) = (ends[rng.below(ends.size)], ends[rng.below(ends.size)])
    over = Stretch { from: min(a, b), to: max(a, b) }
    for sense in Sense.all {
      total = response.read(Query { effect: :reaction, sense, over, adds_up: true })
      expect are_near([total.value], [model.total_reaction(over)], 1e-3)
    }
  }
}
