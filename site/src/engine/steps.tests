import random
import ./asking { answer, biggest, solved }
import ./beam { Joint }
import ./report { Extreme, Report, Scenario }
import ./response { Effect, Query, Response }
import ./samples { any_beam, any_case, any_placement, beam_of }

test "the usual step is round, and a short span doesn't make it tiny" {
  expect usual_step(beam_of([10], [:pin, :roller]), []) == 20
  expect usual_step(beam_of([30, 30, 30, 30], [:pin, :pin, :pin, :pin, :pin]), []) == 200
  expect usual_step(beam_of([120, 120, 1], [:pin, :pin, :pin, :free]), []) == 100
}

fn any_response(edit rng: random.Rng, report: Report, over: Beam) -> Response {
  scenario = Scenario { case: 0, placement: any_placement(edit rng, over) }
  report.replay(scenario) else panic("it balances")
}

// The harm here is a peak that falls between two steps, which no proof about the steps would see.
test "no position between the steps beats an extreme by 0.1% of the beam's biggest" {
  set_time_limit(120s)
  var rng = random.new(each(0..25))
  beam = any_beam(edit rng)
  report = solved(beam, any_case(edit rng, beam, :vehicle))
  slack = Effect.all.map(effect => 0.001 * biggest(report, effect))
  for _ in 0..200 {
    response = any_response(edit rng, report, beam)
    for query in report.queries {
      expect query.sense.score(response.read(query).value)
        <= query.sense.score(answer(report, query).reading.value) + slack[Int(query.effect)]
    }
  }
}

// A step can be long for a span because it was typed, or because the rest of the beam is long.
fn any_coarse_report(edit rng: random.Rng, beam: Beam) -> Report {
  step = 100 + rng.below(9901)
  case = any_case(edit rng, beam, :vehicle)
  if rng.below(2) != 0 { return solved(beam, case, step: step) }
  longer = Beam {
    joints: beam.joints + [Joint { x: beam.length() + 500_000, support: :roller, name: "Z" }],
    stiffness: beam.stiffness + [1e9],
  }

  solved(longer, case)
}

fn biggest_alike(extremes: [Extreme], query: Query) -> F64 {
  var size = 0.0
  for it in extremes {
    if it.query.effect == query.effect and it.query.over == query.over {
      size = max(size, it.reading.value.abs())
    }
  }

  size
}

// Each span is judged by its own figures, since a long one's would hide any miss in a short one.
test "whatever the step, no position beats an extreme by 0.5% of its own span's biggest" {
  set_time_limit(120s)
  var rng = random.new(each(0..30))
  beam = any_beam(edit rng)
  report = any_coarse_report(edit rng, beam)
  extremes = report.queries.map(query => answer(report, query))
  slacks = extremes.map(it => 1e-6 + 0.005 * biggest_alike(extremes, it.query))
  for _ in 0..200 {
    response = any_response(edit rng, report, beam)
    for i, extreme in extremes {
      sense = extreme.query.sense
      expect sense.score(response.read(extreme.query).value)
        <= sense.score(extreme.reading.value) + slacks[i]
    }
  }
}
