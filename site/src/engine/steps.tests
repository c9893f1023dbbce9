import random
import ./beam { Joint }
import ./cases { Axle, Heading, Placement, Vehicle }
import ./outcome { Job }
import ./report { Bridge, Extreme, Report, Scenario }
import ./response { Effect, Query }
import ./samples { any_beam, any_load, beam_of }

test "the usual step is round, and a short span doesn't make it tiny" {
  expect usual_step(beam_of([10], [:pin, :roller]), []) == 20
  expect usual_step(beam_of([30, 30, 30, 30], [:pin, :pin, :pin, :pin, :pin]), []) == 200
  expect usual_step(beam_of([120, 120, 1], [:pin, :pin, :pin, :free]), []) == 100
}

fn any_case(edit rng: random.Rng, beam: Beam) -> Case {
  var axles = List<Axle>(), behind = 0
  for _ in 0..=rng.below(3) {
    axles.push(Axle { weight: F64(20 + rng.below(200)), behind })
    behind += 700 + rng.below(4000)
  }

  loads = List.filled_by(rng.below(3), _ => any_load(edit rng, beam))
  Case { name: "Any", loads, vehicle: Vehicle { name: "Any", axles } }
}

fn solved(bridge: Bridge) -> Report {
  :solved(report) =
    Job(bridge, []).run() else panic("a supported beam of ordinary proportions is solved")
  report
}

fn any_report(edit rng: random.Rng) -> Report {
  beam = any_beam(edit rng)
  cases: List<Case> = [any_case(edit rng, beam)]
  solved(Bridge(beam, cases, usual_step(beam, cases)))
}

fn any_scenario(edit rng: random.Rng, beam: Beam) -> Scenario {
  front = rng.below(beam.length() + 20_000) - 10_000
  heading: Heading = if rng.below(2) == 0 { :right } else { :left }
  Scenario { case: 0, placement: Placement { front, heading } }
}

fn biggest(report: Report, effect: Effect) -> F64 {
  var size = 0.0
  for query in report.queries {
    if query.effect == effect {
      size = max(size, report.extreme(query, :all)?.reading.value.abs() else 0.0)
    }
  }

  size
}

// The harm here is a peak that falls between two steps, which no proof about the steps would see.
test "no position between the steps beats an extreme by 0.1% of the beam's biggest" {
  set_time_limit(120s)
  var rng = random.new(each(0..25))
  report = any_report(edit rng)
  slack = Effect.all.map(effect => 0.001 * biggest(report, effect))
  for _ in 0..200 {
    response = report.replay(any_scenario(edit rng, report.frame.beam)) else panic("it balances")
    for query in report.queries {
      extreme = report.extreme(query, :all) else panic("it was asked")
      expect query.sense.score(response.read(query).value)
        <= query.sense.score(extreme.reading.value) + slack[Int(query.effect)]
    }
  }
}

// A step can be long for a span because it was typed, or because the rest of the beam is long.
fn any_coarse_report(edit rng: random.Rng, beam: Beam) -> Report {
  var whole = beam, step = 100 + rng.below(9901)
  cases: List<Case> = [any_case(edit rng, beam)]
  if rng.below(2) == 0 {
    whole = Beam {
      joints: beam.joints + [Joint { x: beam.length() + 500_000, support: :roller, name: "Z" }],
      stiffness: beam.stiffness + [1e9],
    }

    step = usual_step(whole, cases)
  }

  solved(Bridge(whole, cases, step))
}

fn biggest_alike(extremes: [Extreme], query: Query) -> F64 {
  var size = 0.0
  for it in extremes {
    if it.query.effect == query.effect and it.query.over == query.over {
      size = max(size, it.reading.value.abs())
    }
  }

  size
}

// Each span is judged by its own figures, since a long one's would hide any miss in a short one.
test "whatever the step, no position beats an extreme by 0.5% of its own span's biggest" {
  set_time_limit(120s)
  var rng = random.new(each(0..30))
  beam = any_beam(edit rng)
  report = any_coarse_report(edit rng, beam)
  extremes = report.queries.map(query => report.extreme(query, :all) else panic("it was asked"))
  slacks = extremes.map(it => 1e-6 + 0.005 * biggest_alike(extremes, it.query))
  for _ in 0..200 {
    response = report.replay(any_scenario(edit rng, beam)) else panic("it balances")
    for i, extreme in extremes {
      sense = extreme.query.sense
      expect sense.score(response.read(extreme.query).value)
        <= sense.score(extreme.reading.value) + slacks[i]
    }
  }
}
