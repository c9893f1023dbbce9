import random
import ./asking { answer, ask, ask_total, biggest, solved }
import ./beam { Beam, Stretch }
import ./cases { Axle, Vehicle, waiting }
import ./envelope { Station }
import ./influence { Influence }
import ./macaulay { model_of }
import ./report { Bridge, Extreme, Report, Scenario }
import ./response { Effect, Sense }
import ./samples {
  Traffic, any_beam, any_case, any_front, any_heading, any_placement, are_near, beam_of, spread,
}
import ./steps { usual_step }

fn parts_of(extreme: Extreme) -> List<Stretch> {
  extreme.scenario.lengths?.parts else panic("the case has a lane load")
}

test "the envelope has the worst lengths for each of its sections" {
  case = Case { name: "Both", loads: [spread(0, 40_000, 1.0)], lane: 9.0 }
  report = solved(beam_of([20, 20], [:pin, :roller, :roller]), case)
  at = report.stations.find(Station { x: 18_000 }) else panic("there are 120 in a span")
  moment = report.envelope(:all).moment
  expect are_near([moment.low[at], moment.high[at]], [-27.0 - 265.0, -27.0 + 22.0])
}

test "of two mirror images the first is named, and a vehicle that does no harm is off the beam" {
  axles: List<Axle> = [Axle { weight: 50.0, behind: 0 }, Axle { weight: 150.0, behind: 4000 }]
  case = Case { name: "Both", vehicle: Vehicle { name: "Cart", axles }, lane: each(0.0, 3.0, 90.0) }
  report = solved(beam_of([each(10, 13, 31)], [:pin, :roller]), case)
  length = report.frame.beam.length()
  expect answer(report, ask(:moment, :highest, 0, length)).scenario.placement?.heading == :right
  expect answer(report, ask(:reaction, :lowest, 0, 0)).scenario
    == Scenario { case: 0, placement: waiting, lengths: nowhere }
}

// Sections and lengths all over the beam, which the usual queries leave out.
fn any_queries(edit rng: random.Rng, beam: Beam) -> List<Query> {
  var queries = List<Query>()
  for effect in [Effect.shear, :moment, :deflection] {
    (a, b) = (500 * rng.below(beam.length() / 500 + 1), rng.below(beam.length() + 1))
    for sense in Sense.all {
      queries.extend([ask(effect, sense, a, a), ask(effect, sense, min(a, b), max(a, b))])
    }
  }

  queries + [ask(:reaction, :lowest, 0, beam.length())]
}

fn any_report(edit rng: random.Rng, traffic: Traffic) -> Report {
  beam = any_beam(edit rng)
  case = any_case(edit rng, beam, traffic)
  solved(beam, case, queries: any_queries(edit rng, beam))
}

// The slow model: a load on each short length is solved by itself, by Macaulay's method, and those
// that do harm are added up. It knows nothing of influence lines.
test "no other lengths make an extreme worse at its section, and none of its own are idle" (
  seed: u32,
) {
  set_time_limit(120s)
  var rng = random.new(seed)
  report = any_report(edit rng, if rng.below(4) == 0 { :both } else { :lane })
  (beam, case) = (report.frame.beam, report.cases[0])
  lane = case.lane else panic("it has one")
  strips = List.filled_by(beam.length() / 250, i => Stretch { from: 250 * i, to: 250 * i + 250 })
  models = strips.map(strip => model_of(beam, [:spread(strip, lane)]))
  for query in report.queries {
    extreme = answer(report, query)
    (x, value, parts) = (extreme.reading.x, extreme.reading.value, parts_of(extreme))
    slack = 1e-4 + 1e-7 * value.abs()
    standing = case.loads_at(extreme.scenario.placement, beam)
    named = model_of(beam, standing + parts.map(part => spread(part.from, part.to, lane)))
    expect named.values_at(query.effect, x, query.over).any(it => (it - value).abs() <= slack)

    for side, bare in model_of(beam, standing).values_at(query.effect, x, query.over) {
      effects = models.map(model => model.values_at(query.effect, x, query.over)[side])
      for sign in query.sense.signs() {
        worst = sign.score(bare) + effects.sum(effect => max(sign.score(effect), 0.0))
        expect worst <= query.sense.score(value) + slack
      }
    }

    for part in parts {
      alone = model_of(beam, [:spread(part, 1e6)]).values_at(query.effect, x, query.over)
      expect alone.any(it => query.sense.score(it) > 0.0)
    }
  }
}

// Each section is tried with its own worst lengths, and an axle is often on it or beside it.
fn expect_nothing_worse(edit rng: random.Rng, report: Report, share: F64) {
  beam = report.frame.beam
  extremes = report.queries.map(query => answer(report, query))
  slacks = Effect.all.map(effect => 1e-5 + share * biggest(report, effect))
  for _ in 0..6 {
    for extreme in extremes {
      (effect, sense, over) = (extreme.query.effect, extreme.query.sense, extreme.query.over)
      near = (extreme.reading.x + rng.below(601) - 300).clamp(over.from, over.to)
      x = if effect is :reaction {
        extreme.reading.x
      } else if rng.below(2) == 0 {
        near
      } else {
        over.from + rng.below(over.length() + 1)
      }

      heading = any_heading(edit rng)
      front = if rng.below(2) == 0 { x } else { any_front(edit rng, beam) }
      placement = extreme.scenario.placement.map(it => if rng.below(2) == 0 {
        Placement { front, heading }
      } else {
        Placement { ..it, front: it.front + x - extreme.reading.x }
      })

      signs = sense.signs()
      influence = Influence(report.frame, effect, Station { x, reads_left: x == over.to })
      lengths = influence.lengths(signs[rng.below(signs.size)], beam)
      response = report.replay(Scenario { case: 0, placement, lengths }) else panic("it balances")
      expect sense.score(response.read(extreme.query).value)
        <= sense.score(extreme.reading.value) + slacks[Int(effect)]
    }
  }
}

test "with no vehicle, no section and lengths beat an extreme by 0.001% of the beam's biggest" (
  seed: u32,
) {
  set_time_limit(120s)
  var rng = random.new(seed)
  report = any_report(edit rng, :lane)
  expect_nothing_worse(edit rng, report, 0.000_01)
}

test "no position, section and lengths beat an extreme by 0.1% of the beam's biggest" {
  set_time_limit(120s)
  var rng = random.new(each(0..25))
  report = any_report(edit rng, :both)
  expect_nothing_worse(edit rng, report, 0.001)
}

// By the tables for three spans, B and C each take 1.2wL with two spans loaded, and 1.1wL with all
// three. The last span alone puts wL/60 on A and −wL/10 on B.
test "a total has the lengths that are worst for it, and not for each of its supports" {
  beam = beam_of([20, 20, 20], [:pin, :roller, :roller, :roller])
  queries = [
    ask_total(:highest, 20_000, 40_000), ask_total(:lowest, 0, 20_000),
    ask_total(:lowest, 0, 60_000),
  ]
  report = solved(beam, Case { name: "Lane", lane: 10.0 }, queries: queries)
  extremes = queries.map(query => answer(report, query))
  expect are_near(extremes.map(it => it.reading.value), [440.0, -50.0 / 3.0, 0.0])
  expect extremes.map(it => parts_of(it).map(part => (part.from, part.to)))
    == [[(0, 60_000)], [(40_000, 60_000)], []]
}

// The slow model again. A lane load's worst doesn't depend on where the vehicle is, so it's added
// to each of many positions.
test "a total is what its loading gives, no other is worse, and none of its lengths are idle" (
  seed: u32,
) {
  set_time_limit(120s)
  var rng = random.new(seed)
  beam = any_beam(edit rng)
  case = any_case(edit rng, beam, if rng.below(2) == 0 { :both } else { :lane })
  lane = case.lane else panic("it has one")
  xs = beam.joints.filter(joint => joint.is_supported()).map(joint => joint.x)
  (a, b) = (xs[rng.below(xs.size)], xs[rng.below(xs.size)])
  queries = Sense.all.map(sense => ask_total(sense, min(a, b), max(a, b)))
  report = Report(Bridge(beam, [case], usual_step(beam, [case])), queries)
  over = queries[0].over
  strips = List.filled_by(
    beam.length() / 250,
    i => model_of(beam, [spread(250 * i, 250 * i + 250, lane)]).total_reaction(over),
  )

  others = List.filled_by(if case.vehicle is none { 1 } else { 60 }, _ => {
    model_of(beam, case.loads_at(any_placement(edit rng, beam), beam)).total_reaction(over)
  })

  for query in queries {
    extreme = answer(report, query)
    (value, parts) = (extreme.reading.value, parts_of(extreme))
    slack = 1e-4 + 1e-7 * value.abs()
    standing = case.loads_at(extreme.scenario.placement, beam)
    named = model_of(beam, standing + parts.map(part => spread(part.from, part.to, lane)))
    expect are_near([named.total_reaction(over)], [value], slack)

    between_steps = if case.vehicle is none { 0.0 } else { 0.001 * biggest(report, :reaction) }
    for sign in query.sense.signs() {
      room = query.sense.score(value) + slack - strips.sum(it => max(sign.score(it), 0.0))
      expect sign.score(model_of(beam, standing).total_reaction(over)) <= room
      expect others.all(other => sign.score(other) <= room + between_steps)
    }

    for part in parts {
      expect query.sense.score(model_of(beam, [:spread(part, 1e6)]).total_reaction(over)) > 0.0
    }
  }
}
