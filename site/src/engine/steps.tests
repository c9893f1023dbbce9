import random
import ./cases { Axle, Placement, Vehicle }
import ./outcome { Job }
import ./report { Bridge, Report, Scenario }
import ./response { Effect }
import ./samples { any_beam, any_load, beam_of }

test "the usual step is round, and a short span doesn't make it tiny" {
  expect usual_step(beam_of([10], [:pin, :roller]), []) == 20
  expect usual_step(beam_of([30, 30, 30, 30], [:pin, :pin, :pin, :pin, :pin]), []) == 200
  expect usual_step(beam_of([120, 120, 1], [:pin, :pin, :pin, :free]), []) == 100
}

fn any_report(edit rng: random.Rng) -> Report {
  beam = any_beam(edit rng)
  var axles = List<Axle>(), behind = 0
  for _ in 0..=rng.below(3) {
    axles.push(Axle { weight: F64(20 + rng.below(200)), behind })
    behind += 700 + rng.below(4000)
  }

  loads = List.filled_by(rng.below(3), _ => any_load(edit rng, beam))
  cases: List<Case> = [Case { name: "Any", loads, vehicle: Vehicle { name: "Any", axles } }]
  :solved(report) = Job(Bridge(beam, cases, usual_step(beam, cases)), []).run()
    else panic("a supported beam of ordinary proportions is solved")
  report
}

fn biggest(report: Report, effect: Effect) -> F64 {
  var size = 0.0
  for query in report.queries {
    if query.effect == effect {
      size = max(size, report.extreme(query, :all)?.reading.value.abs() else 0.0)
    }
  }

  size
}

// The harm here is a peak that falls between two steps, which no proof about the steps would see.
test "no position between the steps beats an extreme by 0.1% of the beam's biggest" {
  set_time_limit(120s)
  var rng = random.new(each(0..25))
  report = any_report(edit rng)
  slack = Effect.all.map(effect => 0.001 * biggest(report, effect))
  for _ in 0..200 {
    front = rng.below(report.frame.beam.length() + 20_000) - 10_000
    placement = Placement { front, heading: if rng.below(2) == 0 { :right } else { :left } }
    response = report.replay(Scenario { case: 0, placement }) else panic("it balances")
    for query in report.queries {
      extreme = report.extreme(query, :all) else panic("it was asked")
      expect query.sense.score(response.read(query).value)
        <= query.sense.score(extreme.reading.value) + slack[Int(query.effect)]
    }
  }
}
