import ./asking { ask, ask_total }
import ./beam { Stretch }
import ./cases { Axle, Vehicle, waiting }
import ./lengths { nowhere }
import ./samples { are_near, beam_of, spread }

fn vehicle_of(axles: [(F64, Mm)]) -> Vehicle {
  Vehicle { name: "Truck", axles: axles.map(((weight, behind)) => Axle { weight, behind }) }
}

fn worst(bridge: Bridge, query: Query, scope: Scope = :all) -> Extreme {
  Report(bridge, [query]).extreme(query, scope) else panic("the query was asked")
}

fn crossed_by(beam: Beam, axles: [(F64, Mm)], step: Mm = 100) -> Bridge {
  Bridge { beam, cases: [Case { name: "Truck", vehicle: vehicle_of(axles) }], step }
}

test "two axles sag a span most when its middle is halfway from the heavy one to their resultant" {
  bridge = crossed_by(beam_of([10], [:pin, :roller]), [(50.0, 0), (150.0, 4000)])
  extreme = worst(bridge, ask(:moment, :highest, 0, 10_000))
  expect are_near([extreme.reading.value], [200.0 * 4.5 * 4.5 / 10.0]) and extreme.reading.x == 4500

  // The mirror image is as bad, but only the first is named.
  expect extreme.scenario
    == Scenario { case: 0, placement: Placement { front: 8500, heading: :right } }
}

test "the worst shear is found with the heavy axle just inside the span, even by coarse steps" {
  bridge = crossed_by(beam_of([10], [:pin, :roller]), [(50.0, 0), (150.0, 4000)], step: 3000)
  left = worst(bridge, ask(:shear, :highest, 0, 10_000))
  expect left.scenario.placement == Placement { front: 4001, heading: :right }
  right = worst(bridge, ask(:shear, :lowest, 0, 10_000))
  expect right.scenario.placement == Placement { front: 5999, heading: :left }
  expect are_near([left.reading.value, right.reading.value], [179.98, -179.98])
}

test "one axle hogs a pier most from L/√3, by PL/6√3" {
  bridge = crossed_by(beam_of([10, 10], [:pin, :roller, :roller]), [(100.0, 0)], step: 10)
  extreme = worst(bridge, ask(:moment, :lowest, 10_000, 10_000))
  expect extreme.scenario.placement == Placement { front: 5770, heading: :right }
  expect are_near([extreme.reading.value], [-96.225], 1e-3)
}

// A and B each take the whole axle in turn. Together they take most when it lifts C most, by P/6√3.
test "a total is of one position, so it's less than the sum of its supports' greatest" {
  bridge = crossed_by(beam_of([10, 10], [:pin, :roller, :roller]), [(100.0, 0)], step: 10)
  extreme = worst(bridge, ask_total(:highest, 0, 10_000))
  expect extreme.scenario.placement == Placement { front: 5770, heading: :right }
  expect are_near([extreme.reading.value], [109.6225], 1e-3)
}

const three_cases = Bridge {
  beam: beam_of([10], [:pin, :roller]),
  cases: [
    Case { name: "Dead", loads: [spread(0, 10_000, 10.0)] },
    Case { name: "Both", loads: [spread(0, 10_000, 10.0)], vehicle: vehicle_of([(100.0, 0)]) },
    Case { name: "Gust", loads: [:point(5000, -8.0)] },
  ],
  step: 100,
}

test "an extreme comes from the worst case in its scope" {
  sagging = ask(:moment, :highest, 0, 10_000)
  expect worst(three_cases, sagging).scenario.case == 1
  expect are_near([worst(three_cases, sagging).reading.value], [375.0])
  expect worst(three_cases, sagging, scope: :only(0)).scenario
    == Scenario { case: 0, placement: none }
  expect worst(three_cases, ask(:moment, :lowest, 0, 10_000)).scenario.case == 2
}

test "a vehicle that makes nothing worse is named as off the beam" {
  expect worst(three_cases, ask(:reaction, :lowest, 0, 0), scope: :only(1)).scenario.placement
    == waiting
}

test "the envelope has the lowest and the highest of the cases in its scope" {
  report = Report(three_cases, [])
  middle = report.stations.find(Station { x: 5000 }) else panic("there's a load there")
  (all, both) = (report.envelope(:all), report.envelope(:only(1)))
  expect are_near([all.moment.low[middle], all.moment.high[middle]], [-20.0, 375.0])
  expect are_near([both.moment.low[middle], both.moment.high[middle]], [125.0, 375.0])

  // The axle stands on this station, and its next step is 0.1 m past it.
  expect are_near([both.shear.low[middle], both.shear.high[middle]], [-50.0, 49.0])
  expect are_near(
    [both.deflection.low[middle], both.deflection.high[middle]],
    [13.021, 33.854],
    1e-3,
  )
}

test "a beam that isn't supported has no report" {
  expect Report(crossed_by(beam_of([10], [:pin, :free]), [(100.0, 0)]), []) fails Weakness.moves(_)
}

test "a lane load is carried on just the lengths that a scenario names" {
  beam = beam_of([20, 20], [:pin, :roller, :roller])
  case = Case { name: "SLS", loads: [spread(0, 40_000, 4.0)], lane: 10.0 }
  report = Report(Bridge { beam, cases: [case], step: 100 }, [])
  parts = [Stretch { from: 5000, to: 12_000 }, Stretch { from: 30_000, to: 40_000 }]
  for (lengths, load, reactions) in [
    (Lengths.of(parts, 40_000), 330.0, [58.9, 177.4, 93.7]),
    (nowhere, 160.0, [30.0, 100.0, 30.0]),
  ] {
    response =
      report.replay(Scenario { case: 0, placement: none, lengths }) else panic("it balances")
    expect response.balance.forces.applied == load
    expect are_near(response.balance.reactions.map(it => it.force), reactions, 0.05)
  }
}
