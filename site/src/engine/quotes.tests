import ./report { Scenario }
import ./response { Reading }

// Nothing moves here, so the sheet's figure is its least too.
fn judged(measure: Measure, designers: F64, ours: F64, tolerance: F64 = 2.0) -> (F64?, Verdict) {
  quote = Quote {
    line: 1,
    subject: "",
    measure,
    over: Stretch { from: 0, to: 0 },
    scope: :all,
    value: designers,
  }

  extreme = Extreme {
    query: quote.query(),
    scenario: Scenario { case: 0, placement: none },
    reading: Reading { x: 0, value: ours },
  }

  comparison = compare(quote, extreme, extreme, [], tolerance)
  (comparison.percent, comparison.verdict)
}

test "the difference is a percentage of this sheet's figure" {
  expect judged(:sagging, 250.0, 200.0) == (25.0, :more_onerous)
  expect judged(:sagging, 150.0, 200.0) == (-25.0, :less_onerous)
}

test "the verdict goes by the percentage that's shown" {
  expect judged(:sagging, 204.009, 200.0) == (2.0, :agrees)
  expect judged(:sagging, 196.0, 200.0) == (-2.0, :agrees)
  expect judged(:sagging, 195.98, 200.0) == (-2.01, :less_onerous)
}

test "a moment, a shear or a deflection may be quoted with either sign" {
  for quoted in [180.0, -180.0] {
    for measure in [Measure.hogging, :moment, :shear, :lift, :deflection] {
      expect judged(measure, quoted, -200.0) == (-10.0, :less_onerous)
    }

    expect judged(:sag, quoted, 200.0) == (-10.0, :less_onerous)
  }
}

test "hogging that's quoted where the beam sags doesn't agree" {
  expect judged(:hogging, 200.0, 200.0) == (none, :more_onerous)
}

test "a designer who has missed uplift is less onerous" {
  expect judged(:least_reaction, 50.0, -50.0) == (-200.0, :less_onerous)
  expect judged(:least_reaction, 110.0, 100.0) == (10.0, :less_onerous)
}

test "where even the greatest reaction is uplift, less uplift is less onerous" {
  expect judged(:reaction, -5.0, -10.0) == (-50.0, :less_onerous)
  expect judged(:reaction, 5.0, -10.0) == (-150.0, :less_onerous)
  expect judged(:reaction, -20.0, -10.0) == (100.0, :more_onerous)

  // This is rounding, and not uplift.
  expect judged(:reaction, 5.0, -1e-12) == (none, :more_onerous)
}

test "there's no percentage of zero" {
  expect judged(:hogging, 0.0, 1e-12) == (none, :agrees)
  expect judged(:hogging, 5.0, 1e-12) == (none, :more_onerous)
}

test "no tolerance lets a quoted zero agree with something that's shown" {
  expect judged(:sagging, 0.0, 125.0, tolerance: 100.0) == (-100.0, :less_onerous)
  expect judged(:sag, 0.004_95, 0.005) == (-1.0, :less_onerous)
}

test "a reaction has no other way, so a zero is compared with it whatever its sign" {
  expect judged(:reaction, 0.0, -15.0) == (-100.0, :less_onerous)
  expect judged(:least_reaction, 0.0, 15.0) == (-100.0, :more_onerous)
  expect judged(:least_reaction, 0.0, -0.04) == (none, :agrees)
}

test "a total is judged as a reaction is" {
  values = [-10.0, -0.04, 0.0, 0.04, 10.0, 10.1]
  for (total, reaction) in [(Measure.total, Measure.reaction), (:least_total, :least_reaction)] {
    for quoted in values {
      for found in values {
        expect judged(total, quoted, found) == judged(reaction, quoted, found)
      }
    }
  }
}
