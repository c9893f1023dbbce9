// 100 kN, 4 m along a 10 m span, is carried as 60 kN and 40 kN.
fn is_accepted(left: F64, right: F64, fixing: F64 = 0.0) -> Bool {
  reactions: List<Reaction> = [
    Reaction { x: 0, force: left, moment: fixing },
    Reaction { x: 10_000, force: right, moment: 0.0 },
  ]

  Balance.check([:point(4000, 100.0)], reactions, 10_000) is not none
}

test "reactions are accepted within 0.0011 kN of a 100 kN load, and no further" {
  expect is_accepted(60.0, 40.0) and is_accepted(60.00109, 40.0) and is_accepted(59.99891, 40.0)
  expect not is_accepted(60.00111, 40.0) and not is_accepted(59.99889, 40.0)
}

test "reactions that add up but are in the wrong places are refused" {
  expect not is_accepted(40.0, 60.0)
  expect is_accepted(60.00109, 39.99891) and not is_accepted(60.00111, 39.99889)
}

test "a fixed support's moment counts" {
  expect is_accepted(100.0, 0.0, fixing: -400.0) and not is_accepted(100.0, 0.0, fixing: 400.0)
}

test "a reaction that isn't a number is refused" {
  expect not is_accepted(F64.nan(), 40.0) and not is_accepted(F64.infinity(), 40.0)
}
