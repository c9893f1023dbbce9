import ./samples { beam_of }

const cart = Case {
  name: "Cart",
  vehicle: Vehicle {
    name: "Cart",
    axles: [Axle { weight: 10.0, behind: 0 }, Axle { weight: 30.0, behind: 1300 }],
  },
}

fn loads_on_ten_metres(front: Mm, heading: Heading) -> List<Load> {
  cart.loads_at(Placement { front, heading }, beam_of([10], [:pin, :roller]))
}

test "the other axles trail the front one, whichever way it's going" {
  expect loads_on_ten_metres(4000, :right) == [:point(4000, 10.0), :point(2700, 30.0)]
  expect loads_on_ten_metres(4000, :left) == [:point(4000, 10.0), :point(5300, 30.0)]
}

test "an axle counts from one very end of the beam to the other" {
  expect loads_on_ten_metres(-1, :right).is_empty()
  expect loads_on_ten_metres(0, :right) == [:point(0, 10.0)]
  expect loads_on_ten_metres(11_300, :right) == [:point(10_000, 30.0)]
  expect loads_on_ten_metres(11_301, :right).is_empty()
}

test "a crossing takes every step both ways, and stops each axle on and beside each mark" {
  tried = cart.placements(beam_of([4, 6], [:pin, :roller, :roller]), 1000, [7250])
  expect tried[0] == waiting
  for metre in 0..=11 {
    expect tried.has(Placement { front: metre * 1000, heading: :right })
    expect tried.has(Placement { front: 10_000 - metre * 1000, heading: :left })
  }

  for rear in [3999, 4000, 4001, 7249, 7250, 7251] {
    expect tried.has(Placement { front: rear + 1300, heading: :right })
    expect tried.has(Placement { front: rear - 1300, heading: :left })
  }
}
