// Moving a vehicle by hand.
import ../engine/beam { Beam, Mm, Stretch }
import ../engine/cases { Heading, Placement, Vehicle }
import ../language/line { millimetres }

// A vehicle on its beam, going one way.
pub data Route { beam_length: Mm, vehicle_length: Mm, heading: Heading }

pub fn Route.new(beam: Beam, vehicle: Vehicle, heading: Heading) -> Route {
  Route { beam_length: beam.length(), vehicle_length: vehicle.length(), heading }
}

// Where the front axle can go, from just off the beam at one end to just off it at the other.
pub fn Route.reach(self) -> Stretch {
  match @heading {
    :right => Stretch { from: -1, to: @beam_length + @vehicle_length + 1 }
    :left => Stretch { from: -@vehicle_length - 1, to: @beam_length + 1 }
  }
}

pub fn Route.at(self, front: Mm) -> Placement {
  Placement { front: front.clamp(@reach().from, @reach().to), heading: @heading }
}

// Where a number of metres that's typed in puts the front axle.
pub fn Route.typed(self, front: F64) -> Placement { @at(millimetres(front)) }

// `share` runs from 0 at the start of the crossing to 1 at its end.
pub fn Route.part_way(self, share: F64) -> Placement {
  run_up = 10
  covered = to_centimetre(share * F64(@beam_length + @vehicle_length + 2 * run_up)) - run_up
  @at(if @heading is :right { covered } else { @beam_length - covered })
}

pub fn Route.rear(self, front: Mm) -> Mm {
  if @heading is :right { front - @vehicle_length } else { front + @vehicle_length }
}

// It turns on the spot, so the front goes where the rear was.
pub fn Route.turned(self, front: Mm) -> Placement {
  Placement { front: @rear(front), heading: if @heading is :right { :left } else { :right } }
}

// `slack` allows for the body, which is longer than the wheelbase.
pub fn Route.covers(self, front: Mm, x: Mm, slack: Mm) -> Bool {
  min(front, @rear(front)) - slack <= x <= max(front, @rear(front)) + slack
}

// A pointer isn't any more exact than this, and it keeps the numbers short.
pub fn to_centimetre(millimetres: F64) -> Mm { (millimetres / 10.0).round().to_int_clamped() * 10 }
