// Load cases, the vehicles that cross in them, and the positions that a crossing tries.
import ./beam { Beam, Mm }
import ./lengths { Lengths, nowhere }
import ./loads { Load }
import ./names { are_same_name }

// `behind` is the distance back from the front axle.
pub data Axle { weight: F64, behind: Mm }

// The axles go from front to back.
pub data Vehicle { name: Text, axles: List<Axle> } where are_within_length(axles)

fn are_within_length(axles: [Axle]) -> Bool {
  axles.all(axle => 0 <= axle.behind <= axles[axles.size - 1].behind)
}

pub fn Vehicle.length(self) -> Mm { @axles.last()?.behind else 0 }

pub fn Vehicle.times(self, factor: F64) -> Vehicle {
  Vehicle { ..self, axles: @axles.map(axle => Axle { ..axle, weight: axle.weight * factor }) }
}

pub type Heading = right | left

// Where a vehicle's front axle is, and which way it's going.
pub data Placement { front: Mm, heading: Heading }

pub fn Placement.x_of(self, axle: Axle) -> Mm {
  if @heading is :right { @front - axle.behind } else { @front + axle.behind }
}

// Just short of the left end, with every axle off the beam.
pub const waiting = Placement { front: -1, heading: :right }

// A case has at most one vehicle and one lane load, in kN/m. So one placement and one set of
// lengths say all that there is to say about it. Its loads and axles have their factors in them
// already, and `parts` has the indexes of the earlier cases that it adds up.
pub data Case {
  name: Text,
  loads: List<Load> = [],
  vehicle: Vehicle? = none,
  lane: F64? = none,
  parts: List<Size> = [],
}

pub spec fn have_distinct_names(cases: [Case]) -> Bool {
  every later in 0..cases.size {
    every earlier in 0..later {
      cases[earlier].name != cases[later].name
        and not are_same_name(cases[earlier].name, cases[later].name)
    }
  }
}

// Whether this case is traffic by itself, which a later one adds in.
pub fn is_added_traffic(cases: [Case], index: Size) -> Bool {
  cases[index].is_only_traffic() and cases[index + 1..].any(later => later.parts.has(index))
}

// It's a vehicle, or a lane load with nothing else but perhaps a vehicle. A vehicle keeps its name
// wherever it's added, and only its own case has that name.
fn Case.is_only_traffic(self) -> Bool {
  @vehicle?.name == @name or (@lane is not none and @loads.is_empty())
}

pub spec fn Case.is_loaded(self) -> Bool {
  @loads.size > 0 or @vehicle is not none or @lane is not none
}

pub spec fn are_loaded(cases: [Case]) -> Bool {
  every case in cases { case.is_loaded() }
}

// The lengths that leave off its lane load, if it has one.
pub fn Case.no_lengths(self) -> Lengths? {
  if @lane is none { none } else { nowhere }
}

// An axle that's off the beam doesn't load it.
pub fn Case.loads_at(
  self,
  placement: Placement?,
  beam: Beam,
  lengths: Lengths? = none,
) -> List<Load> {
  claim identical(result, @loads + axle_loads(self, placement, beam) + lane_loads(self, lengths))

  var loads = @loads
  if @vehicle is some(vehicle) and placement is some(placed) {
    for axle in vehicle.axles {
      x = placed.x_of(axle)
      if 0 <= x <= beam.length() { loads.push(:point(x, axle.weight)) }
    }
  }

  if @lane is some(intensity) and lengths is some(loaded) {
    for part in loaded.parts { loads.push(:spread(part, intensity)) }
  }

  loads
}

// The lane load, once on each of the lengths and nowhere else.
pub spec fn lane_loads(case: Case, lengths: Lengths?) -> [Load] {
  (some(intensity), some(loaded)) = (case.lane, lengths) else return []
  loaded.parts.map(part => Load.spread(part, intensity))
}

// A point load for each axle that's on the beam. This shares no code with `loads_at`, so that a
// slip in where an axle stands can't get into both.
pub spec fn axle_loads(case: Case, placement: Placement?, beam: Beam) -> [Load] {
  (some(vehicle), some(placed)) = (case.vehicle, placement) else return []
  vehicle.axles
    .filter(axle => 0 <= place_of(axle, placed) <= beam.joints[beam.joints.size - 1].x)
    .map(axle => Load.point(place_of(axle, placed), axle.weight))
}

// The other axles trail the front one.
spec fn place_of(axle: Axle, placement: Placement) -> Int {
  match placement.heading {
    :right => placement.front - axle.behind
    :left => placement.front + axle.behind
  }
}

// The positions to try, which are just none for a case that has no vehicle.
pub fn Case.placements(self, beam: Beam, step: Mm, sections: [Mm]) -> List<Placement?> {
  claim result.size > 0
  claim every placement in result { (placement is none) == (@vehicle is none) }
  claim every joint in beam.joints { stops_at(result, self, joint.x) }
  claim every load in @loads {
    if load is :point(x, _) { stops_at(result, self, x) }
  }

  claim every section in sections { stops_at(result, self, section) }

  vehicle = @vehicle else return [none]
  standing = @loads.filter_map(load => if load is :point(x, _) { x } else { none })
  marks = beam.joints.map(joint => joint.x) + standing + sections

  // The vehicle is off the beam first, so that's what is named if it makes nothing worse.
  placements = [some(waiting)]
    + crossing(vehicle, beam, step, marks, :right)
    + crossing(vehicle, beam, step, marks, :left)
  prove every mark in marks { stops_at(placements, self, mark) }
  placements
}

// Going each way, each of the case's axles stops on x, and a millimetre to either side of it.
pub spec fn stops_at(placements: [Placement?], case: Case, x: Mm) -> Bool {
  vehicle = case.vehicle else return true
  stops_going(placements, vehicle, x, :right) and stops_going(placements, vehicle, x, :left)
}

spec fn stops_going(placements: [Placement?], vehicle: Vehicle, x: Mm, heading: Heading) -> Bool {
  every axle in vehicle.axles {
    puts(placements, axle, x - 1, heading)
      and puts(placements, axle, x, heading)
      and puts(placements, axle, x + 1, heading)
  }
}

spec fn puts(placements: [Placement?], axle: Axle, x: Int, heading: Heading) -> Bool {
  any it in placements {
    it is some(placed) and placed.heading == heading and place_of(axle, placed) == x
  }
}

// A peak between two supports or hinges is missed if the step is long for them, so an axle that's
// there takes shorter ones. An overhang needs none, since a load does most at one of its ends.
pub const least_steps_in_a_bay = 40

// The vehicle drives right across. Steps alone would miss the sharp peaks, so each axle also stops
// on each mark. It stops a millimetre to either side too, since the shear jumps as an axle passes a
// section.
fn crossing(
  vehicle: Vehicle,
  beam: Beam,
  step: Mm,
  marks: [Mm],
  heading: Heading,
) -> List<Placement?> {
  claim every placement in result { placement is not none }
  claim every mark in marks { stops_going(result, vehicle, mark, heading) }

  length = beam.length()
  var distances = Set<Mm>()
  for count in 0..=(length + vehicle.length()) / step { distances.add(count * step) }
  for bay in beam.bays() {
    short_step = max(bay.length() / least_steps_in_a_bay, 1)
    if short_step >= step { continue }
    start = if heading is :right { bay.from } else { length - bay.to }
    for axle in vehicle.axles {
      first = start + axle.behind
      for count in first / short_step..=(first + bay.length()) / short_step {
        distances.add(count * short_step)
      }
    }
  }

  for done, mark in marks {
    invariant every it in marks[..done] {
      reaches(distances, vehicle.axles, if heading is :right { it } else { length - it })
    }

    add_stops(edit distances, vehicle.axles, if heading is :right { mark } else { length - mark })
  }

  var placements = List<Placement?>()
  for distance in distances {
    invariant every placement in placements { placement is not none }
    invariant every it in distances {
      _rest.has(it) or any placement in placements {
        placement is some(placed)
          and placed.heading == heading
          and placed.front == if heading is :right { it } else { length - it }
      }
    }

    front = if heading is :right { distance } else { length - distance }
    placements.push(Placement { front, heading })
  }

  placements
}

// Adds how far the vehicle has come when each axle has come this far.
fn add_stops(edit distances: Set<Mm>, axles: [Axle], reached: Mm) {
  claim every it in old distances { distances.has(it) }
  claim reaches(distances, axles, reached)

  for axle in axles {
    distances.add(reached + axle.behind)
    distances.add(reached + axle.behind - 1)
    distances.add(reached + axle.behind + 1)
  }
}

spec fn reaches(distances: Set<Mm>, axles: [Axle], reached: Int) -> Bool {
  every axle in axles {
    at = reached + axle.behind
    distances.has(at - 1) and distances.has(at) and distances.has(at + 1)
  }
}
