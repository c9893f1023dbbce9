// How the sheet writes its numbers and places, and explains a beam that it won't solve.
import ../engine/balance { Reaction }
import ../engine/beam { Beam, Mm }
import ../engine/cases { axle_loads }
import ../engine/lengths { Lengths }
import ../engine/names { all_cases }
import ../engine/quotes { Comparison }
import ../engine/report { Extreme, Report, Scenario, Scope }
import ../engine/response { Effect }
import ../engine/stability { Mechanism, Weakness }
import ../language/distances { distance, range }
import ../language/script { Script }
import ./tally { Tally }

// With a true minus sign, which a value that rounds to zero doesn't get.
pub fn fixed(value: F64, places: Int) -> Text {
  digits = value.abs().to_fixed(places)
  if value < 0.0 and digits.to_float() != 0.0 { "−{digits}" } else { digits }
}

pub fn figure(effect: Effect, value: F64) -> Text { fixed(value, effect.places) }

// To six places, for a figure that's given as "never more than". Adding half of the last place
// rounds it up, where the nearest could be less than it is.
pub fn upper_bound(value: F64) -> Text { fixed(value + 0.000_000_5, 6) }

pub fn with_unit(effect: Effect, value: F64) -> Text { "{figure(effect, value)} {effect.unit}" }

pub fn difference_in(comparison: Comparison) -> Text {
  if comparison.goes_other_way and comparison.quote.measure.verb is some(verb) {
    "never {verb} here"
  } else {
    difference(comparison.percent)
  }
}

// The decimals are dropped only where no tolerance could take the difference in.
fn difference(percent: F64?) -> Text {
  value = percent else return "ours is 0"
  "{if value > 0.0 { "+" } else { "" }}{fixed(value, if value.abs() < 101.0 { 2 } else { 0 })}%"
}

// Not rounded, or a difference could seem to be within it and not agree.
pub fn within(tolerance: F64) -> Text { "within {tolerance.abs().without_exponent()}%" }

pub fn tally_in_words(tally: Tally, tolerance: F64) -> Text {
  words = "{tally.agreeing.with_commas()} of {tally.figures.with_noun("figure", "figures")} {within(tolerance)}"
  if tally.unchecked == 0 { words } else { "{words}, {tally.unchecked.with_commas()} not checked" }
}

// A value that was typed, or a sum of some, with no zeros after it.
pub fn plain(value: F64) -> Text {
  // Adding zero turns −0 into 0, so a value that rounds to nothing has no sign.
  (value.round_to(3) + 0.0).without_exponent().replace("-", "−")
}

// Says where the vehicle is, exactly enough to put it there again.
pub fn position_in(report: Report, scenario: Scenario) -> Text {
  claim if scenario.placement is some(placement) {
    if axle_loads(report.cases[scenario.case], placement, report.frame.beam).is_empty() {
      result == "off the beam"
    } else {
      result == "front at {distance(placement.front)}, going {placement.heading.name}"
    }
  } else {
    result == "no vehicle"
  }

  placement = scenario.placement else return "no vehicle"
  case = report.cases[scenario.case]
  if case.loads_at(placement, report.frame.beam).size == case.loads.size { return "off the beam" }
  "front at {distance(placement.front)}, going {placement.heading.name}"
}

// As in "0 to 18, 44 to 62 m", or nothing if there are none.
pub fn list_of(lengths: Lengths) -> Text {
  ranges = lengths.parts.map(part => range(part))
  if ranges.is_empty() { "" } else { "{ranges.join(", ")} m" }
}

// Says where the lane load is, exactly enough to put it there again.
pub fn lane_in(scenario: Scenario) -> Text {
  match scenario.lengths {
    some(lengths) if not lengths.parts.is_empty() => "lane on {list_of(lengths)}"
    else => "no lane load"
  }
}

pub fn describe(report: Report, scenario: Scenario) -> Text {
  case = report.cases[scenario.case]
  words = "{case.name}, {position_in(report, scenario)}"
  if case.lane is none { words } else { "{words}, {lane_in(scenario)}" }
}

pub fn title_of(script: Script) -> Text {
  if script.title.is_empty() { "Untitled beam" } else { script.title }
}

pub fn scope_name(report: Report, scope: Scope) -> Text {
  if scope is :only(case) { report.cases[case].name } else { "all cases" }
}

pub fn left_out_note(report: Report) -> Text? {
  var names = report.names_left_out().map(name => "“{name}”")
  last = try names.pop()
  which = if names.is_empty() {
    "{last} by itself, since a case adds it in"
  } else {
    "{names.join(", ")} and {last} by themselves, since cases add them in"
  }

  "“{all_cases}”, and any check with no “under”, leave out {which}."
}

pub fn place(beam: Beam, x: Mm) -> Text {
  joint = beam.joints.first_where(it => it.x == x) else return distance(x)
  joint.name else "the hinge at {distance(x)}"
}

pub fn uplift_at(beam: Beam, uplift: Extreme) -> Text {
  supports = if uplift.query.adds_up {
    "{place(beam, uplift.query.over.from)} to {place(beam, uplift.query.over.to)}"
  } else {
    place(beam, uplift.reading.x)
  }

  "Uplift of {with_unit(:reaction, -uplift.reading.value)} at {supports}"
}

// As in "B 105.0, C 155.0".
pub fn list_shares(beam: Beam, shares: [Reaction]) -> Text {
  shares.map(share => "{place(beam, share.x)} {figure(:reaction, share.force)}").join(", ")
}

pub data Explanation { cause: Text, remedy: Text }

pub fn explain(beam: Beam, weakness: Weakness) -> Explanation {
  if beam.joints.all(joint => not joint.is_supported()) {
    return Explanation {
      cause: "Every support is free, so nothing holds the beam up.",
      remedy: "Give it a pin and a roller, or one fixed support.",
    }
  }

  match weakness {
    :slides => Explanation {
      cause: "Every support is a roller, so nothing stops the beam from sliding lengthways.",
      remedy: "Make one of them a pin.",
    }
    :moves(mechanism) => explain_mechanism(beam, mechanism)
  }
}

fn explain_mechanism(beam: Beam, mechanism: Mechanism) -> Explanation {
  if mechanism.pivot is some(x) and not beam.joints.any(joint => joint.is_hinge) {
    return Explanation {
      cause: "The beam has only one support, and is free to turn about {place(beam, x)}.",
      remedy: "Add a second support, or make that one fixed.",
    }
  }

  extent = mechanism.extent(beam)
  (from, to) = (place(beam, extent.from), place(beam, extent.to))
  how = match mechanism.pivot {
    some(x) => "is free to turn about {place(beam, x)}"
    none => "has no support of its own"
  }

  Explanation {
    cause: "From {from} to {to}, the beam can move without bending. The part that ends at {to} {how}.",
    remedy: "Add a support in that length, or take out a hinge.",
  }
}
