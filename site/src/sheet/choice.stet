// Which results the checker is looking at. It goes by names and queries, and not by indexes, so it
// still means the same after the statements have been edited.
import ../engine/beam { Mm, metres }
import ../engine/cases { Placement, Vehicle, axle_loads, waiting }
import ../engine/lengths { Lengths, nowhere }
import ../engine/quotes { Quote }
import ../engine/report { Extreme, Report, Scenario, Scope }
import ../engine/response { Effect, Query }
import ../language/line { millimetres }
import ./driving { Route }

pub type Focus =
  // Nothing has been picked yet.
  | opening
  // The vehicle and the lane load follow this extreme, even as edits move it.
  | peak(Query)
  // One of them has been moved by hand. This has where each is, if the case has it.
  | placed(case: Text, placement: Placement?, lengths: Lengths?)

// `case` is the tab that's open, or none for all cases.
pub data Choice { case: Text? = none, focus: Focus = :opening }

// A quoted figure has its own scope, so this opens that tab too. `query` is the figure's or its
// uplift's.
pub fn Choice.for_quote(quote: Quote, query: Query, report: Report) -> Choice {
  // It shows the very loading that the figure's row names.
  claim if report.extreme(query, quote.scope) is some(extreme) {
    result.scenario(report) == extreme.scenario
  }

  case: Text? = if quote.scope is :only(index) { report.cases[index].name } else { none }
  Choice { case, focus: :peak(query) }
}

pub fn Choice.scope(self, report: Report) -> Scope {
  // A case's tab shows that case, and no other of the same name.
  claim every c in 0..report.cases.size { (result == :only(c)) == (@case == report.cases[c].name) }
  claim result is :all or any c in 0..report.cases.size { result == :only(c) }

  if report.cases.find_where(case => case.name == @case) is some(index) {
    :only(index)
  } else {
    :all
  }
}

// The extreme that's in view, if nothing has been moved by hand. One that has gone from the
// sheet gives way to the one that the sheet opens on.
pub fn Choice.extreme(self, report: Report) -> Extreme? {
  scope = @scope(report)
  match @focus {
    :peak(query) if report.queries.has(query) => report.extreme(query, scope)
    :placed(_, _, _) if @by_hand(report) is not none => none
    else => opening_extreme(report, scope)
  }
}

// The greatest sagging if it's more than the least that's shown, or else the greatest hogging, as
// on a cantilever.
fn opening_extreme(report: Report, scope: Scope) -> Extreme? {
  over = report.frame.beam.whole()
  sagging = try report.extreme(Query { effect: :moment, sense: :highest, over }, scope)
  if sagging.reading.value > Effect.moment.least_shown { return sagging }
  report.extreme(Query { effect: :moment, sense: :lowest, over }, scope)
}

// The vehicle and the lane load stay where they were put if another tab is opened, unless that tab
// leaves them out. One that wasn't put anywhere is off the beam.
fn Choice.by_hand(self, report: Report) -> Scenario? {
  :placed(name, placement, lengths) = @focus else return none
  scope = @scope(report)
  case = match scope {
    :only(index) => index
    :all => try report.cases.find_where(it => it.name == name)
  }

  (has_vehicle, has_lane) =
    (report.cases[case].vehicle is not none, report.cases[case].lane is not none)
  applies = (has_vehicle and placement is not none) or (has_lane and lengths is not none)
  if not applies or not report.covers(scope, case) { return none }

  // An edit may have shortened the beam since.
  loaded = lengths else nowhere
  if has_lane and not loaded.fit(report.frame.beam.length()) { return none }
  Scenario {
    case,
    placement: if has_vehicle { placement else waiting } else { none },
    lengths: if has_lane { loaded } else { none },
  }
}

// The loading to draw.
pub fn Choice.scenario(self, report: Report) -> Scenario? {
  // What's drawn has lengths just if its case has a lane load, and they're on the beam.
  claim if result is some(shown) {
    (shown.lengths is none) == (report.cases[shown.case].lane is none)
      and (shown.lengths?.fit(report.frame.beam.length()) else true)
  }

  // Picking a peak shows the case, the position and the lengths that it names.
  claim if @focus is :peak(query) and report.extreme(query, @scope(report)) is some(extreme) {
    result == extreme.scenario
  }

  if @extreme(report) is some(extreme) { extreme.scenario } else { @by_hand(report) }
}

// Opening the tab of the case that an extreme names, and typing in its front axle's metres with the
// vehicle facing the way that it says, shows that very loading. Any lengths stay as they were.
pub proof fn a_named_position_can_be_typed_in(
  report: Report,
  case: Size,
  vehicle: Vehicle,
  placement: Placement,
  lengths: Lengths?,
) {
  require case < report.cases.size, identical(report.cases[case].vehicle, some(vehicle))
  require not axle_loads(report.cases[case], placement, report.frame.beam).is_empty()
  require placement.front.abs() <= 1_000_000_000
  require (lengths is none) == (report.cases[case].lane is none)
  require lengths?.fit(report.frame.beam.length()) else true

  spec name = report.cases[case].name
  spec route = Route(report.frame.beam, vehicle, placement.heading)
  claim if route.typed(metres(placement.front)) returns typed {
    Choice { case: name, focus: :placed(name, typed, lengths) }.scenario(report)
      == Scenario { case, placement, lengths }
  }

  metres_lose_nothing(placement.front)
}

// So does entering the lengths that it names, with any vehicle where it says.
pub proof fn named_lengths_can_be_typed_in(report: Report, named: Scenario, lengths: Lengths) {
  require named.case < report.cases.size, report.cases[named.case].lane is not none
  require (named.placement is none) == (report.cases[named.case].vehicle is none)
  require named.lengths == lengths, lengths.fit(report.frame.beam.length())

  spec name = report.cases[named.case].name
  claim Choice { case: name, focus: :placed(name, named.placement, lengths) }.scenario(report)
    == named
}

proof fn metres_lose_nothing(x: Mm) {
  require -1_000_000_000 <= x <= 1_000_000_000
  claim millimetres(metres(x)) == x
}
