// Which results the checker is looking at. It goes by names and queries, and not by indexes, so it
// still means the same after the statements have been edited.
import ../engine/beam { Mm, metres }
import ../engine/cases { Placement, Vehicle, axle_loads }
import ../engine/quotes { Quote }
import ../engine/report { Extreme, Report, Scenario, Scope }
import ../engine/response { Query }
import ../language/line { millimetres }
import ./driving { Route }

pub type Focus =
  // Nothing has been picked yet.
  | opening
  // The vehicle follows this extreme, even as edits move it.
  | peak(Query)
  // The vehicle has been moved by hand.
  | placed(case: Text, placement: Placement)

// `case` is the tab that's open, or none for all cases.
pub data Choice { case: Text? = none, focus: Focus = :opening }

// A quoted figure has its own scope, so this opens that tab too. `query` is the figure's or its
// uplift's.
pub fn Choice.for_quote(quote: Quote, query: Query, report: Report) -> Choice {
  // It shows the very loading that the figure's row names.
  claim if report.extreme(query, quote.scope) is some(extreme) {
    result.scenario(report) == extreme.scenario
  }

  case: Text? = if quote.scope is :only(index) { report.cases[index].name } else { none }
  Choice { case, focus: :peak(query) }
}

pub fn Choice.scope(self, report: Report) -> Scope {
  // A case's tab shows that case, and no other of the same name.
  claim every c in 0..report.cases.size { (result == :only(c)) == (@case == report.cases[c].name) }
  claim result is :all or any c in 0..report.cases.size { result == :only(c) }

  if report.cases.find_where(case => case.name == @case) is some(index) {
    :only(index)
  } else {
    :all
  }
}

// The extreme that's in view, if the vehicle hasn't been moved by hand. One that has gone from the
// sheet gives way to the one that the sheet opens on.
pub fn Choice.extreme(self, report: Report) -> Extreme? {
  scope = @scope(report)
  match @focus {
    :peak(query) if report.queries.has(query) => report.extreme(query, scope)
    :placed(_, _) if @by_hand(report) is not none => none
    else => opening_extreme(report, scope)
  }
}

// The greatest sagging, or on a cantilever the greatest hogging.
fn opening_extreme(report: Report, scope: Scope) -> Extreme? {
  over = report.frame.beam.whole()
  sagging = try report.extreme(Query { effect: :moment, sense: :highest, over }, scope)
  if sagging.reading.value > 0.05 { return sagging }
  report.extreme(Query { effect: :moment, sense: :lowest, over }, scope)
}

// The vehicle stays where it was put if another tab is opened, unless that tab leaves it out.
fn Choice.by_hand(self, report: Report) -> Scenario? {
  :placed(name, placement) = @focus else return none
  scope = @scope(report)
  case = match scope {
    :only(index) => index
    :all => try report.cases.find_where(it => it.name == name)
  }

  if report.cases[case].vehicle is none or not report.covers(scope, case) { return none }
  Scenario { case, placement }
}

// The loading to draw.
pub fn Choice.scenario(self, report: Report) -> Scenario? {
  // Picking a peak shows the case and the position that it names.
  claim if @focus is :peak(query) and report.extreme(query, @scope(report)) is some(extreme) {
    result == extreme.scenario
  }

  if @extreme(report) is some(extreme) { extreme.scenario } else { @by_hand(report) }
}

// Opening the tab of the case that an extreme names, and typing in its front axle's metres with the
// vehicle facing the way that it says, shows that very loading.
pub proof fn a_named_position_can_be_typed_in(
  report: Report,
  case: Size,
  vehicle: Vehicle,
  placement: Placement,
) {
  require case < report.cases.size, identical(report.cases[case].vehicle, some(vehicle))
  require not axle_loads(report.cases[case], placement, report.frame.beam).is_empty()
  require placement.front.abs() <= 1_000_000_000

  spec name = report.cases[case].name
  spec route = Route(report.frame.beam, vehicle, placement.heading)
  claim if route.typed(metres(placement.front)) returns typed {
    Choice { case: name, focus: :placed(name, typed) }.scenario(report)
      == Scenario { case, placement }
  }

  metres_lose_nothing(placement.front)
}

proof fn metres_lose_nothing(x: Mm) {
  require -1_000_000_000 <= x <= 1_000_000_000
  claim millimetres(metres(x)) == x
}
