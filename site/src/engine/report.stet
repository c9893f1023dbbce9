// The results for a whole bridge. Every extreme that the sheet shows comes from `Report.extreme`.
import ./beam { Beam, Mm }
import ./cases {
  Case, Placement, axle_loads, have_distinct_names, is_added_traffic, lane_loads, stops_at,
}
import ./envelope { Envelope, Station, stations_for }
import ./frame { Frame, are_at_supports }
import ./harms { Harms }
import ./lane_peak { has_worst_lengths }
import ./lane_study { study_with_lane }
import ./lengths { Lengths }
import ./peak { Peak, is_no_worse, replay, reproduces, severity }
import ./response { Query, Reading, Response }
import ./stability { Weakness, find_weakness }
import ./study { Study, Unbalanced }

// What's to be worked out. Vehicles move by `step`.
pub type Bridge { pub readonly beam: Beam, pub readonly cases: List<Case>, pub readonly step: Mm }
  claim have_distinct_names(@cases)

pub fn Bridge.new(take beam: Beam, take cases: List<Case>, step: Mm) -> Bridge {
  proved require have_distinct_names(cases)

  Bridge { beam, cases, step }
}

// One loading: a case, by its index, and where its vehicle and its lane load are if it has them.
pub data Scenario { case: Size, placement: Placement?, lengths: Lengths? = none }

pub data Extreme { query: Query, scenario: Scenario, reading: Reading }

pub type Report {
  pub readonly frame: Frame,
  pub readonly cases: List<Case>,
  pub readonly step: Mm,
  pub readonly queries: List<Query>,
  pub readonly stations: List<Station>,
  pub readonly studies: List<Study>,
}
  claim have_distinct_names(@cases)
  claim @studies.size == @cases.size
  claim every c in 0..@cases.size {
    answers(
      @frame,
      @cases[c],
      placements_for(@frame.beam, @cases[c], @step, @queries),
      @queries,
      @studies[c].peaks,
    )
  }

spec fn answers(
  frame: Frame,
  case: Case,
  placements: [Placement?],
  queries: [Query],
  peaks: [Peak],
) -> Bool {
  peaks.size == queries.size and every q in 0..queries.size {
    reproduces(frame, case, queries[q], peaks[q])
      and has_worst_lengths(frame, case, queries[q], peaks[q])
      and every placement in placements {
        is_no_worse(frame, case, placement, case.no_lengths(), queries[q], peaks[q])
      }
  }
}

fn placements_for(beam: Beam, case: Case, step: Mm, queries: [Query]) -> List<Placement?> {
  claim every joint in beam.joints { stops_at(result, case, joint.x) }
  claim every load in case.loads {
    if load is :point(x, _) { stops_at(result, case, x) }
  }

  claim every query in queries {
    stops_at(result, case, query.over.from) and stops_at(result, case, query.over.to)
  }

  case.placements(beam, step, queries.flat_map(query => [query.over.from, query.over.to]))
}

pub fn Report.new(bridge: Bridge, queries: [Query]) -> Report fails Weakness | Unbalanced {
  claim if find_weakness(bridge.beam) is not none { fails }
  claim if succeeds {
    identical(result.frame.beam, bridge.beam)
      and identical(result.cases, bridge.cases)
      and result.queries == queries
      and result.step == bridge.step
  }

  frame = Frame(bridge.beam)
  stations = stations_for(frame.beam, bridge.cases.flat_map(case => case.loads))
  harms = harms_for(frame, bridge.cases, stations)
  var studies = List<Study>()
  for at, case in bridge.cases {
    invariant studies.size == at
    invariant every c in 0..at {
      answers(
        frame,
        bridge.cases[c],
        placements_for(frame.beam, bridge.cases[c], bridge.step, queries),
        queries,
        studies[c].peaks,
      )
    }

    placements = placements_for(frame.beam, case, bridge.step, queries)
    studies.push(
      if case.lane is not none and harms is some(charted) {
        study_with_lane(frame, case, placements, queries, stations, charted)
      } else {
        study.study(frame, case, placements, queries, stations, (_, _, _) => {})
      }
    )
  }

  Report { frame, cases: bridge.cases, step: bridge.step, queries, stations, studies }
}

// They're slow to chart, so all the cases share them, and a bridge with no lane load has none.
fn harms_for(frame: Frame, cases: [Case], stations: [Station]) -> Harms? fails Unbalanced {
  claim if succeeds { (result is none) == cases.all(case => case.lane is none) }

  if cases.all(case => case.lane is none) { return none }

  // Rounding that spoils them spoils every loading, so the first case is named.
  harms = Harms.of(frame, stations) else fail Unbalanced { case_name: cases[0].name }
  harms
}

// What the page draws when it's asked for a scenario.
pub fn Report.replay(self, scenario: Scenario) -> Response? {
  // The beam's own supports balance the case's own loads, each axle that's on the beam, and the
  // lane load on just the scenario's lengths.
  claim if result is some(response) {
    case = @cases[scenario.case]
    balance = response.balance
    identical(
      balance.loads,
      case.loads
        + axle_loads(case, scenario.placement, @frame.beam)
        + lane_loads(case, scenario.lengths),
    )
      and are_at_supports(balance.reactions, @frame.beam.joints)
      and balance.length == @frame.beam.length()
  }

  replay(@frame, @cases[scenario.case], scenario.placement, scenario.lengths)
}

pub fn Report.has_lane(self) -> Bool { @cases.any(case => case.lane is not none) }

// Which cases to look through: those of "All cases", or the one at an index.
pub type Scope = all | only(Size)

// "All cases" leaves out traffic that a case adds in, since by itself it's on a weightless beam.
pub fn Report.covers(self, scope: Scope, case: Size) -> Bool {
  claim result == match scope {
    :only(index) => index == case
    :all => not is_added_traffic(@cases, case)
  }

  // The harm is that a load which stays on the bridge drops out of its extremes, or that traffic
  // does when no other case has it.
  claim if scope is :all and not result {
    (@cases[case].loads.is_empty() or @cases[case].vehicle?.name == @cases[case].name)
      and any other in @cases { other.parts.has(case) }
  }

  scope == :only(case) or (scope is :all and not is_added_traffic(@cases, case))
}

// The names for the sheet to give.
pub fn Report.names_left_out(self) -> List<Text> {
  // Nothing is left out in silence, and nothing that counts is said to be left out.
  claim every c in 0..@cases.size { result.has(@cases[c].name) != @covers(:all, c) }

  var names = List<Text>()
  for c, case in @cases {
    if is_added_traffic(@cases, c) { names.push(case.name) }
  }

  names
}

pub spec fn Scope.is_among(self, cases: [Case]) -> Bool {
  if self is :only(case) { case < cases.size } else { true }
}

// Returns none if the query wasn't asked, or there's no case in the scope. In a tie, the earlier
// case is named.
pub fn Report.extreme(self, query: Query, scope: Scope) -> Extreme? {
  claim never panics
  claim (result is not none)
    == (@queries.has(query) and any c in 0..@cases.size { @covers(scope, c) })

  // It names one case, and one position just if that case has a vehicle. They reproduce it.
  claim if result is some(extreme) {
    scenario = extreme.scenario
    extreme.query == query
      and scenario.case < @cases.size
      and @covers(scope, scenario.case)
      and (scenario.placement is none) == (@cases[scenario.case].vehicle is none)
      and @replay(scenario) is some(response)
      and identical(response.read(query), extreme.reading)
      and response.bears_out(query, extreme.reading)
  }

  // It names lengths just if its case has a lane load, and they're on the beam. The lengths that
  // the influence lines give for its own section are no worse.
  claim if result is some(extreme) {
    scenario = extreme.scenario
    has_worst_lengths(@frame, @cases[scenario.case], query, Peak {
      placement: scenario.placement,
      lengths: scenario.lengths,
      reading: extreme.reading,
    })
  }

  // No position that was tried is worse than what's reported, with any lane load left off.
  claim if result is some(extreme) {
    every c in 0..@cases.size {
      not @covers(scope, c)
        or every placement in placements_for(@frame.beam, @cases[c], @step, @queries) {
          @replay(Scenario { case: c, placement, lengths: @cases[c].no_lengths() })
              is some(response)
            and severity(query.sense, response.read(query).value)
              <= severity(query.sense, extreme.reading.value)
        }
    }
  }

  q = try @queries.find(query)
  var worst: Size? = none
  for case in 0..@cases.size {
    invariant match worst {
      none => every c in 0..case { not @covers(scope, c) }
      some(kept) => kept < case and @covers(scope, kept) and every c in 0..case {
        not @covers(scope, c) or @severity_of(c, q) <= @severity_of(kept, q)
      }
    }

    if not @covers(scope, case) { continue }
    if worst is some(kept) and @severity_of(case, q) <= @severity_of(kept, q) { continue }
    worst = case
  }

  named = try worst
  peak = @studies[named].peaks[q]
  Extreme {
    query,
    scenario: Scenario { case: named, placement: peak.placement, lengths: peak.lengths },
    reading: peak.reading,
  }
}

fn Report.severity_of(self, case: Size, query: Size) -> Int {
  severity(@queries[query].sense, @studies[case].peaks[query].reading.value)
}

pub fn Report.envelope(self, scope: Scope) -> Envelope {
  var envelope = Envelope.empty(@stations.size)
  for case, studied in @studies {
    if @covers(scope, case) { envelope.merge(studied.envelope) }
  }

  envelope
}
