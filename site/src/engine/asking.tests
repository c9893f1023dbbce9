// Solving a case for the engine's tests, and asking about its results.
import ./beam { Beam, Mm, Stretch }
import ./cases { Case }
import ./outcome { Job }
import ./report { Bridge, Extreme, Report }
import ./response { Effect, Query, Sense }
import ./steps { usual_step }

pub fn ask(effect: Effect, sense: Sense, from: Mm, to: Mm) -> Query {
  Query { effect, sense, over: Stretch { from, to } }
}

pub fn ask_total(sense: Sense, from: Mm, to: Mm) -> Query {
  Query { ..ask(:reaction, sense, from, to), adds_up: true }
}

// It has the usual queries, and these too. With no step, it takes the usual one.
pub fn solved(beam: Beam, case: Case, queries: [Query] = [], step: Mm? = none) -> Report {
  bridge = Bridge(beam, [case], step else usual_step(beam, [case]))
  job = Job { bridge, queries: Job(bridge, []).queries + queries }
  :solved(report) = job.run() else panic("a supported beam of ordinary proportions is solved")
  report
}

pub fn answer(report: Report, query: Query) -> Extreme {
  report.extreme(query, :all) else panic("it was asked")
}

// The size of the report's biggest extreme of this kind.
pub fn biggest(report: Report, effect: Effect) -> F64 {
  var size = 0.0
  for query in report.queries {
    if query.effect == effect { size = max(size, answer(report, query).reading.value.abs()) }
  }

  size
}
