// What comes of a bridge: its results, or the reason that it has none.
import ./beam { Beam, Stretch }
import ./quotes { Quote }
import ./report { Bridge, Report }
import ./response { Effect, Query }
import ./stability { Weakness, find_weakness }
import ./study { Unbalanced }

pub type Outcome =
  | unsupported(Beam, Weakness)
  | unloaded(Beam)
  | unbalanced(Beam, Unbalanced)
  | solved(Report)

// All that an outcome depends on.
pub data Job { bridge: Bridge, queries: List<Query> }

pub fn Job.new(take bridge: Bridge, quotes: [Quote]) -> Job {
  claim identical(result.bridge, bridge)
  claim every quote in quotes { result.queries.has(quote.query()) }
  claim every quote in quotes { result.queries.has(quote.least_query()) }

  var queries = usual_queries(bridge.beam)
  for quote in quotes {
    if not queries.has(quote.query()) { queries.push(quote.query()) }
    if not queries.has(quote.least_query()) { queries.push(quote.least_query()) }
  }

  Job { bridge, queries }
}

pub fn Job.run(self) -> Outcome {
  claim (result is :unsupported(_, _)) == (find_weakness(@bridge.beam) is not none)
  claim if result is :solved(report) {
    identical(report.frame.beam, @bridge.beam)
      and identical(report.cases, @bridge.cases)
      and report.step == @bridge.step
      and report.queries == @queries
      and report.cases.size > 0
  }

  beam = @bridge.beam
  report = Report(@bridge, @queries) catch failure {
    return match failure {
      Weakness(weakness) => :unsupported(beam, weakness)
      Unbalanced(unbalanced) => :unbalanced(beam, unbalanced)
    }
  }

  if report.cases.is_empty() { :unloaded(beam) } else { :solved(report) }
}

// Every sheet gives both extremes of each curve in each span, and of each reaction. The whole
// beam's moments are what it opens on.
fn usual_queries(beam: Beam) -> List<Query> {
  var queries = both_senses(:moment, beam.whole())
  for span in beam.spans() {
    for effect in [Effect.moment, :shear, :deflection] { queries.append(both_senses(effect, span)) }
  }

  for joint in beam.joints {
    if joint.is_supported() {
      queries.append(both_senses(:reaction, Stretch { from: joint.x, to: joint.x }))
    }
  }

  queries
}

pub fn both_senses(effect: Effect, over: Stretch) -> List<Query> {
  [Query { effect, sense: :highest, over }, Query { effect, sense: :lowest, over }]
}
