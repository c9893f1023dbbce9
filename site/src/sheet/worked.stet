// A script with its own results. The sheet is drawn from this alone.
import ../engine/outcome { Job, Outcome }
import ../engine/quotes { Comparison, are_comparisons_of, compare_all }
import ../engine/report { Report }
import ../engine/stability { find_weakness }
import ../language/script { Script }

pub type Worked { pub readonly script: Script, job: Job?, pub readonly outcome: Outcome? }
  claim is_job_for(@job, @script) and (@outcome is none) == (@job is none)
  // One script is never shown with another's results.
  claim if @outcome is some(:solved(report)) { @job is some(job) and is_solved_from(report, job) }

fn job_for(script: Script) -> Job? {
  claim is_job_for(result, script)

  Job(try script.bridge, script.quotes)
}

spec fn is_job_for(job: Job?, script: Script) -> Bool {
  wanted = job else return script.bridge is none
  identical(some(wanted.bridge), script.bridge) and every quote in script.quotes {
    wanted.queries.has(quote.query()) and wanted.queries.has(quote.least_query())
  }
}

// It takes both kinds of sameness, since a NaN isn't `==` to itself, and two zeros that are `==`
// needn't be identical.
spec fn is_solved_from(report: Report, job: Job) -> Bool {
  bridge = job.bridge
  report.queries == job.queries
    and report.step == bridge.step
    and report.cases.size > 0
    and (identical(report.frame.beam, bridge.beam) or report.frame.beam == bridge.beam)
    and (identical(report.cases, bridge.cases) or report.cases == bridge.cases)
}

// This does the solving, which can take seconds.
pub fn Worked.new(take script: Script) -> Worked {
  claim identical(result.script, script)
  claim if script.bridge is some(bridge) {
    (result.outcome is some(:unsupported(_, _))) == (find_weakness(bridge.beam) is not none)
  }

  job = job_for(script)
  Worked { outcome: job?.run(), script, job }
}

// A new title or a quoted figure needs nothing solved. Returns none if the script does.
pub fn Worked.reused_for(self, script: Script) -> Worked? {
  claim if result is some(worked) { identical(worked.script, script) }

  job = job_for(script)
  if job == @job { Worked { script, job, outcome: @outcome } } else { none }
}

pub fn Worked.comparisons(self) -> List<Comparison> {
  claim if @outcome is some(:solved(report)) {
    are_comparisons_of(result, @script.quotes, report, @script.tolerance)
  } else {
    result.is_empty()
  }

  some(:solved(report)) = @outcome else return []
  compare_all(@script.quotes, report, @script.tolerance)
}
