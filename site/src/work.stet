// Keeps the results up to date with the statements. The work is done on another core, so that a
// long crossing doesn't hold up typing.
import worker
import ./engine/outcome { Job, Outcome }
import ./engine/quotes { Comparison, compare_all }
import ./language/script { Script }
import ./source

// A pause lets someone finish a number. A line that's half typed gets longer, since its mistake
// takes the results away.
const typing_pause = 150ms
const mistake_pause = 900ms

// The sheet is drawn from this alone, so it never mixes one script with another's results. There's
// no outcome if the script has no bridge.
pub data Worked { script: Script, outcome: Outcome? }

pub var worked: Worked? = none

pub live is_behind = @worked?.script != source.script

pub live comparisons: List<Comparison> = match @worked {
  some(Worked { script, outcome: some(:solved(report)) }) =>
    compare_all(script.quotes, report, script.tolerance)
  else => []
}

task work_out {
  restart on source.script

  script = source.script
  job = job_for(script)
  if @worked is some(last) {
    // A new title or a quoted figure needs nothing solved.
    if job_for(last.script) == job {
      @worked = Worked { script, outcome: last.outcome }
      return
    }

    await sleep(if job is none { mistake_pause } else { typing_pause })
  }

  outcome: Outcome? = if job is some(wanted) { await run(wanted) } else { none }
  @worked = Worked { script, outcome }
}

fn job_for(script: Script) -> Job? { Job(try script.bridge, script.quotes) }

// If the browser won't start a worker, the page does the job itself.
fn run(job: Job) -> Outcome { (await worker.run(() => job.run())) else job.run() }
