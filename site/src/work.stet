// Keeps the results up to date with the statements. The work is done on another core, so that a
// long crossing doesn't hold up typing.
import worker
import ./engine/quotes { Comparison }
import ./language/script { Script }
import ./sheet/worked { Worked }
import ./source

// A pause lets someone finish a number. A line that's half typed gets longer, since its mistake
// takes the results away.
const typing_pause = 150ms
const mistake_pause = 900ms

pub var worked: Worked? = none

pub live is_behind = @worked?.script != source.script

pub live comparisons: List<Comparison> = @worked?.comparisons() else []

task work_out {
  restart on source.script

  script = source.script
  if @worked is some(last) {
    if last.reused_for(script) is some(reused) {
      @worked = reused
      return
    }

    await sleep(if script.bridge is none { mistake_pause } else { typing_pause })
  }

  @worked = if script.bridge is none { Worked(script) } else { await run(script) }
}

// If the browser won't start a worker, the page does the job itself.
fn run(script: Script) -> Worked { (await worker.run(() => Worked(script))) else Worked(script) }
