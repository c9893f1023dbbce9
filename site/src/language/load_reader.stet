// Reads the lines that load a case: "udl", "lane", "point" and "settle".
import ../engine/cases { Case }
import ../engine/loads { Load }
import ./line { Line }
import ./places { Layout }
import ./statements { Statement }

// This keeps a sheet's work within bounds. Cases that add each other up could double it each time.
const most_loads = 200

pub fn read_load(edit case: Case, statement: Statement, layout: Layout) {
  claim if succeeds or old case.is_loaded() { case.is_loaded() }

  var line = copy statement.line
  match statement.keyword {
    :udl => {
      intensity = line.amount(:intensity)
      add_load(edit case, :spread(layout.stretch(edit line), intensity), line)
    }
    :lane => {
      case.lane = (case.lane else 0.0) + line.amount(:lane)
      if line.peek() is "on" | "in" | "from" | "at" {
        first = line.at
        _ = line.rest()
        fail line.blame(
          first,
          "A lane load goes wherever it’s worst. For a load that stays put, use “udl”.",
        )
      }
    }
    :point => {
      force = line.amount(:force)
      line.demand("at")
      add_load(edit case, :point(layout.position(edit line), force), line)
    }
    :settle => {
      drop = line.amount(:settlement)
      line.demand("at")
      add_load(edit case, :settlement(layout.support(edit line), drop), line)
    }
    else => fail statement.blame("This has to come under a “vehicle” line.")
  }

  line.finish()
}

pub fn add_load(edit case: Case, load: Load, line: Line) {
  if case.loads.size == most_loads {
    fail line.blame(0, "A case can have up to {most_loads} loads.")
  }

  case.loads.push(load)
}
