// Builds the load cases, one from each "case" or "vehicle" line and what's under it.
import ../engine/cases { Case, are_loaded, have_distinct_names }
import ../engine/names { are_same_name }
import ./blocks { Block, blocks_of }
import ./keywords { Keyword }
import ./line { Line, Mistake }
import ./load_reader { read_load }
import ./name_reader { read_new_name }
import ./places { Layout }
import ./slips { drop_knock_on_mistakes, refuse_lost_sum }
import ./statements { Statement }
import ./sum_reader { read_sum }
import ./vehicle_reader { read_vehicle }

// This keeps a sheet's work within bounds.
const most_cases = 40

// The case that takes any loads above the first heading.
const unnamed_case = "Loads"

// A case that has a mistake is still listed if it has a name, so that lines which name it aren't
// blamed too.
pub fn read_cases(
  statements: [Statement],
  layout: Layout,
  edit mistakes: List<Mistake>,
) -> List<Case> {
  claim have_distinct_names(result)
  claim if mistakes.is_empty() { are_loaded(result) }

  (unheaded, blocks) = blocks_of(statements)
  var cases = List<Case>()
  if not unheaded.is_empty() {
    cases.push(with_loads(Case { name: unnamed_case }, unheaded, layout, edit mistakes))
  }

  for block in blocks {
    cases.push(read_block(block, cases, layout, edit mistakes)) catch mistake {
      mistakes.push(mistake)
    }
  }

  drop_knock_on_mistakes(edit mistakes)
  cases
}

// Fails if the case can't have a name. Any other mistake is added to the list.
fn read_block(block: Block, earlier: [Case], layout: Layout, edit mistakes: List<Mistake>) -> Case {
  claim if succeeds {
    every case in earlier {
      case.name != result.name and not are_same_name(case.name, result.name)
    }
  }

  claim mistakes.size >= old mistakes.size
  claim if succeeds and mistakes.is_empty() and are_loaded(earlier) { result.is_loaded() }

  if earlier.size == most_cases {
    fail block.heading.blame("A sheet can have up to {most_cases} cases.")
  }

  var line = copy block.heading.line
  name = read_new_name(edit line, earlier)
  if block.heading.keyword is :vehicle {
    return Case { name, vehicle: read_vehicle(name, line, block, edit mistakes) }
  }

  var case = Case { name }
  is_empty = line.is_done() and block.body.is_empty()
  read_after_name(edit case, edit line, earlier) catch mistake { mistakes.push(mistake) }

  // A line that has no keyword may be its misspelt load, and has been blamed already.
  if is_empty and not mistakes.any(it => it.line == block.heading.stray_line) {
    advice = "Put some below it, or write a combination as in “{Keyword.case.example}”."
    mistakes.push(block.heading.blame("The case “{name}” has no loads. {advice}"))
  }

  with_loads(case, block.body, layout, edit mistakes)
}

// A case's heading ends with its name, or else with a sum.
fn read_after_name(edit case: Case, edit line: Line, earlier: [Case]) {
  if line.accept(["="]) {
    read_sum(edit case, edit line, earlier)
  } else {
    refuse_lost_sum(line, earlier)
  }

  line.finish()
}

fn with_loads(
  take case: Case,
  lines: [Statement],
  layout: Layout,
  edit mistakes: List<Mistake>,
) -> Case {
  claim result.name == old case.name
  claim mistakes.size >= old mistakes.size
  claim if mistakes.is_empty() and (old case.is_loaded() or not lines.is_empty()) {
    result.is_loaded()
  }

  for statement in lines {
    read_load(edit case, statement, layout) catch mistake { mistakes.push(mistake) }
  }

  case
}
