// Builds the load cases and the vehicles. A load, or a list of axles, belongs to the nearest
// "case" or "vehicle" line above it.
import ../engine/cases { Axle, Case, Vehicle, are_loaded, have_distinct_names }
import ../engine/loads { Load }
import ../engine/names { all_cases, are_same_name }
import ./keywords { Keyword }
import ./line { Line, Mistake, millimetres }
import ./places { Layout }
import ./slips { drop_knock_on_mistakes, refuse_lost_sum }
import ./statements { Statement }

// These keep a sheet's work within bounds. Cases that add each other up could double it each time.
const most_cases = 40
const most_loads = 200
const most_axles = 40

// The case that takes any loads above the first "case" line.
const unnamed_case = "Loads"

// A case that has a mistake is still listed, so that lines which name it aren't blamed too.
pub fn read_cases(
  statements: [Statement],
  layout: Layout,
  edit mistakes: List<Mistake>,
) -> List<Case> {
  claim have_distinct_names(result)
  claim if mistakes.is_empty() { are_loaded(result) }

  var cases = List<Case>()
  for block in blocks_of(statements) {
    name = name_of(block[0], cases) catch mistake {
      mistakes.push(mistake)
      continue
    }

    case = if block[0].keyword is :vehicle {
      Case { name, vehicle: read_vehicle(name, block, edit mistakes) }
    } else {
      read_case(name, block, cases, layout, edit mistakes)
    }

    cases.push(case)
  }

  drop_knock_on_mistakes(edit mistakes)
  cases
}

fn blocks_of(statements: [Statement]) -> List<List<Statement>> {
  var blocks = List<List<Statement>>()
  for statement in statements {
    if statement.keyword.topic is not :loads { continue }
    if blocks.is_empty() or statement.is_heading() { blocks.push([]) }
    blocks[blocks.size - 1].push(statement)
  }

  blocks
}

// Names have to differ, or an extreme's case wouldn't be just one.
fn name_of(heading: Statement, earlier: [Case]) -> Text {
  claim if succeeds {
    every case in earlier { case.name != result and not are_same_name(case.name, result) }
  }

  if earlier.is_empty() and not heading.is_heading() { return unnamed_case }
  if earlier.size == most_cases {
    fail heading.blame("A sheet can have up to {most_cases} cases.")
  }

  var line = copy heading.line
  name = line.name()
  if earlier.any(case => are_same_name(case.name, name)) {
    fail line.blame(1, "There’s already a case or a vehicle called “{name}”.")
  }

  if are_same_name(name, all_cases) {
    fail line.blame(1, "“{all_cases}” is the tab for all of them, so this needs another name.")
  }

  name
}

// Reads a case's name, and gives its index.
pub fn read_case_name(edit line: Line, cases: [Case]) -> Size {
  first = line.at
  name = line.name()
  cases.find_where(case => are_same_name(case.name, name))
    else fail line.blame(first, "Couldn’t find a case or a vehicle called “{name}”.")
}

fn read_case(
  name: Str,
  block: [Statement],
  earlier: [Case],
  layout: Layout,
  edit mistakes: List<Mistake>,
) -> Case {
  claim result.name == name
  claim mistakes.size >= old mistakes.size
  claim if mistakes.is_empty() and are_loaded(earlier) { result.is_loaded() }

  var case = Case { name }
  for at, statement in block {
    invariant if mistakes.is_empty() and are_loaded(earlier) {
      case.is_loaded() or block[..at].all(is_only_a_name)
    }

    add_to(edit case, statement, earlier, layout) catch mistake {
      mistakes.push(mistake)
    }
  }

  heading = block[0]
  if block.all(is_only_a_name) and not mistakes.any(it => it.line == heading.stray_line) {
    advice = "Put some below it, or write a combination as in “{Keyword.case.example}”."
    mistakes.push(heading.blame("The case “{name}” has no loads. {advice}"))
  }

  case
}

// Whether it's a heading that adds up nothing, such as "case Dead" or "case ULS 2 Dead".
fn is_only_a_name(statement: Statement) -> Bool {
  var line = copy statement.line
  _ = line.name() catch _ { return false }
  statement.keyword is :case and line.is_done()
}

fn add_to(edit case: Case, statement: Statement, earlier: [Case], layout: Layout) {
  claim if old case.is_loaded() { case.is_loaded() }
  claim if succeeds and are_loaded(earlier) { case.is_loaded() or is_only_a_name(statement) }

  var line = copy statement.line
  match statement.keyword {
    :case => add_sum(edit case, edit line, earlier)
    :udl => {
      intensity = line.amount(:intensity)
      add_load(edit case, :spread(layout.stretch(edit line), intensity), line)
    }
    :lane => {
      case.lane = (case.lane else 0.0) + line.amount(:lane)
      if line.peek() is "on" | "in" | "from" | "at" {
        first = line.at
        _ = line.rest()
        fail line.blame(
          first,
          "A lane load goes wherever it’s worst. For a load that stays put, use “udl”.",
        )
      }
    }
    :point => {
      force = line.amount(:force)
      line.demand("at")
      add_load(edit case, :point(layout.position(edit line), force), line)
    }
    :settle => {
      drop = line.amount(:settlement)
      line.demand("at")
      add_load(edit case, :settlement(layout.support(edit line), drop), line)
    }
    else => fail statement.blame("This has to come under a “vehicle” line.")
  }

  line.finish()
}

fn add_load(edit case: Case, load: Load, line: Line) {
  if case.loads.size == most_loads {
    fail line.blame(0, "A case can have up to {most_loads} loads.")
  }

  case.loads.push(load)
}

// Reads "ULS = 1.35 Dead + 1.5 Lorry", or just "Dead".
fn add_sum(edit case: Case, edit line: Line, earlier: [Case]) {
  refuse_lost_sum(line, earlier)
  _ = line.name()
  if not line.accept(["="]) { return }
  loop {
    first = line.at
    factor = read_factor(edit line, earlier)
    index = read_case_name(edit line, earlier)
    part = earlier[index]
    case.parts.push(index)
    for load in part.loads { add_load(edit case, load.times(factor), line) }
    if part.vehicle is some(vehicle) {
      if case.vehicle is not none { fail line.blame(first, "A case can have only one vehicle.") }
      case.vehicle = vehicle.times(factor)
    }

    if part.lane is some(intensity) {
      if intensity * factor < 0.0 {
        fail line.blame(first, "This would make a lane load less than zero.")
      }

      case.lane = (case.lane else 0.0) + intensity * factor
    }

    if not line.accept(["+"]) { return }
  }
}

// Reads the factor in "1.35 Dead" or "1.35 x Dead" if there is one, and otherwise gives 1.
fn read_factor(edit line: Line, cases: [Case]) -> F64 {
  if not line.is_at_number() { return 1.0 }
  factor = line.factor()
  var as_name = copy line
  if line.accept_times() and as_name.peek() == "x" {
    first = as_name.at
    name = as_name.name()
    if cases.any(case => are_same_name(case.name, name)) {
      fail as_name.blame(
        first,
        "“{name[..1]}” could mean times, or be part of the name. Put a * after the factor, as in “1.5 * Wind”.",
      )
    }
  }

  factor
}

fn read_vehicle(name: Str, block: [Statement], edit mistakes: List<Mistake>) -> Vehicle {
  axles = read_axles(block) catch mistake {
    mistakes.push(mistake)
    List<Axle>()
  }

  Vehicle { name, axles }
}

fn read_axles(block: [Statement]) -> List<Axle> {
  var weights = List<F64>(), gaps = List<F64>()
  for statement in block {
    var line = copy statement.line
    match statement.keyword {
      :vehicle => _ = line.name()
      :axles if weights.is_empty() => weights = line.amounts(:axle)
      :spacing if gaps.is_empty() => gaps = line.amounts(:spacing)
      :axles | :spacing =>
        fail statement.blame("This vehicle already has its {statement.keyword.name}.")
      else => fail statement.blame("A vehicle has only axles. Put a “case” line above this load.")
    }

    line.finish()
    if weights.size > most_axles {
      fail line.blame(1, "A vehicle can have up to {most_axles} axles.")
    }
  }

  if weights.is_empty() {
    fail block[0].blame("This vehicle needs a line such as “axles 60 120”.")
  }

  if gaps.size != weights.size - 1 {
    wanted = "{weights.size.with_noun("axle", "axles")}, so expected {(weights.size - 1).with_noun("spacing", "spacings")}"
    fail block[block.size - 1].blame("The vehicle has {wanted}, but found {gaps.size}.")
  }

  List.filled_by(weights.size, i => Axle { weight: weights[i], behind: gaps[..i].sum(millimetres) })
}
