// Reads a combination, which adds up earlier cases with their factors.
import ../engine/cases { Case, are_loaded }
import ../engine/names { are_same_name }
import ./line { Line }
import ./load_reader { add_load }
import ./name_reader { read_case_name }

// Reads the "1.35 Dead + 1.5 Lorry" that follows an "=".
pub fn read_sum(edit case: Case, edit line: Line, earlier: [Case]) {
  claim if succeeds and are_loaded(earlier) { case.is_loaded() }

  loop {
    first = line.at
    factor = read_factor(edit line, earlier)
    index = read_case_name(edit line, earlier)
    part = earlier[index]
    case.parts.push(index)
    for load in part.loads { add_load(edit case, load.times(factor), line) }
    if part.vehicle is some(vehicle) {
      if case.vehicle is not none { fail line.blame(first, "A case can have only one vehicle.") }
      case.vehicle = vehicle.times(factor)
    }

    if part.lane is some(intensity) {
      if intensity * factor < 0.0 {
        fail line.blame(first, "This would make a lane load less than zero.")
      }

      case.lane = (case.lane else 0.0) + intensity * factor
    }

    if not line.accept(["+"]) { return }
  }
}

// Reads the factor in "1.35 Dead" or "1.35 x Dead" if there is one, and otherwise gives 1.
fn read_factor(edit line: Line, cases: [Case]) -> F64 {
  if not line.is_at_number() { return 1.0 }
  factor = line.factor()
  var as_name = copy line
  if line.accept_times() and as_name.peek() == "x" {
    first = as_name.at
    name = as_name.name()
    if cases.any(case => are_same_name(case.name, name)) {
      fail as_name.blame(
        first,
        "“{name[..1]}” could mean times, or be part of the name. Put a * after the factor, as in “1.5 * Wind”.",
      )
    }
  }

  factor
}
