// Reads the name of a case or a vehicle, where it's given and where it's used.
import ../engine/cases { Case }
import ../engine/names { all_cases, are_same_name }
import ./line { Line }

// Names have to differ, or an extreme's case wouldn't be just one.
pub fn read_new_name(edit line: Line, earlier: [Case]) -> Text {
  claim if succeeds {
    every case in earlier { case.name != result and not are_same_name(case.name, result) }
  }

  name = line.name()
  if earlier.any(case => are_same_name(case.name, name)) {
    fail line.blame(1, "There’s already a case or a vehicle called “{name}”.")
  }

  if are_same_name(name, all_cases) {
    fail line.blame(1, "“{all_cases}” is the tab for all of them, so this needs another name.")
  }

  name
}

// Reads a case's name, and gives its index.
pub fn read_case_name(edit line: Line, cases: [Case]) -> Size {
  first = line.at
  name = line.name()
  cases.find_where(case => are_same_name(case.name, name))
    else fail line.blame(first, "Couldn’t find a case or a vehicle called “{name}”.")
}
