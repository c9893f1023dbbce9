import ../engine/cases { Axle, Vehicle }
import ../engine/samples { spread }
import ./reading { bridge_with, complaints, lorry, unequal_spans }
import ./script { read_script }

test "a combination factors its cases and its vehicle, and can have loads of its own" {
  cases = bridge_with(
    "case LC 1\nudl 4\nsettle 2 at A\n{lorry}case ULS = 1.25 x lc 1 + 1.5Lorry\npoint 3 at 1"
  ).cases
  expect cases.map(case => case.name) == ["LC 1", "Lorry", "ULS"]
  expect cases[2].loads == [spread(0, 30_000, 5.0), :settlement(0, 2.5), :point(1000, 3.0)]
  expect cases[2].vehicle == Vehicle {
    name: "Lorry",
    axles: [
      Axle { weight: 90.0, behind: 0 },
      Axle { weight: 180.0, behind: 3600 },
      Axle { weight: 180.0, behind: 4800 },
    ],
  }
}

test "a term that could be read in two ways is refused" {
  winds = "{unequal_spans}case Wind\nudl 1\ncase X Wind\nudl 10\n"
  expect complaints("{winds}case ULS = 1.5 X Wind") == [
    "8, X Wind: “X” could mean times, or be part of the name. Put a * after the factor, as in “1.5 * Wind”.",
  ]
  expect complaints("{unequal_spans}case E\nudl 1\ncase L\nudl 2\ncase ULS = 1.0E+1L")
    == ["8, 1.0E+1: A factor can’t have an exponent. If E starts a name, put a space before it."]
}

const awkward_names: List<Text> = ["L", "E", "E1 L", "e-1 L", "X", "X L", "x E", "X X", "m", "m L"]

// Each case has a load of its own size, so the loads show which cases were taken.
test "a combination has the cases and factors that were meant, or else is refused" {
  parts = List.filled_by(awkward_names.size, i => "case {awkward_names[i]}\nudl {i + 1}\n").join("")
  (times, plus) = (each("", " ", " x ", "*", " × "), each("+", " + "))
  for i, first in awkward_names {
    for j, second in awkward_names {
      sum = "1{times}{first}{plus}1{times}{second}"
      bridge = read_script("{unequal_spans}{parts}case Sum = {sum}").bridge else {
        expect times is "" | " " | " x "
        continue
      }

      expect bridge.cases.last()?.loads == [i, j].map(it => spread(0, 30_000, F64(it + 1)))
    }
  }
}

test "cases that keep doubling are stopped" {
  doublings = List.filled_by(30, i => "case C{i + 1} = C{i} + C{i}").join("\n")
  expect complaints("{unequal_spans}case C0\nudl 1\n{doublings}")[0]
    == "13, case C8 = C7 + C7: A case can have up to 200 loads."
}
