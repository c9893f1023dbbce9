import ../engine/samples { spread }
import ./reading { bridge_with, unequal_spans }
import ./script { read_script }

test "loads go in the case above them" {
  expect bridge_with(
    "udl 5\ncase Dead load\nudl 7 on span 2\nudl -1 from 2.5 to B\npoint 9 kN at C\nsettle 4 at b"
  ).cases
    == [
      Case { name: "Loads", loads: [spread(0, 30_000, 5.0)] },
      Case {
        name: "Dead load",
        loads: [
          spread(10_000, 30_000, 7.0), spread(2500, 10_000, -1.0), :point(30_000, 9.0),
          :settlement(10_000, 4.0),
        ],
      },
    ]
}

// What can stand below a heading. A line is the case's own if it is a load, or could be meant as
// one.
table Below     | text: Str           | is_own: Bool | is_mistake: Bool {
  blank         | ""                  | false        | false
  comment       | "# udl 5"           | false        | false
  zero_udl      | "udl 0"             | true         | false
  zero_point    | "point 0 at 3"      | true         | false
  settlement    | "settle 2 at B"     | true         | false
  bad_load      | "udl ten"           | true         | true
  misspelt_load | "uld 10"            | true         | true
  stray_axles   | "axles 100"         | true         | true
  stiffness     | "stiffness 2e5"     | false        | false
  bad_stiffness | "stiffness ten"     | false        | true
  second_spans  | "spans 5"           | false        | true
  check         | "check sag = 1"     | false        | false
  bad_check     | "check torsion = 1" | false        | true
}

test "a case is blamed just when it has no line of its own and adds up nothing" (
  drawn: List<(Bool, Below, Below)>,
) {
  var lines: List<Text> = unequal_spans.lines().map(line => "{line}"), blamed = List<Int>()
  for i, (wants_sum, first, second) in drawn[..min(drawn.size, 40)] {
    adds_up = wants_sum and i > 0
    lines.push(if adds_up { "case C{i} = 0 C{i - 1}" } else { "case C{i}" })
    if not (adds_up or first.is_own or second.is_own) { blamed.push(lines.size) }
    for below in [first, second] {
      lines.push(below.text)
      if below.is_mistake { blamed.push(lines.size) }
    }
  }

  expect read_script(lines.join("\n")).mistakes.map(mistake => Int(mistake.line)) == blamed
}
