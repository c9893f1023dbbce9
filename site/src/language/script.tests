import ../engine/quotes { Measure }
import ../engine/beam { Stretch }
import ../engine/cases { Axle, Vehicle }
import ../engine/samples { spread }
import ./reading { complaints, unequal_spans }

fn bridge_with(lines: Str) -> Bridge {
  text = "{unequal_spans}{lines}"
  read_script(text).bridge else panic("{complaints(text).join("; ")}")
}

const lorry = "vehicle Lorry\nspacing 3.6 1.2\naxles 60 2 x 120\n"

test "loads go in the case above them" {
  expect bridge_with(
    "udl 5\ncase Dead load\nudl 7 on span 2\nudl -1 from 2.5 to B\npoint 9 kN at C\nsettle 4 at b"
  ).cases
    == [
      Case { name: "Loads", loads: [spread(0, 30_000, 5.0)] },
      Case {
        name: "Dead load",
        loads: [
          spread(10_000, 30_000, 7.0), spread(2500, 10_000, -1.0), :point(30_000, 9.0),
          :settlement(10_000, 4.0),
        ],
      },
    ]
}

test "a combination factors its cases and its vehicle, and can have loads of its own" {
  cases = bridge_with(
    "case LC 1\nudl 4\nsettle 2 at A\n{lorry}case ULS = 1.25 x lc 1 + 1.5Lorry\npoint 3 at 1"
  ).cases
  expect cases.map(case => case.name) == ["LC 1", "Lorry", "ULS"]
  expect cases[2].loads == [spread(0, 30_000, 5.0), :settlement(0, 2.5), :point(1000, 3.0)]
  expect cases[2].vehicle == Vehicle {
    name: "Lorry",
    axles: [
      Axle { weight: 90.0, behind: 0 },
      Axle { weight: 180.0, behind: 3600 },
      Axle { weight: 180.0, behind: 4800 },
    ],
  }
}

test "a term that could be read in two ways is refused" {
  winds = "{unequal_spans}case Wind\nudl 1\ncase X Wind\nudl 10\n"
  expect complaints("{winds}case ULS = 1.5 X Wind") == [
    "8, X Wind: “X” could mean times, or be part of the name. Put a * after the factor, as in “1.5 * Wind”.",
  ]
  expect complaints("{unequal_spans}case E\nudl 1\ncase L\nudl 2\ncase ULS = 1.0E+1L")
    == ["8, 1.0E+1: A factor can’t have an exponent. If E starts a name, put a space before it."]
}

const awkward_names: List<Text> = ["L", "E", "E1 L", "e-1 L", "X", "X L", "x E", "X X", "m", "m L"]

// Each case has a load of its own size, so the loads show which cases were taken.
test "a combination has the cases and factors that were meant, or else is refused" {
  parts = List.filled_by(awkward_names.size, i => "case {awkward_names[i]}\nudl {i + 1}\n").join("")
  (times, plus) = (each("", " ", " x ", "*", " × "), each("+", " + "))
  for i, first in awkward_names {
    for j, second in awkward_names {
      sum = "1{times}{first}{plus}1{times}{second}"
      bridge = read_script("{unequal_spans}{parts}case Sum = {sum}").bridge else {
        expect times is "" | " " | " x "
        continue
      }

      expect bridge.cases.last()?.loads == [i, j].map(it => spread(0, 30_000, F64(it + 1)))
    }
  }
}

// What can stand below a heading. A line is the case's own if it is a load, or could be meant as
// one.
table Below     | text: Str           | is_own: Bool | is_mistake: Bool {
  blank         | ""                  | false        | false
  comment       | "# udl 5"           | false        | false
  zero_udl      | "udl 0"             | true         | false
  zero_point    | "point 0 at 3"      | true         | false
  settlement    | "settle 2 at B"     | true         | false
  bad_load      | "udl ten"           | true         | true
  misspelt_load | "uld 10"            | true         | true
  stray_axles   | "axles 100"         | true         | true
  stiffness     | "stiffness 2e5"     | false        | false
  bad_stiffness | "stiffness ten"     | false        | true
  second_spans  | "spans 5"           | false        | true
  check         | "check sag = 1"     | false        | false
  bad_check     | "check torsion = 1" | false        | true
}

test "a case is blamed just when it has no line of its own and adds up nothing" (
  drawn: List<(Bool, Below, Below)>,
) {
  var lines: List<Text> = unequal_spans.lines().map(line => "{line}"), blamed = List<Int>()
  for i, (wants_sum, first, second) in drawn[..min(drawn.size, 40)] {
    adds_up = wants_sum and i > 0
    lines.push(if adds_up { "case C{i} = 0 C{i - 1}" } else { "case C{i}" })
    if not (adds_up or first.is_own or second.is_own) { blamed.push(lines.size) }
    for below in [first, second] {
      lines.push(below.text)
      if below.is_mistake { blamed.push(lines.size) }
    }
  }

  expect read_script(lines.join("\n")).mistakes.map(mistake => Int(mistake.line)) == blamed
}

test "no two cases share a name, and no case has two vehicles" {
  expect complaints(
    "{unequal_spans}{lorry}case LORRY\ncase Two = Lorry + 2 Lorry\ncase Loop = Loop"
  )
    == [
      "7, LORRY: There’s already a case or a vehicle called “LORRY”.",
      "8, 2 Lorry: A case can have only one vehicle.",
      "9, Loop: Couldn’t find a case or a vehicle called “Loop”.",
    ]
}

test "names that would look alike on the sheet are the same name" {
  for twin in [
    "dead  load",
    "Dead\tload",
    "Dead\u{a0}load",
    "Dead\u{2009}load",
    "De\u{200b}ad load",
  ] {
    expect complaints("{unequal_spans}case Dead load\nudl 1\ncase {twin}")
      == ["6, {twin}: There’s already a case or a vehicle called “{twin}”."]
    expect read_script(
      "{unequal_spans}case Deadload\ncase Dead load\ncheck sag under {twin} = 1"
    ).quotes[0].scope == :only(1)
  }
}

test "no case takes the name of the first tab, or of the loads above the first case" {
  expect complaints("{unequal_spans}udl 1\ncase loads\nvehicle all  Cases") == [
    "5, loads: There’s already a case or a vehicle called “loads”.",
    "6, all  Cases: “All cases” is the tab for all of them, so this needs another name.",
  ]
}

test "a vehicle has to be whole, and has nothing but axles" {
  expect complaints(
    "{unequal_spans}axles 5\nvehicle A\nvehicle B\naxles 1 2\nvehicle C\naxles 1\nudl 5\nvehicle D\naxles 1\naxles 2\ncase E = A"
  )
    == [
      "4, axles: This has to come under a “vehicle” line.",
      "5, vehicle: This vehicle needs a line such as “axles 60 120”.",
      "7, axles: The vehicle has 2 axles, so expected 1 spacing, but found 0.",
      "10, udl: A vehicle has only axles. Put a “case” line above this load.",
      "13, axles: This vehicle already has its axles.",
    ]
}

test "cases that keep doubling are stopped" {
  doublings = List.filled_by(30, i => "case C{i + 1} = C{i} + C{i}").join("\n")
  expect complaints("{unequal_spans}case C0\nudl 1\n{doublings}")[0]
    == "13, case C8 = C7 + C7: A case can have up to 200 loads."
}

test "the step is chosen to suit the beam, unless it's given" {
  expect bridge_with(lorry).step == 50 and bridge_with("{lorry}step 0.25").step == 250
  expect complaints("{unequal_spans}{lorry}step 0.001")
    == ["7, 0.001: That’s too many steps. On this beam, the least is 0.002 m."]
}

test "a check says what, where and under which case" {
  script = read_script(
    "{unequal_spans}check max shear at 4 under lorry = -80 kN\ncheck min reaction=5\ncheck sagging in span 2 = 1 kNm\ntolerance 0.5%\ntitle Mill Lane, 1,200 t\n{lorry}"
  )
  expect script.quotes.map(it => (it.line, it.measure, it.over, it.scope, it.value)) == [
    (4, :shear, Stretch { from: 4000, to: 4000 }, :only(0), -80.0),
    (5, :least_reaction, Stretch { from: 0, to: 30_000 }, :all, 5.0),
    (6, :sagging, Stretch { from: 10_000, to: 30_000 }, :all, 1.0),
  ]
  expect script.tolerance == 0.5 and script.title == "Mill Lane, 1,200 t"
}

test "a mistake in a check leaves the bridge, and any other mistake doesn't" {
  text = "{unequal_spans}udl 5\ncheck reaction at 4 = 1\ncheck sag = 1 m\ncheck torsion = 1"
  expect read_script(text).bridge is not none
    and complaints(text) == [
      "5, 4: There’s no support there.",
      "6, m: This has to be in mm.",
      "7, torsion: Expected what to check, such as sagging, hogging, shear, sag or reaction, but found “torsion”.",
    ]
  for wrong in ["udk 5", "udl 5 at 3", "settle 5 at 3", "step 0", "tolerance", "case"] {
    expect read_script("{unequal_spans}udl 5\n{wrong}").bridge is none
  }
}

// The sheet would read a zero in any of these places, as if it were a result.
test "a check has to be on the beam, and a reaction at a support" {
  overhang = "spans 10 2\nsupports pin roller free\nstiffness 1e5\nudl 1\n"
  expect complaints(
    "{overhang}check sag at 12 = 1\ncheck sag at 12.001 = 1\ncheck sag at -0.001 = 1\ncheck sag from B to 10 = 1\ncheck reaction at C = 1\ncheck reaction from 1 to 2 = 1\nsettle 1 at C"
  )
    == [
      "6, 12.001: That’s past the end of the beam, which is 12 m long.",
      "7, -0.001: Expected a position from 0 to 12500 m.",
      "8, from B to 10: This has to run from left to right.",
      "9, C: There’s no support there.",
      "10, from: Expected “=”, but found “from”.",
      "11, C: There’s no support there.",
    ]
}

test "a total's length is cut back to its first and last supports" {
  beam = "spans 2 10 20 3\nsupports free spring 900 free fixed free\nstiffness 1e5\nudl 1\n"
  for (words, measure, from, to) in [
    ("total reaction", Measure.total, 2000, 32_000),
    ("Max Total Reaction from 1 to 33 under Loads", :total, 2000, 32_000),
    ("least total reaction from B to D", :least_total, 2000, 32_000),
    ("min total reaction from 2.001 to E", :least_total, 32_000, 32_000),
    ("total reaction from A to 31.999", :total, 2000, 2000),
    ("total reaction in span 3", :total, 32_000, 32_000),
    ("total reaction at B", :total, 2000, 2000),
  ] {
    quotes = read_script("{beam}check {words} = 1 kN").quotes
    expect quotes.map(it => (it.measure, it.over)) == [(measure, Stretch { from, to })]
  }
}

test "a total with no support is a mistake in its own line" {
  overhang = "spans 10 2\nsupports pin roller free\nstiffness 1e5\nudl 1\n"
  checks = [
    "total reaction from 0.001 to 9.999",
    "least total reaction from 11 to C",
    "total reaction at C",
    "total reaction from B to A",
    "total shear",
    "least total",
  ]
  text = overhang + checks.map(it => "check {it} = 1").join("\n")
  expect read_script(text).bridge is not none
  expect complaints(text) == [
    "5, total reaction from 0.001 to 9.999: There’s no support in that length.",
    "6, least total reaction from 11 to C: There’s no support in that length.",
    "7, C: There’s no support there.",
    "8, from B to A: This has to run from left to right.",
    "9, shear: Expected “reaction”, but found “shear”.",
    "10, =: Expected “reaction”, but found “=”.",
  ]
  expect complaints("spans 10\nsupports free free\nstiffness 1e5\ncheck total reaction = 0")
    == ["4, total reaction: There’s no support in that length."]
}

const vocabulary: List<Text> = [
  "spans", "supports", "stiffness", "hinge", "case", "udl", "point", "settle", "vehicle", "axles",
  "spacing", "step", "check", "tolerance", "title", "\n", "\n", "at", "on", "span", "from", "to",
  "under", "=", "+", "x", "E", "I", "B", "Lorry", "pin", "spring", "reaction", "least", "total",
  "shear", "0", "1", "2", "30", "-1", "1e99", "m", "é", "#",
]

test "any jumble of words is read, or is blamed where it stands" (
  lines: List<(u8, List<u8>)>,
  has_beam: Bool,
) {
  var text = if has_beam { "{unequal_spans}{lorry}" } else { "" }
  for (keyword, words) in lines {
    text.add(
      "{vocabulary[keyword % 15]} {words.map(it => vocabulary[Int(it) % vocabulary.size]).join(" ")}\n"
    )
  }

  expect read_script(text).bridge is not none or complaints(text).size > 0 or text.is_blank()
}

test "a case's lane loads add up, and a combination carries them with its factors" {
  cases = bridge_with(
    "lane 4\nlane 6 kN/m\ncase Nil\nlane 0\n{lorry}case ULS = 1.5 Loads + -1 Nil + Lorry\nlane 2\ncase Off = 0 Loads"
  ).cases
  expect cases.map(case => case.lane) == [10.0, 0.0, none, 17.0, 0.0]
  expect cases.all(case => case.loads.is_empty())
}

test "a lane load that's below zero, says where it goes or is a vehicle's is one mistake" {
  stays_put = "A lane load goes wherever it’s worst. For a load that stays put, use “udl”."
  below_zero = "This would make a lane load less than zero."
  (lines, complaint) = each(
    ("lane -5", "5, -5: Expected a lane load from 0 to 1000000 kN/m."),
    ("lane 10\nlane -5", "6, -5: Expected a lane load from 0 to 1000000 kN/m."),
    ("lane 10 on span 1", "5, on span 1: {stays_put}"),
    ("lane 10 kN/m from 2 to B", "5, from 2 to B: {stays_put}"),
    ("lane 10 at 5", "5, at 5: {stays_put}"),
    ("lane 10 5", "5, 5: Expected the end of the line, but found “5”."),
    (
      "lane 10\nvehicle V\naxles 100\nlane 10",
      "8, lane: A vehicle has only axles. Put a “case” line above this load.",
    ),
    ("lane 10\ncase X = -1 Traffic\ncase Y = X", "6, -1 Traffic: {below_zero}"),
    ("lane 10\ncase X = 2 Traffic + -1 Traffic", "6, -1 Traffic: {below_zero}"),
  )
  text = "{unequal_spans}case Traffic\n{lines}"
  expect complaints(text) == [complaint] and read_script(text).bridge is none
}
