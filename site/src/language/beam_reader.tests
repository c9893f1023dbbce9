import ./reading { complaints, unequal_spans }
import ./script { read_script }

fn beam_in(text: Str) -> Beam {
  read_script(text).bridge?.beam else panic("{complaints(text).join("; ")}")
}

test "a beam's statements can come in any order, and a later stiffness overrides an earlier one" {
  beam = beam_in("""
    Hinges at 12.5
    stiffness E 200 GPa I 0.5 m4
    supports fixed, spring 900 kN/m, free  # The last span overhangs.

    stiffness EI 7000 from 8 to b
    SPANS 10 20
    """)
  expect beam.joints == [
    Joint { x: 0, support: :fixed, name: "A" },
    Joint { x: 8000 },
    Joint { x: 10_000, support: :spring(900.0), name: "B" },
    Joint { x: 12_500, is_hinge: true },
    Joint { x: 30_000, name: "C" },
  ]
  expect beam.stiffness == [1e8, 7000.0, 1e8, 1e8]
}

test "a span's own stiffness, and a hinge on a support, add no joints" {
  beam = beam_in("{unequal_spans}stiffness 3e5 on span 2\nhinge at B")
  expect beam.stiffness == [1e5, 3e5]
    and beam.joints.map(joint => joint.is_hinge) == [false, true, false]
}

test "there can be a span for each letter but one" {
  expect beam_in("spans 25 x 10\nsupports pin 25 x roller\nstiffness 1").joints[25].name == "Z"
  expect complaints("spans 26 x 10") == ["1, 26 x 10: A beam can have up to 25 spans."]
}

test "the joint M isn't taken for metres" {
  beam = beam_in("spans 14 x 10\nsupports 15 x pin\nstiffness 1\nhinges at 12 M 25 m N")
  expect beam.joints.filter(joint => joint.is_hinge).map(joint => joint.x)
    == [12_000, 25_000, 120_000, 130_000]
}

test "what's missing is named" {
  expect complaints("").is_empty() and complaints("# Just a note").is_empty()
  expect complaints("stiffness 5")
    == ["1, stiffness: There’s no beam yet. Add a line such as “spans 18 24 18”."]
  expect complaints("spans 10 20\nstiffness 5")
    == ["1, spans: Nothing supports these spans. Add a line such as “supports pin roller roller”."]
  expect complaints("spans 10 20\nsupports 3 x pin\nstiffness 5 on span 1") == [
    "1, spans: The beam has no stiffness from 10 m to 30 m. Add a line such as “stiffness E 34 I 0.12”.",
  ]
  expect complaints("spans 10 20\nsupports pin pin") == [
    "2, pin pin: Expected 3 supports, for A to C, but found 2. Write “free” where there’s none.",
  ]
}

test "each wrong line gets its own mistake" {
  expect complaints(
    "{unequal_spans}hinge at 31\nhinge at D\nhinge at C\nhinge at 10.05\nspam 3\nspans 5\nstiffness 5 on span 3\nstiffness 5 from B to 2\nstiffness 5 6"
  )
    == [
      "4, 31: That’s past the end of the beam, which is 30 m long.",
      "5, D: Expected a position in m, or a letter from A to C, but found “D”.",
      "6, C: A hinge has to be between the beam’s ends.",
      "7, at 10.05: Supports, hinges and changes of stiffness have to be in the same place, or at least 0.1 m apart.",
      "8, spam: No statement starts with “spam”.",
      "9, spans: There’s already a “spans” line.",
      "10, span 3: The beam has only 2 spans.",
      "11, from B to 2: This has to run from left to right.",
      "12, 6: Expected the end of the line, but found “6”.",
    ]
}

test "a support can't be both fixed and hinged" {
  expect complaints("spans 5 5\nhinge at B\nsupports pin fixed pin\nstiffness 5")
    == ["3, supports pin fixed pin: B can’t be both fixed and hinged."]
}
