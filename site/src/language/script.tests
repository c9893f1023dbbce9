import ./reading { bridge_with, complaints, lorry, unequal_spans }

test "the step is chosen to suit the beam, unless it's given" {
  expect bridge_with(lorry).step == 50 and bridge_with("{lorry}step 0.25").step == 250
  expect complaints("{unequal_spans}{lorry}step 0.001")
    == ["7, 0.001: That’s too many steps. On this beam, the least is 0.002 m."]
}

test "a mistake in a check leaves the bridge, and any other mistake doesn't" {
  text = "{unequal_spans}udl 5\ncheck reaction at 4 = 1\ncheck sag = 1 m\ncheck torsion = 1"
  expect read_script(text).bridge is not none
    and complaints(text) == [
      "5, 4: There’s no support there.",
      "6, m: This has to be in mm.",
      "7, torsion: Expected what to check, such as sagging, hogging, shear, sag or reaction, but found “torsion”.",
    ]
  for wrong in ["udk 5", "udl 5 at 3", "settle 5 at 3", "step 0", "tolerance", "case"] {
    expect read_script("{unequal_spans}udl 5\n{wrong}").bridge is none
  }
}

const vocabulary: List<Text> = [
  "spans", "supports", "stiffness", "hinge", "case", "udl", "point", "settle", "vehicle", "axles",
  "spacing", "step", "check", "tolerance", "title", "\n", "\n", "at", "on", "span", "from", "to",
  "under", "=", "+", "x", "E", "I", "B", "Lorry", "pin", "spring", "reaction", "least", "total",
  "shear", "0", "1", "2", "30", "-1", "1e99", "m", "é", "#",
]

test "any jumble of words is read, or is blamed where it stands" (
  lines: List<(u8, List<u8>)>,
  has_beam: Bool,
) {
  var text = if has_beam { "{unequal_spans}{lorry}" } else { "" }
  for (keyword, words) in lines {
    text.add(
      "{vocabulary[keyword % 15]} {words.map(it => vocabulary[Int(it) % vocabulary.size]).join(" ")}\n"
    )
  }

  expect read_script(text).bridge is not none or complaints(text).size > 0 or text.is_blank()
}
