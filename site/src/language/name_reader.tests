import ./reading { complaints, lorry, unequal_spans }
import ./script { read_script }

test "no two cases share a name, and no case has two vehicles" {
  expect complaints(
    "{unequal_spans}{lorry}case LORRY\ncase Two = Lorry + 2 Lorry\ncase Loop = Loop"
  )
    == [
      "7, LORRY: There’s already a case or a vehicle called “LORRY”.",
      "8, 2 Lorry: A case can have only one vehicle.",
      "9, Loop: Couldn’t find a case or a vehicle called “Loop”.",
    ]
}

test "names that would look alike on the sheet are the same name" {
  for twin in [
    "dead  load",
    "Dead\tload",
    "Dead\u{a0}load",
    "Dead\u{2009}load",
    "De\u{200b}ad load",
  ] {
    expect complaints("{unequal_spans}case Dead load\nudl 1\ncase {twin}")
      == ["6, {twin}: There’s already a case or a vehicle called “{twin}”."]
    expect read_script(
      "{unequal_spans}case Deadload\ncase Dead load\ncheck sag under {twin} = 1"
    ).quotes[0].scope == :only(1)
  }
}

test "no case takes the name of the first tab, or of the loads above the first case" {
  expect complaints("{unequal_spans}udl 1\ncase loads\nvehicle all  Cases") == [
    "5, loads: There’s already a case or a vehicle called “loads”.",
    "6, all  Cases: “All cases” is the tab for all of them, so this needs another name.",
  ]
}
