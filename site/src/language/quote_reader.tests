import ./reading { complaints, lorry, unequal_spans }
import ./script { read_script }

const overhang = "spans 10 2\nsupports pin roller free\nstiffness 1e5\nudl 1\n"

test "a check says what, where and under which case" {
  script = read_script(
    "{unequal_spans}check max shear at 4 under lorry = -80 kN\ncheck min reaction=5\ncheck sagging in span 2 = 1 kNm\ntolerance 0.5%\ntitle Mill Lane, 1,200 t\n{lorry}"
  )
  expect script.quotes.map(it => (it.line, it.measure, it.over, it.scope, it.value)) == [
    (4, :shear, Stretch { from: 4000, to: 4000 }, :only(0), -80.0),
    (5, :least_reaction, Stretch { from: 0, to: 30_000 }, :all, 5.0),
    (6, :sagging, Stretch { from: 10_000, to: 30_000 }, :all, 1.0),
  ]
  expect script.tolerance == 0.5 and script.title == "Mill Lane, 1,200 t"
}

// The sheet would read a zero in any of these places, as if it were a result.
test "a check has to be on the beam, and a reaction at a support" {
  expect complaints(
    "{overhang}check sag at 12 = 1\ncheck sag at 12.001 = 1\ncheck sag at -0.001 = 1\ncheck sag from B to 10 = 1\ncheck reaction at C = 1\ncheck reaction from 1 to 2 = 1\nsettle 1 at C"
  )
    == [
      "6, 12.001: That’s past the end of the beam, which is 12 m long.",
      "7, -0.001: Expected a position from 0 to 12500 m.",
      "8, from B to 10: This has to run from left to right.",
      "9, C: There’s no support there.",
      "10, from: Expected “=”, but found “from”.",
      "11, C: There’s no support there.",
    ]
}

test "a total's length is cut back to its first and last supports" {
  beam = "spans 2 10 20 3\nsupports free spring 900 free fixed free\nstiffness 1e5\nudl 1\n"
  for (words, measure, from, to) in [
    ("total reaction", Measure.total, 2000, 32_000),
    ("Max Total Reaction from 1 to 33 under Loads", :total, 2000, 32_000),
    ("least total reaction from B to D", :least_total, 2000, 32_000),
    ("min total reaction from 2.001 to E", :least_total, 32_000, 32_000),
    ("total reaction from A to 31.999", :total, 2000, 2000),
    ("total reaction in span 3", :total, 32_000, 32_000),
    ("total reaction at B", :total, 2000, 2000),
  ] {
    quotes = read_script("{beam}check {words} = 1 kN").quotes
    expect quotes.map(it => (it.measure, it.over)) == [(measure, Stretch { from, to })]
  }
}

test "a total with no support is a mistake in its own line" {
  checks = [
    "total reaction from 0.001 to 9.999",
    "least total reaction from 11 to C",
    "total reaction at C",
    "total reaction from B to A",
    "total shear",
    "least total",
  ]
  text = overhang + checks.map(it => "check {it} = 1").join("\n")
  expect read_script(text).bridge is not none
  expect complaints(text) == [
    "5, total reaction from 0.001 to 9.999: There’s no support in that length.",
    "6, least total reaction from 11 to C: There’s no support in that length.",
    "7, C: There’s no support there.",
    "8, from B to A: This has to run from left to right.",
    "9, shear: Expected “reaction”, but found “shear”.",
    "10, =: Expected “reaction”, but found “=”.",
  ]
  expect complaints("spans 10\nsupports free free\nstiffness 1e5\ncheck total reaction = 0")
    == ["4, total reaction: There’s no support in that length."]
}
