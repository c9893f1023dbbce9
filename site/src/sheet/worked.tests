import ../engine/quotes { Measure }
import ../language/script { read_script }

// The sheet's own figure for each "check" line.
fn figures(statements: Str) -> List<F64> {
  Worked(read_script(statements)).comparisons().map(it => it.extreme.reading.value.round_to(3))
}

// By hand, the reactions are 40 and 110 kN, and the shear is 40, −60 and then 50 kN. The moment is
// 200 kN·m under the first load and −100 kN·m at B. That load sinks by 20.833 − 6.25 mm, and the
// tip by 8 − 12.5 mm.
const overhang =
  "spans 10 2\nsupports pin roller free\nstiffness 1e5\npoint 100 at 5\npoint 50 at C\n"

// Each measure has a row, so one that's added later can't go untested.
table by_hand(measure: Measure) -> List<(Str, F64)> {
  :sagging        => [("sagging", 200.0), ("sagging in span 2", 0.0)]
  :hogging        => [("hogging", -100.0), ("hogging from 1 to 4", 40.0)]
  :moment         => [("moment", 200.0), ("moment in span 2", -100.0)]
  :shear          => [("shear", -60.0), ("shear in span 2", 50.0), ("shear from A to 5", 40.0)]
  :sag            => [("sag at 5", 14.583), ("sag in span 2", 0.0)]
  :lift           => [("lift", -4.5), ("lift in span 1", 0.0)]
  :deflection     => [("deflection from 5 to C", 14.583), ("deflection in span 2", -4.5)]
  :reaction       => [("reaction", 110.0), ("reaction at A", 40.0)]
  :least_reaction => [("least reaction", 40.0), ("least reaction at B", 110.0)]
  :total          => [("total reaction", 150.0), ("total reaction in span 2", 110.0)]
  :least_total    => [("least total reaction", 150.0), ("least total reaction from A to 9", 40.0)]
}

test "each word that can be checked is compared with its own figure" {
  for (words, figure) in by_hand(each(Measure.all)) {
    expect figures("{overhang}check {words} = 1") == [figure]
  }
}

test "a negative factor turns loads and axles round" {
  parts = "spans 10\nsupports pin roller\nstiffness 1e5\ncase Wind\npoint 8 at 5\nudl 2\nvehicle Cart\naxles 100\n"
  checks = "check hogging under Up = 1\ncheck sagging at 5 under Up = 1"
  expect figures("{parts}case Up = -2 Wind + -0.5 Cart\n{checks}") == [-215.0, -90.0]
}

test "a spring has a reaction to check, and holds the beam lengthways" {
  sprung = "spans 10\nsupports spring 500 roller\nstiffness 1e5\npoint 100 at 4\n"
  expect figures("{sprung}check reaction at A = 1\ncheck sag at A = 1") == [60.0, 120.0]
}

test "a case whose load is zero is compared, and one with no loads isn't" {
  empty = "spans 10\nsupports pin roller\nstiffness 1e5\ncheck sagging = 1\ncase Empty\n"
  expect figures("{empty}udl 0") == [0.0] and figures(empty).is_empty()
}

// The hinge makes the last span a simple one, so its sagging is PL/4.
test "a short span's peak is found at the end of a long viaduct" {
  set_time_limit(120s)
  viaduct = "spans 10 x 200 5\nsupports pin 11 x roller\nhinge at K\nstiffness 1e7\n"
  expect figures("{viaduct}vehicle Axle\naxles 100\ncheck sagging in span 11 = 120") == [125.0]
}

test "a step that's as long as the span doesn't jump over it" {
  span = "spans 10\nsupports pin roller\nstiffness 1e5\nstep 10\n"
  expect figures("{span}vehicle Axle\naxles 100\ncheck sagging = 240") == [250.0]
}

// The overhang's load lifts A by 20 kN. The axle adds from 5 kN of bearing to 2.5 kN more uplift.
test "a reaction that covers only some of the uplift isn't more onerous" {
  tied = "spans 10 5\nsupports pin roller free\nstiffness 1e5\ncase Dead\npoint 40 at C\nvehicle Axle\naxles 5\ncase Both = Dead + Axle\n"
  checks = [-10, -15, -18, -22, -23].map(it => "check reaction at A under Both = {it}").join("\n")
  expect figures("{tied}check reaction at A under Both = 1\ncheck least reaction at A = 1")
    == [-15.0, -22.5]
  expect Worked(read_script("{tied}{checks}")).comparisons().map(it => it.verdict)
    == [:less_onerous, :agrees, :less_onerous, :less_onerous, :more_onerous]
}

// The whole cantilever sinks with its support, which takes no force. So the reactions balance even
// if the answer is far out.
test "a deflection that rounding has spoiled isn't shown" {
  thread = "spans 0.1 12\nsupports free free fixed\nstiffness 1\nstiffness 1e9 on span 1\n"
  expect figures("{thread}settle 20 at C\ncheck sag at A = 20").all(sag => sag == 20.0)
}

// A load at the tip lifts A by a tenth of itself.
test "an uplift is given from when it would be shown, and only for a check of the reaction" {
  for (load, uplift) in [(0.49, none), (0.51, some(-0.051))] {
    text = "spans 10 1\nsupports pin roller free\nstiffness 1e5\npoint {load} at C\ncheck reaction = 1\ncheck least reaction = 1\ncheck shear = 1"
    expect Worked(read_script(text)).comparisons().map(it => it.uplift?.reading.value.round_to(3))
      == [uplift, none, none]
  }
}

const trafficked = "spans 12 1.5 17 3\nsupports pin roller spring 90000 roller free\nstiffness 2e6\nstep 0.7\ncase Dead\nudl 3\nvehicle Cart\naxles 50 150\nspacing 3.3\ncase Both = Dead + Cart\nlane 9\n"

test "a total of one support is judged as its own reaction is, on a sheet of its own" {
  set_time_limit(120s)
  (least, figure) = (each("", "least "), each(-40, 0, 400))
  (own, total) = ("reaction at B", "total reaction from 8.123 to 13.456")
  [alone, added] = [own, total].map(words => {
    comparison = Worked(read_script("{trafficked}check {least}{words} = {figure}")).comparisons()[0]
    (comparison.extreme, comparison.percent, comparison.verdict, comparison.uplift)
  }) else panic("there are two")

  expect alone == added
}

// The vehicle's steps are long, so one more stop could find a worse peak.
test "a total changes no other figure" {
  set_time_limit(120s)
  checks = "check sagging in span 1 = 1\ncheck sag = 1\ncheck reaction at B = 1\n"
  totals = "check total reaction from 5.432 to 21.987 = 1\ncheck least total reaction = 1"
  expect Worked(read_script("{trafficked}{checks}{totals}")).comparisons()[..3]
    == Worked(read_script("{trafficked}{checks}")).comparisons()
}
