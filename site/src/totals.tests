// Checks of the total that several supports carry.
import test_tabs { css, role }
import ./app
import ./sheets { equal_spans, traffic, viaduct }
import ./visiting { expect_apart, expect_unbroken, findings, open_help, open_with, retype, rows_of }

with test_tabs

const pier = "spans 20 1 30\nsupports pin roller roller roller\nhinges at B C\nstiffness 1e6\ncase Dead\nudl 10\n"

test "a pier's total is given with its shares, however its length is written" {
  tab = open_with(
    "{pier}check total reaction from B to C = 260\ncheck total reaction in span 2 = 260\ncheck total reaction from 19 to 22 = 260\ncheck total reaction = 510\ncheck reaction = 155"
  )
  expect rows_of(tab, "#checks") == [
    "total reaction from B to C|260 kN|260.0 kN B 105.0, C 155.0|0.00%|Agrees|Dead, no vehicle",
    "total reaction in span 2|260 kN|260.0 kN B 105.0, C 155.0|0.00%|Agrees|Dead, no vehicle",
    "total reaction from 19 to 22|260 kN|260.0 kN B 105.0, C 155.0|0.00%|Agrees|Dead, no vehicle",
    "total reaction|510 kN|510.0 kN A 100.0, B 105.0, C 155.0, D 150.0|0.00%|Agrees|Dead, no vehicle",
    "reaction|155 kN|155.0 kN|0.00%|Agrees|Dead, no vehicle",
  ]

  extremes = rows_of(tab, "#extremes")
  retype(tab, pier)
  expect rows_of(tab, "#extremes") == extremes
}

test "a total has its case, its difference in the margin and its place in the tally" {
  tab = open_with(
    "{pier}case ULS = 1.35 Dead\ncheck total reaction from B to C = 351\ncheck total reaction from B to C under Dead = 250\ncheck least total reaction from B to C = 250"
  )
  expect findings(tab) == [
    "351.0 kN B 141.8, C 209.3|0.00%|Agrees|ULS, no vehicle",
    "260.0 kN B 105.0, C 155.0|−3.85%|Less onerous|Dead, no vehicle",
    "260.0 kN B 105.0, C 155.0|−3.85%|More onerous|Dead, no vehicle",
  ]
  expect tab.texts(css(".margin button, .summary"))
    == ["0.00%", "−3.85%", "−3.85%", "1 of 3 figures within 2%"]
}

test "a total can have just one support, and one that has none leaves the rest standing" {
  tab = open_with(
    "{pier}check total reaction at B = 105\ncheck total reaction from 19 to 20.5 = 105\ncheck total reaction from 5 to 15 = 0\ncheck total reaction from C to B = 260"
  )
  expect findings(tab) == List.filled(2, "105.0 kN B 105.0|0.00%|Agrees|Dead, no vehicle")
  expect tab.texts(css(".mistakes li"))
    == ["Line 9 There’s no support in that length.", "Line 10 This has to run from left to right."]
}

test "a share below zero isn't called uplift" {
  tab = open_with(
    "spans 40 2 30\nsupports pin roller roller roller\nstiffness 8e6\ncase Dead\nudl 50\ncheck total reaction from B to C = 2251"
  )
  expect findings(tab) == ["2251.2 kN B 3497.8, C −1246.6|−0.01%|Agrees|Dead, no vehicle"]
}

test "a total's own uplift is given, by its first and last supports" {
  tab = open_with(
    "{equal_spans}case Sinks\nsettle 16 at B\ncheck total reaction = 0\ncheck total reaction in span 1 = -6\ncheck total reaction in span 1 = 6\ncheck total reaction from 5 to 25 = -12\ncheck least total reaction in span 1 = -6"
  )
  sinks = "Sinks, no vehicle"
  expect findings(tab) == [
    "0.0 kN A 6.0, B −12.0, C 6.0|ours is 0|Agrees|{sinks}",
    "−6.0 kN A 6.0, B −12.0|0.00%|Agrees|{sinks} Uplift of 6.0 kN at A to B: {sinks}",
    "−6.0 kN A 6.0, B −12.0|−200%|Less onerous|{sinks} Uplift of 6.0 kN at A to B: {sinks}",
    "−12.0 kN B −12.0|0.00%|Agrees|{sinks} Uplift of 12.0 kN at B: {sinks}",
    "−6.0 kN A 6.0, B −12.0|0.00%|Agrees|{sinks}",
  ]
}

test "a spring counts, and a fixing moment and a free end don't" {
  tab = open_with(
    "spans 10 4\nsupports fixed spring 20000 free\nstiffness 1e5\ncase Tip\npoint 100 at C\ncheck total reaction = 100\ncheck total reaction from 11 to C = 100"
  )
  expect findings(tab) == ["100.0 kN A −57.6, B 157.6|0.00%|Agrees|Tip, no vehicle"]
  expect tab.texts(css(".mistakes li")) == ["Line 7 There’s no support in that length."]
}

test "the total is of the unrounded shares" {
  tab = open_with("{equal_spans}point 1.04 at A\npoint 1.04 at B\ncheck total reaction = 2.08")
  expect findings(tab) == ["2.1 kN A 1.0, B 1.0, C 0.0|0.00%|Agrees|Loads, no vehicle"]
}

// By hand, span 3 is simply supported with a 5 m overhang. With the axle on its tip and the lane
// load on just the overhang, B takes nothing and C takes −25 − 6.25 kN.
const tipped = "spans 20 1 20 5\nsupports pin roller roller roller free\nhinges at B C\nstiffness 1e6\nvehicle V\naxles 100\n{traffic}case Both = V + Traffic\n"

test "picking a total or its uplift shows the one position and lengths that give it" {
  set_time_limit(120s)
  tab = open_with("{tipped}check total reaction from 19 to 22 = 310")
  greatest = "Both, front at 20 m, going right, lane on 0 to 41 m"
  least = "Both, front at 46 m, going right, lane on 41 to 46 m"
  expect findings(tab)
    == ["310.0 kN B 205.0, C 105.0|0.00%|Agrees|{greatest} Uplift of 31.3 kN at B to C: {least}"]
  expect tab.attribute(css("#checks button", text: "310.0 kN"), "data-tip")
    == "Show this, from 20 m to 21 m"
  tab.click(role(:tab, "V"))
  tab.click(css("#checks button", text: "310.0 kN"))
  expect tab.texts(css(".shown")) == [greatest]
  expect tab.texts(css(".reaction"))[1..3] == ["↑ 205.0", "↑ 105.0"]
  tab.click("Uplift of 31.3 kN at B to C")
  expect tab.texts(css(".shown")) == [least]
}

const dead_viaduct = "{viaduct}case Dead\nudl 10\n"

test "25 spans have all 26 shares" {
  set_time_limit(120s)
  tab = open_with("{dead_viaduct}check total reaction = 7500")
  row = findings(tab)[0]
  expect row.starts_with("7500.0 kN A 118.3, B 340.2, ")
    and row.ends_with(", Y 340.2, Z 118.3|0.00%|Agrees|Dead, no vehicle")
  expect tab.texts(css(".shares .phrase")).map(share => "{share[..1]}").join("")
    == "ABCDEFGHIJKLMNOPQRSTUVWXYZ"
}

test "26 shares fit a phone and a printed page, and none is split" {
  set_time_limit(120s)
  lane = each("", "lane 2700\n")
  tab = open_with(
    "{dead_viaduct}{lane}check total reaction = 1\ncheck total reaction from M to N = 1"
  )
  for (width, is_printing) in [(390, false), (720, true)] {
    tab.resize(width, 800)
    tab.set_printing(is_printing)
    if not is_printing { expect not tab.overflows_horizontally(css(".desk")) }
    expect tab.bounding_boxes(css("#checks table")).all(box => box.x + box.width <= F64(width))
    boxes = tab.bounding_boxes(css(".shares .phrase"))
    expect boxes.size == 28
    expect_apart(boxes)
    expect_unbroken(boxes, width)
  }
}

test "the help has both totals, and says how to give their length" {
  tab = open_help()
  expect tab.has_text(css(".help"), "total reaction or least total reaction")
  expect tab.has_text(css(".help"), "“check total reaction from B to C = 260”")
}
