// Sheets on which a verdict could mislead the checker.
import test_tabs { css, role }
import ./app
import ./slips { comment_advice, sum_advice }
import ./sheets { simple_span }
import ./visiting { extreme, open_help, open_with, retype, rows_of }

with test_tabs

const dead_span = "{simple_span}case Dead\nudl 10\n"

const empty_advice =
  "Put some below it, or write a combination as in “case ULS = 1.35 Dead + 1.5 Lorry”."

test "a mistyped combination is a mistake, even in a saved sheet, so no unfactored figure agrees" {
  set_time_limit(120s)
  (heading, advice) = each(
    ("ULS: 1.35 Dead", sum_advice),
    ("ULS 1.35 Dead", sum_advice),
    ("ULS #1 = 1.35 Dead", comment_advice),
    ("ULS 2 Dead", "The case “ULS 2 Dead” has no loads. {empty_advice}"),
    ("ULS # 1 = 1.35 Dead", "The case “ULS” has no loads. {empty_advice}"),
  )
  tab = open_with("{dead_span}case {heading}\ncheck sagging = 125")
  expect tab.texts(css(".mistakes li")) == ["Line 6 {advice}"]
  expect tab.count(css(".verdict, .diagram, #checks")) == 0
  retype(tab, "{dead_span}case ULS = 1.35 Dead\ncheck sagging = 125")

  // The solver's 168.75 is short by its last bit, so it's rounded down.
  expect rows_of(tab, "#checks")
    == ["sagging|125 kN·m|168.7 kN·m|−25.93%|Less onerous|ULS, no vehicle"]
}

test "a case isn't empty if its load is zero, or has a mistake" {
  tab = open_with("{dead_span}case Nil\nudl 0\ncheck sagging = 125")
  expect tab.count(css(".mistakes li")) == 0 and tab.texts(css("#checks .verdict")) == ["Agrees"]
  retype(tab, "{dead_span}case Nil\nudl ten\ncheck sagging = 125")
  expect tab.texts(css(".mistakes li")) == ["Line 7 Expected a load, but found “ten”."]
}

// By hand, each kN/m of Dead puts 4.55 kN on A and 8.45 kN on B. At the tip, V lifts A by 30 kN and
// puts 130 kN on B.
fn overhang(udl: Int) -> Text {
  "spans 10 3\nsupports pin roller free\nstiffness 1e5\ncase Dead\nudl {udl}\nvehicle V\naxles 100\ncase SLS = Dead + V\n"
}

test "a vehicle that a case adds in lifts a weightless beam only in its own tab" {
  tab = open_with(
    "{overhang(10)}check least reaction at A = 15.5\ncheck least reaction at A under V = -30\ncheck reaction at A = 145.5"
  )
  expect rows_of(tab, "#checks") == [
    "least reaction at A|15.5 kN|15.5 kN|0.00%|Agrees|SLS, front at 13 m, going right",
    "least reaction at A under V|−30 kN|−30.0 kN|0.00%|Agrees|V, front at 13 m, going right",
    "reaction at A|145.5 kN|145.5 kN|0.00%|Agrees|SLS, front at 0 m, going right",
  ]
  expect extreme(tab, "Support A", "Least reaction") == "15.5 kN|0 m|SLS|front at 13 m, going right"
  tab.click(role(:tab, "V"))
  expect extreme(tab, "Support A", "Least reaction") == "−30.0 kN|0 m|V|front at 13 m, going right"
}

test "a vehicle that no case adds in still counts" {
  tab = open_with("{overhang(10)}vehicle W\naxles 50\ncheck least reaction at A = 15.5")
  expect extreme(tab, "Support A", "Least reaction") == "−15.0 kN|0 m|W|front at 13 m, going right"
  expect tab.texts(css("#checks .verdict")) == ["Less onerous"]
  expect tab.texts(css(".left-out")) == [leaves_out_v]
}

const leaves_out_v =
  "“All cases”, and any check with no “under”, leave out “V” by itself, since a case adds it in."

test "the sheet says which vehicles it leaves out, in any tab and in print" {
  set_time_limit(120s)
  tab = open_with("{dead_span}vehicle V\naxles 100")
  expect tab.count(css(".left-out")) == 0
  retype(tab, "{overhang(10)}vehicle W\naxles 50\ncase Nil = 0 W")
  expect tab.has_text(
    css(".left-out"),
    "leave out “V” and “W” by themselves, since cases add them in.",
  )
  retype(tab, overhang(10))
  tab.click(role(:tab, "Dead"))
  tab.set_printing(true)
  expect tab.is_visible(leaves_out_v)
}

test "a reaction's row gives any uplift at its supports, in print too, and still agrees" {
  tab = open_with(
    "{overhang(2)}check reaction at A under SLS = 109.1\ncheck reaction = 146.9\ncheck reaction at B = 146.9"
  )
  uplift = "Uplift of 20.9 kN at A: SLS, front at 13 m, going right"
  expect rows_of(tab, "#checks") == [
    "reaction at A under SLS|109.1 kN|109.1 kN|0.00%|Agrees|SLS, front at 0 m, going right {uplift}",
    "reaction|146.9 kN|146.9 kN|0.00%|Agrees|SLS, front at 13 m, going right {uplift}",
    "reaction at B|146.9 kN|146.9 kN|0.00%|Agrees|SLS, front at 13 m, going right",
  ]
  expect tab.texts(css(".summary.agrees")) == ["3 of 3 figures within 2%"]
  tab.set_printing(true)
  expect tab.is_visible(css("#checks tr[aria-rowindex='2'] .uplift button"))
}

test "picking an uplift puts the vehicle where it caused it, in that check's own case" {
  set_time_limit(120s)
  (under, case) = each(("at A under SLS", "SLS"), ("", "All cases"))
  tab = open_with("{overhang(2)}check reaction {under} = 109.1")
  tab.click(role(:tab, "V"))
  tab.click("Uplift of 20.9 kN at A")
  expect tab.texts(css("[role=tab][aria-selected=true], .shown"))
    == [case, "SLS, front at 13 m, going right"]
  expect tab.texts(css(".reaction")) == ["↓ −20.9", "↑ 146.9"]
}

test "where the beam never goes the way that's quoted, only a zero agrees" {
  tab = open_with(
    "{simple_span}udl 10\ncheck hogging at 5 = 0\ncheck lift at 5 = 0\ncheck hogging at 5 = 125\ncheck sagging at 5 = 0\ncheck moment at 5 = -125"
  )
  expect rows_of(tab, "#checks") == [
    "hogging at 5|0 kN·m|125.0 kN·m|never hogs here|Agrees|Loads, no vehicle",
    "lift at 5|0 mm|13.02 mm|never lifts here|Agrees|Loads, no vehicle",
    "hogging at 5|−125 kN·m|125.0 kN·m|never hogs here|More onerous|Loads, no vehicle",
    "sagging at 5|0 kN·m|125.0 kN·m|−100.00%|Less onerous|Loads, no vehicle",
    "moment at 5|125 kN·m|125.0 kN·m|0.00%|Agrees|Loads, no vehicle",
  ]
  expect tab.texts(css(".margin button"))
    == ["never hogs here", "never lifts here", "never hogs here", "−100.00%", "0.00%"]
  expect not tab.overflows_horizontally("Line 5: never hogs here, Agrees")
  retype(tab, "{simple_span}udl -10\ncheck sagging at 5 = 0\ncheck sag from 1 to 9 = 2")
  expect tab.texts(css(".margin .agrees, .margin .more_onerous"))
    == ["never sags here", "never sags here"]
}

test "a quoted zero agrees with a value that's shown as zero, and with no other" {
  tab = open_with(
    "{simple_span}udl 10\ncheck shear at 4.996 = 0\ncheck shear at 4.996 = 0.04\ncheck shear at 4.994 = 0\ncheck sag at 0.01 = 0"
  )
  expect rows_of(tab, "#checks") == [
    "shear at 4.996|0 kN|0.0 kN|ours is 0|Agrees|Loads, no vehicle",
    "shear at 4.996|0.04 kN|0.0 kN|0.00%|Agrees|Loads, no vehicle",
    "shear at 4.994|0 kN|0.1 kN|−100.00%|Less onerous|Loads, no vehicle",
    "sag at 0.01|0 mm|0.04 mm|−100.00%|Less onerous|Loads, no vehicle",
  ]
}

test "the help says that a sign is ignored, and how to check a direction" {
  tab = open_help()
  expect tab.has_text(css(".help"), "A figure’s sign is ignored, except for a reaction")
  expect tab.has_text(css(".help"), "To check the direction, write “sagging” or “hogging”")
}
