// Verdicts that could mislead the checker: on uplift, on a quoted zero, and on a figure's
// direction.
import test_tabs { css, role }
import ./app
import ./sheets { overhang, simple_span }
import ./visiting { open_help, open_with, retype, rows_of }

with test_tabs

test "a reaction's row gives any uplift at its supports, in print too, and still agrees" {
  tab = open_with(
    "{overhang(2)}check reaction at A under SLS = 109.1\ncheck reaction = 146.9\ncheck reaction at B = 146.9"
  )
  uplift = "Uplift of 20.9 kN at A: SLS, front at 13 m, going right"
  expect rows_of(tab, "#checks") == [
    "reaction at A under SLS|109.1 kN|109.1 kN|0.00%|Agrees|SLS, front at 0 m, going right {uplift}",
    "reaction|146.9 kN|146.9 kN|0.00%|Agrees|SLS, front at 13 m, going right {uplift}",
    "reaction at B|146.9 kN|146.9 kN|0.00%|Agrees|SLS, front at 13 m, going right",
  ]
  expect tab.texts(css(".summary.agrees")) == ["3 of 3 figures within 2%"]
  tab.set_printing(true)
  expect tab.is_visible(css("#checks tr[aria-rowindex='2'] .uplift button"))
}

test "picking an uplift puts the vehicle where it caused it, in that check's own case" {
  set_time_limit(120s)
  (under, case) = each(("at A under SLS", "SLS"), ("", "All cases"))
  tab = open_with("{overhang(2)}check reaction {under} = 109.1")
  tab.click(role(:tab, "V"))
  tab.click("Uplift of 20.9 kN at A")
  expect tab.texts(css("[role=tab][aria-selected=true], .shown"))
    == [case, "SLS, front at 13 m, going right"]
  expect tab.texts(css(".reaction")) == ["↓ −20.9", "↑ 146.9"]
}

test "where the beam never goes the way that's quoted, only a zero agrees" {
  tab = open_with(
    "{simple_span}udl 10\ncheck hogging at 5 = 0\ncheck lift at 5 = 0\ncheck hogging at 5 = 125\ncheck sagging at 5 = 0\ncheck moment at 5 = -125"
  )
  expect rows_of(tab, "#checks") == [
    "hogging at 5|0 kN·m|125.0 kN·m|never hogs here|Agrees|Loads, no vehicle",
    "lift at 5|0 mm|13.02 mm|never lifts here|Agrees|Loads, no vehicle",
    "hogging at 5|−125 kN·m|125.0 kN·m|never hogs here|More onerous|Loads, no vehicle",
    "sagging at 5|0 kN·m|125.0 kN·m|−100.00%|Less onerous|Loads, no vehicle",
    "moment at 5|125 kN·m|125.0 kN·m|0.00%|Agrees|Loads, no vehicle",
  ]
  expect tab.texts(css(".margin button"))
    == ["never hogs here", "never lifts here", "never hogs here", "−100.00%", "0.00%"]
  expect not tab.overflows_horizontally("Line 5: never hogs here, Agrees")
  retype(tab, "{simple_span}udl -10\ncheck sagging at 5 = 0\ncheck sag from 1 to 9 = 2")
  expect tab.texts(css(".margin .agrees, .margin .more_onerous"))
    == ["never sags here", "never sags here"]
}

test "a quoted zero agrees with a value that's shown as zero, and with no other" {
  tab = open_with(
    "{simple_span}udl 10\ncheck shear at 4.996 = 0\ncheck shear at 4.996 = 0.04\ncheck shear at 4.994 = 0\ncheck sag at 0.01 = 0"
  )
  expect rows_of(tab, "#checks") == [
    "shear at 4.996|0 kN|0.0 kN|ours is 0|Agrees|Loads, no vehicle",
    "shear at 4.996|0.04 kN|0.0 kN|0.00%|Agrees|Loads, no vehicle",
    "shear at 4.994|0 kN|0.1 kN|−100.00%|Less onerous|Loads, no vehicle",
    "sag at 0.01|0 mm|0.04 mm|−100.00%|Less onerous|Loads, no vehicle",
  ]
}

test "the help says that a sign is ignored, and how to check a direction" {
  tab = open_help()
  expect tab.has_text(css(".help"), "A figure’s sign is ignored, except for a reaction")
  expect tab.has_text(css(".help"), "To check the direction, write “sagging” or “hogging”")
}
