// Which traffic "All cases" leaves out, and how the sheet says so.
import test_tabs { css, role }
import ./app
import ./sheets { dead_and_traffic, dead_span, overhang, simple_span }
import ./visiting { extreme, findings, open_with, retype, rows_of }

with test_tabs

const leaves_out_v =
  "“All cases”, and any check with no “under”, leave out “V” by itself, since a case adds it in."

test "a vehicle that a case adds in lifts a weightless beam only in its own tab" {
  tab = open_with(
    "{overhang(10)}check least reaction at A = 15.5\ncheck least reaction at A under V = -30\ncheck reaction at A = 145.5"
  )
  expect rows_of(tab, "#checks") == [
    "least reaction at A|15.5 kN|15.5 kN|0.00%|Agrees|SLS, front at 13 m, going right",
    "least reaction at A under V|−30 kN|−30.0 kN|0.00%|Agrees|V, front at 13 m, going right",
    "reaction at A|145.5 kN|145.5 kN|0.00%|Agrees|SLS, front at 0 m, going right",
  ]
  expect extreme(tab, "Support A", "Least reaction") == "15.5 kN|0 m|SLS|front at 13 m, going right"
  tab.click(role(:tab, "V"))
  expect extreme(tab, "Support A", "Least reaction") == "−30.0 kN|0 m|V|front at 13 m, going right"
}

test "a lane load that a case adds in lifts a weightless beam only in its own tab" {
  tab = open_with(
    "{dead_and_traffic}check reaction at A = 117.5\ncheck reaction at A under Traffic = 87.5"
  )
  expect tab.has_text(css(".left-out"), "leave out “Traffic” by itself, since a case adds it in.")
  expect extreme(tab, "Support A", "Least reaction")
    == "17.5 kN|0 m|SLS|no vehicle|lane on 20 to 40 m"
  expect findings(tab) == [
    "117.5 kN|0.00%|Agrees|SLS, no vehicle, lane on 0 to 20 m",
    "87.5 kN|0.00%|Agrees|Traffic, no vehicle, lane on 0 to 20 m Uplift of 12.5 kN at A: Traffic, no vehicle, lane on 20 to 40 m",
  ]
  tab.click(role(:tab, "Traffic"))
  expect extreme(tab, "Support A", "Least reaction")
    == "−12.5 kN|0 m|Traffic|no vehicle|lane on 20 to 40 m"
  tab.click(role(:tab, "Dead"))
  expect tab.texts(css(".shown")) == ["Dead, no vehicle"]
}

test "a vehicle that no case adds in still counts" {
  tab = open_with("{overhang(10)}vehicle W\naxles 50\ncheck least reaction at A = 15.5")
  expect extreme(tab, "Support A", "Least reaction") == "−15.0 kN|0 m|W|front at 13 m, going right"
  expect tab.texts(css("#checks .verdict")) == ["Less onerous"]
  expect tab.texts(css(".left-out")) == [leaves_out_v]
}

test "the sheet says which vehicles it leaves out, in any tab and in print" {
  set_time_limit(120s)
  tab = open_with("{dead_span}vehicle V\naxles 100")
  expect tab.count(css(".left-out")) == 0
  retype(tab, "{overhang(10)}vehicle W\naxles 50\ncase Nil = 0 W")
  expect tab.has_text(
    css(".left-out"),
    "leave out “V” and “W” by themselves, since cases add them in.",
  )
  retype(tab, overhang(10))
  tab.click(role(:tab, "Dead"))
  tab.set_printing(true)
  expect tab.is_visible(leaves_out_v)
}

test "a sum can add up another sum, and a case that stays put is never left out" {
  tab = open_with(
    "{simple_span}case Dead\nudl 10\ncase Wet = 1.2 Dead\ncase Net = 1.5 Wet + -0.4 Dead\ncheck sagging = 175\ncheck least reaction at A = 50"
  )
  expect rows_of(tab, "#checks") == [
    "sagging|175 kN·m|175.0 kN·m|0.00%|Agrees|Net, no vehicle",
    "least reaction at A|50 kN|50.0 kN|0.00%|Agrees|Dead, no vehicle",
  ]
  expect tab.count(css(".left-out")) == 0
}
