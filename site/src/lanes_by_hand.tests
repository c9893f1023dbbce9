// Drawing a lane load, and trying it by hand.
import test_tabs { BrowserTab, css, role, wait }
import ./app
import ./sheets { dead_and_traffic }
import ./visiting { enter, open_with, retype, rows_of, shown }

with test_tabs

// Where each length starts, and how wide it is.
fn drawn(tab: BrowserTab) -> List<Text> {
  List.filled_by(tab.count(css(".lane rect")), i => {
    rect = css(".lane rect:nth-of-type({i + 1})")
    "{tab.attribute(rect, "x") else ""} {tab.attribute(rect, "width") else ""}"
  })
}

// By hand, 10 kN/m on 14.907 to 20 m puts 6.48 − 2.47 kN on A, and lifts C by 2.47 kN.
test "picking a figure draws its lane load apart from the others, and the reactions follow" {
  tab = open_with("{dead_and_traffic}check sagging at 18 = 1\ncheck hogging at 18 = 1")
  tab.click(css("#checks tr[aria-rowindex='3'] button"))
  expect drawn(tab) == ["0% 37.268%", "50% 50%"]
  expect tab.texts(css(".lane text, .strip")) == ["4 kN/m", "lane 10 kN/m"]
  expect tab.texts(css(".moment .readout")) == ["at 18 m: −402.4"]
  for lane in tab.bounding_boxes(css(".lane rect, .lane text")) {
    expect not tab.bounding_boxes(css(".strip rect, .strip text")).any(it => it.overlaps(lane))
  }

  tab.click(css("#checks tr[aria-rowindex='2'] button"))
  expect drawn(tab) == ["37.268% 12.733%"]
  expect tab.texts(css(".reaction")) == ["↑ 34.0", "↑ 149.4", "↑ 27.5"]
  expect rows_of(tab, "#balance")[3..5]
    == ["All reactions|210.930|4088.907", "Applied loads|210.930|4088.907"]
  tab.click(role(:tab, "Dead"))
  expect drawn(tab).is_empty()
}

const with_axle =
  "{dead_and_traffic}vehicle Axle\naxles 100\ncase All = SLS + Axle\ncheck sagging at 10 = 1\n"

test "moving, turning, dragging or driving the vehicle keeps the lengths and the verdicts" {
  set_time_limit(120s)
  tab = open_with(with_axle)
  tab.set_frame_rate(5)
  tab.click(css("#checks td button"))
  expect shown(tab) == "All, front at 10 m, going right, lane on 0 to 20 m"
  tables = rows_of(tab, "#checks") + rows_of(tab, "#extremes")

  enter(tab, "Front axle, m", "30")
  tab.click("Turn round")
  expect shown(tab) == "All, front at 30 m, going left, lane on 0 to 20 m"

  tab.point_at(css(".sketch"), tab.bounding_box(css(".sketch")).width * 0.5, 80.0)
  tab.pointer_down()
  tab.pointer_up()
  expect shown(tab) == "All, front at 20 m, going left, lane on 0 to 20 m"
  expect tab.texts(css(".reaction")) == ["↑ 117.5", "↑ 325.0", "↑ 17.5"]

  tab.click("Drive across")
  wait(9s)
  expect shown(tab) == "All, off the beam, lane on 0 to 20 m" and drawn(tab) == ["0% 50%"]
  expect rows_of(tab, "#checks") + rows_of(tab, "#extremes") == tables
}

test "typed lengths are drawn and balanced, and refused ones leave the drawing as it was" {
  set_time_limit(120s)
  tab = open_with("{dead_and_traffic}check reaction at A = 117.5")
  tab.click(role(:tab, "SLS"))
  tables = rows_of(tab, "#checks") + rows_of(tab, "#extremes")
  expect tab.value("Lane on") == "0 to 20 m"
  enter(tab, "Lane on", "5 to 12, 30 to 40")
  expect rows_of(tab, "#balance")[4] == "Applied loads|330.000|7295.000"
  for (lengths, reason) in [
    ("5 to 12, 10 to 15", "5 to 12 m and 10 to 15 m overlap."),
    ("12 to 5", "“12 to 5” has to run from left to right."),
    ("30 to 41", "30 to 41 m leaves the beam, which runs from 0 to 40 m."),
  ] {
    enter(tab, "Lane on", lengths)
    expect tab.texts(role(:alert)) == [reason] and tab.value("Lane on") == lengths
    expect tab.texts(css(".reaction")) == ["↑ 58.9", "↑ 177.4", "↑ 93.7"]
    expect shown(tab) == "SLS, no vehicle, lane on 5 to 12, 30 to 40 m"
      and drawn(tab) == ["12.5% 17.5%", "75% 25%"]
  }

  enter(tab, "Lane on", "")
  expect tab.texts(css(".reaction")) == ["↑ 30.0", "↑ 100.0", "↑ 30.0"]
  expect shown(tab) == "SLS, no vehicle, no lane load" and tab.count(role(:alert)) == 0
  expect rows_of(tab, "#checks") + rows_of(tab, "#extremes") == tables

  // Picking a figure does away with a refusal too.
  enter(tab, "Lane on", "12 to 5")
  tab.click(css("#checks td button"))
  expect tab.value("Lane on") == "0 to 20 m" and tab.count(role(:alert)) == 0
}

test "typing lengths keeps the vehicle where it is, even in the middle of a drive" {
  set_time_limit(120s)
  tab = open_with(with_axle)
  tab.set_frame_rate(5)
  tab.click(css("#checks td button"))
  enter(tab, "Lane on", "lane on 20 to 40 m")
  expect shown(tab) == "All, front at 10 m, going right, lane on 20 to 40 m"

  tab.click("Drive across")
  wait(2s)
  front = tab.value("Front axle, m")
  enter(tab, "Lane on", "1 to 2")
  wait(2s)
  expect shown(tab) == "All, front at {front} m, going right, lane on 1 to 2 m"
}

test "typed lengths go to another tab that has a lane load, and last until the beam is too short" {
  set_time_limit(120s)
  tab = open_with(with_axle)
  tab.click(role(:tab, "Traffic"))
  enter(tab, "Lane on", "30 to 40")
  for (case, loading) in [
    ("All", "All, off the beam, lane on 30 to 40 m"),
    ("Dead", "Dead, no vehicle"),
    ("SLS", "SLS, no vehicle, lane on 30 to 40 m"),
  ] {
    tab.click(role(:tab, case))
    expect shown(tab) == loading and tab.is_visible("Lane on") == (case != "Dead")
  }

  retype(tab, with_axle.replace("spans 20 20", "spans 20 19"))
  expect shown(tab) == "SLS, no vehicle, lane on 0 to 20 m"
}

test "random clicks and typing break nothing on a sheet with a lane load" {
  set_time_limit(120s)
  open_with(with_axle).run_random_steps(40)
}
