// Drawing a lane load, and trying it by hand.
import test_tabs { BrowserTab, css, role, wait }
import ./app
import ./visiting { dead_and_traffic, open_with, rows_of }

with test_tabs

fn shown(tab: BrowserTab) -> Text { tab.texts(css(".shown")).join("") }

// Where each length starts, and how wide it is.
fn drawn(tab: BrowserTab) -> List<Text> {
  List.filled_by(tab.count(css(".lane rect")), i => {
    rect = css(".lane rect:nth-of-type({i + 1})")
    "{tab.attribute(rect, "x") else ""} {tab.attribute(rect, "width") else ""}"
  })
}

// By hand, 10 kN/m on 14.907 to 20 m puts 6.48 − 2.47 kN on A, and lifts C by 2.47 kN.
test "picking a figure draws its lane load apart from the others, and the reactions follow" {
  tab = open_with("{dead_and_traffic}check sagging at 18 = 1\ncheck hogging at 18 = 1")
  tab.click(css("#checks tr[aria-rowindex='3'] button"))
  expect drawn(tab) == ["0% 37.268%", "50% 50%"]
  expect tab.texts(css(".lane text, .strip")) == ["4 kN/m", "lane 10 kN/m"]
  expect tab.texts(css(".moment .readout")) == ["at 18 m: −402.4"]
  for lane in tab.bounding_boxes(css(".lane rect, .lane text")) {
    expect not tab.bounding_boxes(css(".strip rect, .strip text")).any(it => it.overlaps(lane))
  }

  tab.click(css("#checks tr[aria-rowindex='2'] button"))
  expect drawn(tab) == ["37.268% 12.733%"]
  expect tab.texts(css(".reaction")) == ["↑ 34.0", "↑ 149.4", "↑ 27.5"]
  expect rows_of(tab, "#balance")[3..5]
    == ["All reactions|210.930|4088.907", "Applied loads|210.930|4088.907"]
  tab.click(role(:tab, "Dead"))
  expect drawn(tab).is_empty()
}

const with_axle =
  "{dead_and_traffic}vehicle Axle\naxles 100\ncase All = SLS + Axle\ncheck sagging at 10 = 1\n"

test "moving, turning, dragging or driving the vehicle keeps the lengths and the verdicts" {
  set_time_limit(120s)
  tab = open_with(with_axle)
  tab.set_frame_rate(5)
  tab.click(css("#checks td button"))
  expect shown(tab) == "All, front at 10 m, going right, lane on 0 to 20 m"
  tables = rows_of(tab, "#checks") + rows_of(tab, "#extremes")

  tab.type("Front axle, m", "30")
  tab.press("enter")
  tab.click("Turn round")
  expect shown(tab) == "All, front at 30 m, going left, lane on 0 to 20 m"

  tab.point_at(css(".sketch"), tab.bounding_box(css(".sketch")).width * 0.5, 80.0)
  tab.pointer_down()
  tab.pointer_up()
  expect shown(tab) == "All, front at 20 m, going left, lane on 0 to 20 m"
  expect tab.texts(css(".reaction")) == ["↑ 117.5", "↑ 325.0", "↑ 17.5"]

  tab.click("Drive across")
  wait(9s)
  expect shown(tab) == "All, off the beam, lane on 0 to 20 m" and drawn(tab) == ["0% 50%"]
  expect rows_of(tab, "#checks") + rows_of(tab, "#extremes") == tables
}
