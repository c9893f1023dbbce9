// Drawing a loading, and moving its vehicle by hand.
import test_tabs { BrowserTab, css, open_blank_tab, role, wait }
import ./app
import ./sheets { carted_span, simple_span }
import ./visiting { enter, open_with, retype, rows_of, shown }

with test_tabs

// Where the wheels are drawn, from the front one back.
fn wheels(tab: BrowserTab) -> List<Text> {
  List.filled_by(
    tab.count(css(".wheel")),
    i => tab.attribute(css(".lorry > :nth-child({i + 1} of .wheel)"), "x") else "",
  )
}

test "clicking a peak places the vehicle where it caused it, and the reactions follow" {
  tab = open_with(carted_span)
  expect wheels(tab) == ["85%", "45%"] and tab.texts(css(".reaction")) == ["↑ 90.0", "↑ 110.0"]
  tab.click("−180.0 kN at 10 m")
  expect wheels(tab) == ["59.99%", "99.99%"]
    and tab.texts(css(".reaction")) == ["↑ 20.0", "↑ 180.0"]
  expect tab.attribute(css(".cab g"), "transform") == "scale(-1 1)"
  expect ["x", "width"].map(it => tab.attribute(css("rect.body"), it)) == ["59.99%", "40%"]
  tab.click(role(:tab, "Dead"))
  expect wheels(tab).is_empty() and tab.texts(css(".reaction")) == ["↑ 50.0", "↑ 50.0"]
}

test "a combination's loads are drawn factored and added up" {
  tab = open_with(
    "{carted_span}case ULS = 2 Dead + 1.5 Cart\nudl 5 from 6 to 10\npoint 7 at 2\npoint 1 at 2\nsettle 3 at B"
  )
  tab.click(role(:tab, "ULS"))
  expect tab.texts(css(".strip")) == ["20 kN/m", "25 kN/m"]
  expect ["x", "width"].map(it => tab.attribute(css(".strip", text: "25 kN/m"), it))
    == ["60%", "40%"]
  expect tab.texts(css(".point-load")) == ["8 kN"]
    and tab.attribute(css(".point-load"), "x") == "20%"
  expect tab.texts(css(".settlement")) == ["settles 3 mm"]
  expect tab.texts(css(".axles")) == ["Cart: 75 + 225 kN"]
}

test "a support that has to hold the beam down is marked" {
  tab = open_with("spans 10 2\nsupports pin roller free\nstiffness 1e5\npoint 50 at C")
  expect tab.texts(css(".reaction")) == ["↓ −10.0", "↑ 60.0"] and tab.count(css(".uplift")) == 1
}

test "typing in the position that a peak names reproduces it" {
  tab = open_with(carted_span)
  enter(tab, "Front axle, m", "2")
  expect tab.texts(css(".reaction")) == ["↑ 40.0", "↑ 10.0"] and tab.count(css(".wheel.off")) == 1
  expect tab.count(css(".peak[aria-pressed=true]")) == 0
  enter(tab, "Front axle, m", "4.001")
  expect tab.texts(css(".reaction")) == ["↑ 180.0", "↑ 20.0"]
}

// The lorry is longer than the beam, so some of its worst positions have their front off each end.
test "each reaction's printed position, pasted into the field, gives its printed value" {
  set_time_limit(120s)
  tab = open_with(
    "spans 2.103 5.507 1.3\nsupports free pin roller free\nstiffness 1e5\ncase Dead\nudl 4\nvehicle Lorry\naxles 30 90 140\nspacing 6.251 3.1\ncase ULS = 1.35 Dead + 1.5 Lorry"
  )
  tab.click(role(:tab, "ULS"))
  rows = rows_of(tab, "#extremes").filter(row => row.starts_with("Support"))
  expect rows.size == 4 and rows.any(row => row.contains("front at -"))
  for i, row in rows {
    [_, _, value, _, case, position] = row.split('|').list() else panic("a row has six cells")
    ["front", "at", front, "m,", "going", way] =
      position.words().list() else panic("{row} has no position")
    enter(tab, "Front axle, m", "3")
    if not shown(tab).ends_with(way) { tab.click("Turn round") }
    tab.type("Front axle, m", "")
    tab.paste("Front axle, m", front)
    tab.press("enter")
    expect shown(tab) == "{case}, {position}"
    expect "{tab.texts(css(".reaction"))[i / 2].words().list()[1]} kN" == value
  }
}

test "a position that's blank or far away does no harm" {
  tab = open_with(carted_span)
  enter(tab, "Front axle, m", "")
  expect shown(tab) == "Cart, front at 8.5 m, going right"
  for far in ["1e30", "99"] {
    enter(tab, "Front axle, m", far)
    expect shown(tab) == "Cart, off the beam" and tab.value("Front axle, m") == "14.001"
  }
}

test "the vehicle turns round on the spot, and stays there in another case's tab" {
  tab = open_with("{carted_span}case Both = Dead + Cart")
  tab.click(role(:tab, "Cart"))
  tab.click("Turn round")
  expect wheels(tab) == ["45%", "85%"] and tab.texts(css(".reaction")) == ["↑ 50.0", "↑ 150.0"]
  tab.click(role(:tab, "Both"))
  expect shown(tab) == "Both, front at 4.5 m, going left"
  expect tab.texts(css(".reaction")) == ["↑ 100.0", "↑ 200.0"]
}

fn point_at_share(tab: BrowserTab, share: F64) {
  tab.point_at(css(".sketch"), tab.bounding_box(css(".sketch")).width * share, 80.0)
}

test "the vehicle is dragged by where it's held, until it's let go" {
  tab = open_with(carted_span)
  point_at_share(tab, 0.5)
  tab.pointer_down()
  point_at_share(tab, 0.25)
  tab.pointer_up()
  point_at_share(tab, 0.75)
  expect shown(tab) == "Cart, front at 6 m, going right"

  // A press beside it brings its middle there.
  tab.pointer_down()
  tab.pointer_up()
  expect shown(tab) == "Cart, front at 9.5 m, going right"
}

test "a drive crosses the whole beam, and stops for Stop or for a peak" {
  tab = open_with(carted_span)
  tab.set_frame_rate(5)
  tab.click("Drive across")
  wait(4200ms)
  tab.click("Stop")
  wait(1s)
  expect 6.6 < (tab.value("Front axle, m").to_float() else 0.0) < 7.4

  tab.click("Drive across")
  wait(1s)
  tab.click("405.0 kN·m at 4.5 m")
  wait(1s)
  expect shown(tab) == "Cart, front at 8.5 m, going right"

  tab.click("Drive across")
  wait(9s)
  expect tab.value("Front axle, m") == "14.001" and tab.is_visible("Drive across")
}

test "a finger drags only the vehicle itself, and lets go if the browser takes over" {
  tab = open_blank_tab()
  tab.add_touch_screen()
  tab.visit("/")
  retype(tab, carted_span)
  (sketch, width) = (css(".sketch"), tab.bounding_box(css(".sketch")).width)
  tab.finger_down(sketch, width * 0.1, 80.0)
  tab.finger_move(sketch, width * 0.2, 80.0)
  tab.finger_up()
  expect shown(tab) == "Cart, front at 8.5 m, going right"

  tab.finger_down(sketch, width * 0.5, 80.0)
  tab.finger_move(sketch, width * 0.4, 80.0)
  tab.cancel_touch()
  point_at_share(tab, 0.9)
  expect shown(tab) == "Cart, front at 7.5 m, going right"
}

test "edits that land during a drive leave the latest one's results" {
  tab = open_with(carted_span)
  tab.set_frame_rate(5)
  tab.click("Drive across")
  tab.type("Statements", carted_span.replace("spans 10", "spans 30"))
  wait(155ms)
  tab.type("Statements", "{simple_span}udl 2")
  wait(3s)
  expect shown(tab) == "Loads, no vehicle" and tab.texts(css(".reaction")) == ["↑ 10.0", "↑ 10.0"]
}

test "a vehicle that faces left drives from the right" {
  tab = open_with(carted_span)
  tab.set_frame_rate(5)
  tab.click("Turn round")
  tab.click("Drive across")
  wait(2200ms)
  expect 6.1 < (tab.value("Front axle, m").to_float() else 0.0) < 6.9
}
