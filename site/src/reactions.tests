// The reactions that are given with the sketch.
import random
import test_tabs { BoundingBox, BrowserTab, css }
import ./app
import ./sheets { viaduct }
import ./visiting { enter, expect_apart, open_with, rows_of }

with test_tabs

// A width of none is a printout, on A4.
fn lay_out(tab: BrowserTab, width: Int?) {
  tab.set_printing(width is none)
  tab.resize(width else 718, 900)
}

fn listed(tab: BrowserTab) -> List<Text> { tab.texts(css(".reactions li")) }

test "supports that are close together each have their reaction" {
  tab = open_with("spans 40 2 30\nsupports pin roller roller roller\nstiffness 8e6\nudl 50")
  for width in [some(1440), some(390), none] {
    lay_out(tab, width)
    expect listed(tab) == ["A 764.8", "B 3497.8", "C −1246.6", "D 584.0"]
  }
}

test "so do all the supports of the longest viaduct" {
  tab = open_with("{viaduct}udl 10")
  for width in [some(1440), some(390), none] {
    lay_out(tab, width)
    expect listed(tab).size == 26 and listed(tab)[..2] == ["A 118.3", "B 340.2"]
  }
}

fn is_inside(box: BoundingBox, frame: BoundingBox) -> Bool {
  frame.x <= box.x
    and box.x + box.width <= frame.x + frame.width
    and frame.y <= box.y
    and box.y + box.height <= frame.y + frame.height
}

fn expect_apart_and_whole(boxes: [BoundingBox], frame: BoundingBox) {
  expect_apart(boxes)
  expect boxes.all(box => is_inside(box, frame))
}

// Spans are from 0.2 to 60 m, some ends are free, and loads go either way and have up to 7 digits.
fn any_sheet(seed: Int) -> Text {
  var rng = random.new(seed)
  lengths = ["0.2", "2", "15", "20", "20", "60"]
  spans = List.filled_by([1, 2, 3, 5, 8, 12, 25][seed % 7], _ => lengths[rng.below(lengths.size)])
  others = spans[1..].map(_ => ["free", "roller", "roller", "spring 90000"][rng.below(4)])
  udl = ["1", "-90", "4000", "-1e6"][seed % 4]
  "spans {spans.join(" ")}\nsupports pin {others.join(" ")} roller\nstiffness 8e6\nudl {udl}"
}

const widths: List<Int?> = [280, 390, 600, 860, 1100, 1440, 2400, none]

test "every reaction in the balance table can be read with the sketch, at any width" {
  set_time_limit(240s)
  tab = open_with(any_sheet(each(0..10)))
  rows = rows_of(tab, "#balance").filter_map(row => row.strip_prefix("Reaction at "))
  for width in widths {
    lay_out(tab, width)
    shown = listed(tab)
    expect shown.size == rows.size
    for i, row in rows {
      ([letter, force, _], [name, figure]) = (row.split('|').list(), shown[i].words().list())
        else panic("{row} or {shown[i]} is misshapen")
      expect name == letter and (number_in(figure) - number_in(force)).abs() <= 0.0505
    }

    boxes = tab.bounding_boxes(css(".reactions li"))
    sketch = tab.bounding_box(css(".sketch"))
    expect boxes.size == rows.size and boxes.all(box => box.height >= 12.0)
    expect 0.0 <= boxes[0].y - (sketch.y + sketch.height) < 30.0
    expect_apart_and_whole(boxes, tab.bounding_box(css(".elevation")))
    expect not tab.overflows_horizontally(css(".elevation, .reactions li"))
  }
}

fn number_in(text: Str) -> F64 {
  text.replace("−", "-").to_float() else panic("{text} isn't a number")
}

test "no reaction that's in the sketch itself overlaps another or is cut off, at any width" {
  set_time_limit(240s)
  tab = open_with(any_sheet(each(0..10)))
  for width in widths {
    lay_out(tab, width)

    // The letters are there so that something always matches.
    letters = tab.bounding_boxes(css(".joint-name"))
    boxes = tab.bounding_boxes(css(".joint-name, .reaction text"))
      .filter(box => box.width > 0.0 and not letters.has(box))
    expect_apart_and_whole(boxes, tab.bounding_box(css(".drawing")))
  }
}

test "the list follows the loading that's drawn, and marks uplift" {
  tab = open_with("spans 10 2\nsupports pin roller free\nstiffness 1e5\nvehicle V\naxles 50")
  expect listed(tab) == ["A 25.0", "B 25.0"] and tab.count(css(".holds-down")) == 0
  enter(tab, "Front axle, m", "12")
  expect listed(tab) == ["A −10.0", "B 60.0"] and tab.texts(css(".holds-down")) == ["A −10.0"]
}

// By hand, the ends take Pab²/L² and Pa²b/L², and the section under the load takes 2Pa²b²/L³.
test "a span that's fixed at both ends has the textbook's moments and reactions" {
  tab = open_with(
    "spans 12\nsupports fixed fixed\nstiffness 1e5\npoint 90 at 4\ncheck hogging at A = 160\ncheck hogging at B = 80\ncheck sagging = 106.7"
  )
  expect tab.texts(css("#checks td button")) == ["−160.0 kN·m", "−80.0 kN·m", "106.7 kN·m"]
  expect tab.texts(css("#checks .verdict")) == List.filled(3, "Agrees")
  expect listed(tab) == ["A 66.7", "B 23.3"]
}

// The spring is as stiff as the beam, so the beam follows it half way.
test "a spring that settles holds the beam down" {
  tab = open_with(
    "spans 10 10\nsupports pin spring 600 roller\nstiffness 1e5\nsettle 10 at B\ncheck sag at B = 5\ncheck sagging = 15\ncheck reaction at B = -3"
  )
  expect tab.texts(css("#checks td button"))
    == ["5.00 mm", "15.0 kN·m", "−3.0 kN", "Uplift of 3.0 kN at B"]
  expect tab.texts(css("#checks .verdict")) == List.filled(3, "Agrees")
  expect listed(tab) == ["A 1.5", "B −3.0", "C 1.5"]
}
