// The page as a whole, on a phone, on a crowded beam and under random use.
import test_tabs { css, open_tab, wait }
import ./app
import ./sheets { carted_span }
import ./visiting { expect_apart, open_with }

with test_tabs

test "a phone shows one side at a time, and a difference leads back to the sheet" {
  tab = open_with("{carted_span}check shear at B = 180")
  tab.resize(390, 800)
  expect tab.is_visible(css(".sheet")) and not tab.is_visible(css(".editor"))
  expect not tab.overflows_horizontally(css("html"))
    and not tab.overflows_horizontally(css(".desk"))
  tab.click("Show the statements")
  expect tab.is_visible(css(".editor")) and not tab.is_visible(css(".sheet"))
  tab.click(css(".margin button"))
  expect tab.texts(css(".shown")) == ["Cart, front at 5.999 m, going left"]
}

test "no two labels overlap on a beam of many spans" {
  tab = open_with("spans 3 12 x 20 1\nsupports free pin 12 x roller free\nstiffness 1e6\nudl 30")
  for labels in [".peak span", ".reaction text", ".span-length", ".joint-name"] {
    boxes = tab.bounding_boxes(css(labels)).filter(box => box.width > 0.0)
    expect boxes.size > 5
    expect_apart(boxes)
  }
}

test "random clicks and typing break nothing" {
  set_time_limit(120s)
  tab = open_tab("/")
  wait(1s)
  tab.run_random_steps(40)
}
