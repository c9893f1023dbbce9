// A printout, which ends with the statements since they're the paper's only record of them.
import test_tabs { css }
import ./app
import ./sheets { carted_span, simple_span }
import ./visiting { open_with }

with test_tabs

test "a printout has the whole sheet and its statements, and no controls" {
  tab = open_with(carted_span)
  expect not tab.is_visible(css(".as-typed")) and tab.is_visible("Drive across")
  tab.set_printing(true)
  expect tab.has_text(css(".as-typed"), "axles 50 150") and tab.is_visible(css("#basis"))
  expect not tab.is_visible("Drive across") and not tab.is_visible(css(".editor"))
}

test "a long sheet prints every line in order" {
  set_time_limit(120s)
  lines = "{simple_span}udl 10".lines().map(line => "{line}")
    + List.filled_by(each(301, 1000) - 4, i => "# note {i + 5}")
  tab = open_with(lines.join("\n"))

  // A real printout gives the page no turn to draw once it has its print styles, as this test does.
  expect tab.count(css(".as-typed [data-line]")) == lines.size
  tab.set_printing(true)
  expect tab.texts(css(".as-typed [data-line]")) == lines
}

test "a long line is wrapped, and not cut off" {
  tab = open_with("{simple_span}# {"word ".repeat(60)}\n# {"w".repeat(300)}")
  tab.resize(700, 900)
  tab.set_printing(true)
  expect not tab.overflows_horizontally(css(".as-typed, .as-typed li"))
  expect tab.bounding_boxes(css(".as-typed li")).map(box => box.height > 30.0)
    == [false, false, false, true, true]
}
