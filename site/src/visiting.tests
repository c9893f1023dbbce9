// What the page's tests do to it, and read back from it.
import json
import test_tabs { BoundingBox, BrowserTab, css, open_blank_tab, wait }

// Types the statements, and waits for the sheet to catch up.
pub fn retype(tab: BrowserTab, statements: Str) {
  tab.type("Statements", statements)
  wait(1s)
}

// Opens the page as if these had been left there last time, which is quicker than typing them.
pub fn open_with(statements: Text) -> BrowserTab {
  tab = open_blank_tab()
  tab.store(:local, "statements", json.encode(statements))
  tab.visit("/")
  wait(1s)
  tab
}

pub fn open_help() -> BrowserTab {
  tab = open_with("")
  tab.click("How to write it")
  tab
}

pub fn enter(tab: BrowserTab, field: Str, text: Str) {
  tab.type(field, text)
  tab.press("enter")
}

// The words that name the loading that's drawn.
pub fn shown(tab: BrowserTab) -> Text { tab.texts(css(".shown")).join("") }

pub fn expect_apart(boxes: [BoundingBox]) {
  for i, box in boxes { expect not boxes[..i].any(other => other.overlaps(box)) }
}

// Each is drawn on one line, within a window of this width.
pub fn expect_unbroken(boxes: [BoundingBox], width: Int) {
  expect boxes.all(box => box.width > 0.0 and box.x + box.width <= F64(width) and box.height < 30.0)
}

// The corners of a polygon or a polyline, in its box of 100 by 100.
pub fn corners(tab: BrowserTab, selector: Str) -> List<(F64, F64)> {
  points = tab.attribute(css(selector), "points") else panic("{selector} has no points")
  points.words().list().map(point => {
    (x, y) = point.cut(',')
    (x.to_float() else panic("x isn't a number"), y?.to_float() else panic("y isn't a number"))
  })
}

// The heights at which a shape crosses x, in the order that it's drawn.
pub fn heights(tab: BrowserTab, selector: Str, x: F64) -> List<F64> {
  corners(tab, selector).filter(corner => corner.0 == x).map(corner => corner.1)
}

// The cells of each row of a table, with "|" between them.
pub fn rows_of(tab: BrowserTab, section: Str) -> List<Text> {
  columns = tab.count(css("{section} thead th"))
  cells = tab.texts(css("{section} tbody tr > *"))
  List.filled_by(cells.size / columns, row => cells[row * columns..(row + 1) * columns].join("|"))
}

// What the sheet finds for each check: its own figure, the difference, the verdict and the cause.
pub fn findings(tab: BrowserTab) -> List<Text> {
  rows_of(tab, "#checks").map(row => row.split('|').list()[2..].join("|"))
}

// The value, section and loading in one row of the extremes.
pub fn extreme(tab: BrowserTab, place: Str, name: Str) -> Text {
  rows_of(tab, "#extremes")
    .filter_map(row => "{try row.strip_prefix("{place}|{name}|")}")
    .join("\n")
}
