// Helpers for the page's tests.
import json
import test_tabs { BrowserTab, css, open_blank_tab, wait }

// Types the statements, and waits for the sheet to catch up.
pub fn retype(tab: BrowserTab, statements: Str) {
  tab.type("Statements", statements)
  wait(1s)
}

// Opens the page as if these had been left there last time, which is quicker than typing them.
pub fn open_with(statements: Text) -> BrowserTab {
  tab = open_blank_tab()
  tab.store(:local, "statements", json.encode(statements))
  tab.visit("/")
  wait(1s)
  tab
}

pub const simple_span = "spans 10\nsupports pin roller\nstiffness 1e5\n"

// By hand, Dead gives 50 kN, 125 kN·m and 13.02 mm. The cart's worst moment is 405 kN·m at 4.5 m,
// with its front axle at 8.5 m, and its worst shear is 150 + 50 × 0.6 = 180 kN.
pub const carted_span = "{simple_span}case Dead\nudl 10\nvehicle Cart\naxles 50 150\nspacing 4\n"

pub const two_spans = "spans 20 20\nsupports pin roller roller\nstiffness 1e6\n"

pub const traffic = "case Traffic\nlane 10\n"

pub const dead_and_traffic = "{two_spans}case Dead\nudl 4\n{traffic}case SLS = Dead + Traffic\n"

// The corners of a polygon or a polyline, in its box of 100 by 100.
pub fn corners(tab: BrowserTab, selector: Str) -> List<(F64, F64)> {
  points = tab.attribute(css(selector), "points") else panic("{selector} has no points")
  points.words().list().map(point => {
    (x, y) = point.cut(',')
    (x.to_float() else panic("x isn't a number"), y?.to_float() else panic("y isn't a number"))
  })
}

// The heights at which a shape crosses x, in the order that it's drawn.
pub fn heights(tab: BrowserTab, selector: Str, x: F64) -> List<F64> {
  corners(tab, selector).filter(corner => corner.0 == x).map(corner => corner.1)
}

// The cells of each row of a table, with "|" between them.
pub fn rows_of(tab: BrowserTab, section: Str) -> List<Text> {
  columns = tab.count(css("{section} thead th"))
  cells = tab.texts(css("{section} tbody tr > *"))
  List.filled_by(cells.size / columns, row => cells[row * columns..(row + 1) * columns].join("|"))
}
