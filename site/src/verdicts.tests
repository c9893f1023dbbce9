// Sheets on which a verdict could mislead the checker.
import test_tabs { css }
import ./app
import ./visiting { open_with, retype, rows_of, simple_span }

with test_tabs

const dead_span = "{simple_span}case Dead\nudl 10\n"

test "a mistyped combination is a mistake, even in a saved sheet, so no unfactored figure agrees" {
  (heading, name) = each(
    ("ULS: 1.35 Dead", "ULS: 1.35 Dead"),
    ("ULS 1.35 Dead", "ULS 1.35 Dead"),
    ("ULS #1 = 1.35 Dead", "ULS"),
  )
  tab = open_with("{dead_span}case {heading}\ncheck sagging = 125")
  expect tab.texts(css(".mistakes li")) == [
    "Line 6 The case “{name}” has no loads. Put some below it, or write a combination as in “case ULS = 1.35 Dead + 1.5 Lorry”.",
  ]
  expect tab.count(css(".verdict, .diagram, #checks")) == 0
  retype(tab, "{dead_span}case ULS = 1.35 Dead\ncheck sagging = 125")

  // The solver's 168.75 is short by its last bit, so it's rounded down.
  expect rows_of(tab, "#checks")
    == ["sagging|125 kN·m|168.7 kN·m|−25.93%|Less onerous|ULS, no vehicle"]
}

test "a case isn't empty if its load is zero, or has a mistake" {
  tab = open_with("{dead_span}case Nil\nudl 0\ncheck sagging = 125")
  expect tab.count(css(".mistakes li")) == 0 and tab.texts(css("#checks .verdict")) == ["Agrees"]
  retype(tab, "{dead_span}case Nil\nudl ten\ncheck sagging = 125")
  expect tab.texts(css(".mistakes li")) == ["Line 7 Expected a load, but found “ten”."]
}
