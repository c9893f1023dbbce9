// The page before it has results: its sketch, its mistakes and its reasons for having none.
import test_tabs { BrowserTab, css, open_tab, role, wait }
import ./sheets { simple_span }
import ./visiting { open_with, retype }

with test_tabs

test "the sketch has the spans, supports and hinges where they were typed" {
  tab = open_with(
    "title Tern Creek\nspans 10 25 5\nsupports fixed spring 900 roller free\nhinge at 16\nstiffness 1e5"
  )
  expect tab.texts(css("h2")) == ["Tern Creek"]
  expect tab.texts(css(".span-length")) == ["10 m", "25 m", "5 m"]
  expect tab.texts(css(".joint-name")) == ["A", "B", "C", "D"]
  expect tab.count(css(".ground")) == 3
  places = [".fixed", ".spring", ".hinge", ".roller"].map(
    it => tab.attribute(css(".sketch > svg:has({it})"), "x")
  )
  expect places == ["0%", "25%", "40%", "87.5%"]
  expect tab.has_text(css(".empty"), "Now load it")
}

fn explanation_of(tab: BrowserTab, supports: Str) -> List<Text> {
  retype(tab, "spans 10 10\nstiffness 1e5\nudl 5\nsupports {supports}")
  expect tab.texts(css(".notice h3")) == ["No results: the beam isn’t adequately supported"]
  expect tab.count(css(".diagram, .peak")) == 0
  tab.texts(css(".notice p"))
}

test "each way of being unsupported has its own explanation" {
  tab = open_tab("/")
  expect explanation_of(tab, "free free free")[0]
    == "Every support is free, so nothing holds the beam up."
  expect explanation_of(tab, "free pin free")[0]
    == "The beam has only one support, and is free to turn about B."
  expect explanation_of(tab, "3 x roller")[1] == "Make one of them a pin."
  expect explanation_of(tab, "3 x pin\nhinges at 13 17") == [
    "From the hinge at 13 m to C, the beam can move without bending. The part that ends at C is free to turn about C.",
    "Add a support in that length, or take out a hinge.",
  ]
  expect explanation_of(tab, "free pin fixed\nhinge at 4")[0]
    == "From A to the hinge at 4 m, the beam can move without bending. The part that ends at the hinge at 4 m has no support of its own."
}

test "an answer that doesn't balance is explained" {
  tab = open_with(
    "spans 500 1\nsupports fixed free free\nstiffness 1\nstiffness 1e12 on span 2\ncase Tip\npoint 100 at C"
  )
  expect tab.texts(css(".notice h3")) == ["No results: the answer isn’t accurate enough"]
  expect tab.has_text(role(:alert), "Rounding spoiled the answer for Tip.")
}

test "if no loading can be solved, the first case is named, even with a lane load in another" {
  tab = open_with(
    "spans 500 1\nsupports fixed free free\nstiffness 1\nstiffness 1e12 on span 2\ncase Tip\npoint 100 at C\ncase Traffic\nlane 10"
  )
  expect tab.has_text(role(:alert), "Rounding spoiled the answer for Tip.")
}

test "a half-typed line is given a moment, and is then listed as a mistake" {
  tab = open_with("{simple_span}udl 5")
  tab.type("Statements", "{simple_span}udl 5\npoint 7")
  wait(500ms)
  expect tab.count(role(:alert)) == 0 and tab.attribute(css(".sheet"), "aria-busy") == "true"
  wait(500ms)
  expect tab.texts(css(".mistakes li")) == ["Line 5 Expected “at” after this."]
  expect tab.count(css(".sketch")) == 0 and tab.attribute(css(".sheet"), "aria-busy") == "false"
  retype(tab, "{simple_span}udl 5\npoint 7 at 2")
  expect tab.count(role(:alert)) == 0 and tab.count(css(".sketch")) == 1
}

test "an empty page says how to start" {
  expect open_with("").has_text(css(".empty"), "Start with the spans")
}

test "a mistake leads to the end of its line" {
  tab = open_with("{simple_span}udl\npoint 7 at 2")
  tab.click("Line 4")
  tab.press("space")
  tab.press("5")
  expect tab.value("Statements") == "{simple_span}udl 5\npoint 7 at 2"
}

test "a mechanism is drawn the way that it would move" {
  tab = open_with("spans 10\nsupports pin roller\nstiffness 1e5\nhinge at 4")
  ends = ["x1", "y1", "x2", "y2"]
  expect ends.map(it => tab.attribute(css(".movement[x1='0%']"), it))
    == ["0%", "100.5", "40%", "128.5"]
  expect ends.map(it => tab.attribute(css(".movement[x1='40%']"), it))
    == ["40%", "128.5", "100%", "100.5"]
}
