// The tally in the title block, which is the line that gets signed.
import test_tabs { BrowserTab, css }
import ./app
import ./sheets { simple_span }
import ./visiting { open_with, retype }

with test_tabs

const loaded = "{simple_span}udl 10\n"
const agreeing = "check sagging = 125\n"
const unreadable = "check shaer = 20\ncheck reaction at 4 = 10\n"

fn icon_in(tab: BrowserTab, selector: Str) -> Text? {
  tab.attribute(css("{selector} svg > :first-child"), "d")
}

test "checks that can't be read are counted, and take away the tick and the green" {
  tab = open_with("{loaded}{agreeing}")
  expect tab.texts(css(".summary.agrees")) == ["1 of 1 figure within 2%"]
  tick = icon_in(tab, "#checks .agrees")
  expect tick is not none and icon_in(tab, ".summary") == tick

  retype(tab, "{loaded}{agreeing}{unreadable}")
  for is_printing in [false, true] {
    tab.set_printing(is_printing)
    expect tab.texts(css(".summary")) == ["1 of 3 figures within 2%, 2 not checked"]
    expect tab.count(css(".summary.agrees")) == 0 and icon_in(tab, ".summary") != tick
  }
}

test "a figure that disagrees gives the tally its colour, even if another isn't checked" {
  tab = open_with("{loaded}{agreeing}check shear = 60\ncheck torsion = 1")
  expect tab.texts(css(".margin .more_onerous, #checks .more_onerous"))
    == ["+20.00%", "More onerous"]
  expect tab.texts(css(".summary.more_onerous")) == ["1 of 3 figures within 2%, 1 not checked"]
}

test "there's a tally even if no check can be read, and it fits a phone" {
  tab = open_with("{loaded}{unreadable}")
  expect tab.texts(css(".summary:not(.agrees)")) == ["0 of 2 figures within 2%, 2 not checked"]
  retype(tab, "{loaded}check sagging = 100\n{unreadable}tolerance 1.999999999")
  tab.resize(320, 800)
  expect tab.texts(css(".summary.less_onerous"))
    == ["0 of 3 figures within 1.999999999%, 2 not checked"]
  expect not tab.overflows_horizontally(css(".title-block, .summary"))
}

test "a sheet with no results, or no checks, has no tally" {
  tab = open_with(loaded)
  expect tab.count(css(".summary")) == 0
  for sheet in [simple_span, "{loaded}udl ten\n", loaded.replace("roller", "free")] {
    retype(tab, "{sheet}{agreeing}{unreadable}")
    expect tab.count(css(".summary")) == 0
  }
}
