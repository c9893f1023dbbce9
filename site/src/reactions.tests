// The reactions that are given with the sketch.
import test_tabs { BrowserTab, css }
import ./app
import ./visiting { open_with }

with test_tabs

// A width of none is a printout, on A4.
fn lay_out(tab: BrowserTab, width: Int?) {
  tab.set_printing(width is none)
  tab.resize(width else 718, 900)
}

fn listed(tab: BrowserTab) -> List<Text> { tab.texts(css(".reactions li")) }

test "supports that are close together each have their reaction" {
  tab = open_with("spans 40 2 30\nsupports pin roller roller roller\nstiffness 8e6\nudl 50")
  for width in [some(1440), some(390), none] {
    lay_out(tab, width)
    expect listed(tab) == ["A 764.8", "B 3497.8", "C −1246.6", "D 584.0"]
  }
}

test "so do all the supports of the longest viaduct" {
  tab = open_with("spans 25 x 30\nsupports pin 25 x roller\nstiffness 8e6\nudl 10")
  for width in [some(1440), some(390), none] {
    lay_out(tab, width)
    expect listed(tab).size == 26 and listed(tab)[..2] == ["A 118.3", "B 340.2"]
  }
}
