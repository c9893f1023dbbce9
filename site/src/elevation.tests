import test_tabs { BrowserTab, css, role }
import ./app
import ./visiting { carted_span, open_with, simple_span }

with test_tabs

// Where the wheels are drawn, from the front one back.
fn wheels(tab: BrowserTab) -> List<Text> {
  List.filled_by(
    tab.count(css(".wheel")),
    i => tab.attribute(css(".lorry > :nth-child({i + 1} of .wheel)"), "x") else "",
  )
}

test "clicking a peak places the vehicle where it caused it, and the reactions follow" {
  tab = open_with(carted_span)
  expect wheels(tab) == ["85%", "45%"] and tab.texts(css(".reaction")) == ["↑ 90.0", "↑ 110.0"]
  tab.click("−180.0 kN at 10 m")
  expect wheels(tab) == ["59.99%", "99.99%"]
    and tab.texts(css(".reaction")) == ["↑ 20.0", "↑ 180.0"]
  expect tab.attribute(css(".cab g"), "transform") == "scale(-1 1)"
  tab.click(role(:tab, "Dead"))
  expect wheels(tab).is_empty() and tab.texts(css(".reaction")) == ["↑ 50.0", "↑ 50.0"]
}

test "a combination's loads are drawn factored and added up" {
  tab = open_with(
    "{carted_span}case ULS = 2 Dead + 1.5 Cart\nudl 5 from 6 to 10\npoint 7 at 2\npoint 1 at 2\nsettle 3 at B"
  )
  tab.click(role(:tab, "ULS"))
  expect tab.texts(css(".strip")) == ["20 kN/m", "25 kN/m"]
  expect ["x", "width"].map(it => tab.attribute(css(".strip", text: "25 kN/m"), it))
    == ["60%", "40%"]
  expect tab.texts(css(".point-load")) == ["8 kN"]
    and tab.attribute(css(".point-load"), "x") == "20%"
  expect tab.texts(css(".settlement")) == ["settles 3 mm"]
  expect tab.texts(css(".axles")) == ["Cart: 75 + 225 kN"]
}

test "a support that has to hold the beam down is marked" {
  tab = open_with("spans 10 2\nsupports pin roller free\nstiffness 1e5\npoint 50 at C")
  expect tab.texts(css(".reaction")) == ["↓ −10.0", "↑ 60.0"] and tab.count(css(".uplift")) == 1
}
