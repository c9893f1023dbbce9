// The diagrams, their peaks, and reading them at a section.
import test_tabs { css, role }
import ./app
import ./sheets { carted_span }
import ./visiting { enter, heights, open_with, retype }

with test_tabs

test "each tab's peaks are its own case's, and All cases has the worst" {
  tab = open_with(carted_span)
  expect tab.texts(role(:tab)) == ["All cases", "Dead", "Cart"]
  expect tab.texts(css(".shear .peak, .moment .peak")) == ["180.0", "−180.0", "405.0"]
  tab.click(role(:tab, "Dead"))
  expect tab.texts(css(".peak")) == ["50.0", "−50.0", "125.0", "13.02"]
  expect tab.texts(css(".shown")) == ["Dead, no vehicle"]
}

test "two spans share the peak over their pier, and the curves have the right shape" {
  tab = open_with("spans 8 8\nsupports pin roller roller\nstiffness 1e5\nudl 10")
  expect tab.texts(css(".moment .peak")) == ["45.0", "−80.0", "45.0"]
  expect tab.texts(css(".shear .peak")) == ["30.0", "−50.0", "50.0", "−30.0"]
  expect tab.attribute(css(".moment .peak", text: "−80.0"), "style") == "left: 50%; top: 0%;"

  // Moments run from -80 at the top to 45 at the bottom, and shears from 50 to -50.
  expect heights(tab, ".moment .curve", 18.75) == [100.0]
    and heights(tab, ".moment .curve", 37.5) == [64.0]
  expect heights(tab, ".shear .curve", 50.0) == [100.0, 0.0]
  expect heights(tab, ".deflection .curve", 50.0) == [0.0, 0.0]
}

test "the envelope is the worst at each section" {
  tab = open_with(carted_span)
  tab.click(role(:tab, "Cart"))

  // At midspan the most is 150 × 2.5 + 50 × 0.5 = 400 kN·m, which is 98.77% of 405.
  expect heights(tab, ".moment .envelope", 50.0) == [98.77, 0.0]

  // The shear there runs from 75 + 5 = 80 kN to -80 kN, on a scale of ±180.
  expect heights(tab, ".shear .envelope", 50.0).map(y => y.round()) == [28.0, 72.0]

  // Dead stands still, so its envelope is just its curve.
  tab.click(role(:tab, "Dead"))
  expect heights(tab, ".moment .envelope", 25.0) == [75.0, 75.0]
  expect heights(tab, ".shear .envelope", 25.0) == [25.0, 25.0]
  expect heights(tab, ".deflection .envelope", 25.0) == [71.25, 71.25]
}

test "clicking a peak shows the case and the position that caused it" {
  tab = open_with(carted_span)
  expect tab.texts(css(".shown")) == ["Cart, front at 8.5 m, going right"]
  tab.click("−180.0 kN at 10 m")
  expect tab.texts(css(".shown")) == ["Cart, front at 5.999 m, going left"]
  expect tab.texts(css(".peak[aria-pressed=true]")) == ["−180.0"]
  expect heights(tab, ".shear .curve", 100.0) == [100.0, 50.0]
}

test "the vehicle follows a picked peak through edits, until that peak has gone" {
  tab = open_with(carted_span)
  tab.click("180.0 kN at 0 m")
  retype(tab, carted_span.replace("spacing 4", "spacing 3"))
  expect tab.texts(css(".shown")) == ["Cart, front at 3.001 m, going right"]
  retype(tab, carted_span.replace("spans 10", "spans 20"))
  expect tab.texts(css(".peak[aria-pressed=true]")) == ["902.5"]
}

test "a tab whose case is renamed gives way to All cases" {
  tab = open_with(carted_span)
  tab.click(role(:tab, "Dead"))
  retype(tab, carted_span.replace("Dead", "Self"))
  expect tab.texts(css("[role=tab][aria-selected=true]")) == ["All cases"]
  expect tab.texts(css(".moment .peak")) == ["405.0"]
}

test "results go as soon as a support does" {
  tab = open_with(carted_span)
  expect tab.count(css(".diagram")) == 3
  retype(tab, carted_span.replace("roller", "free"))
  expect tab.count(css(".diagram, .peak, [role=tab]")) == 0
}

test "a case whose load is zero is drawn flat" {
  tab = open_with("spans 8\nsupports fixed free\nstiffness 1e5\ncase Nothing\nudl 0")
  expect tab.count(css(".peak")) == 0 and heights(tab, ".moment .curve", 50.0) == [50.0]
}

test "the diagrams are read at the picked peak, where the fresh solution gives its value" {
  tab = open_with(carted_span)
  expect tab.texts(css(".readout"))[..2] == ["at 4.5 m: 90.0 left, −60.0 right", "at 4.5 m: 405.0"]
  tab.click("−180.0 kN at 10 m")
  expect tab.texts(css(".readout")) == ["at 10 m: −180.0", "at 10 m: 0.0", "at 10 m: 0.00"]
}

test "pointing at one diagram reads them all there" {
  tab = open_with(carted_span)
  tab.click(role(:tab, "Cart"))
  tab.point_at(css(".moment svg"), 30.2, 5.0)

  // A carries 90 kN. The deflection adds up Pbx(L² - b² - x²)/6LEI for the two axles.
  expect tab.texts(css(".readout")) == ["at 3 m: 90.0", "at 3 m: 270.0", "at 3 m: 28.39"]
  expect tab.attribute(css(".shear .cursor"), "d") == "M30 -12 V112"
  tab.hover(css("h1"))
  expect tab.texts(css(".moment .readout")) == ["at 4.5 m: 405.0"]
}

// The cart's worst sag is 35.52 mm at 4.877 m, with its front axle at 8.2 m.
test "with a keyboard alone, an extreme's position and section give its value" {
  tab = open_with(carted_span)
  enter(tab, "Front axle, m", "8.2")
  enter(tab, "Read at, m", "4.877")
  expect tab.texts(css(".deflection .readout")) == ["at 4.877 m: 35.52"]
}

test "wherever the pointer reads the diagrams, the keyboard gets the same figures" {
  set_time_limit(120s)
  tab = open_with(carted_span)
  enter(tab, "Front axle, m", "7")
  for share in [0.1, 13.0, 30.0, 52.4, 70.0, 99.9] {
    tab.point_at(css(".moment svg"), share, 20.0)
    pointed = tab.texts(css(".readout"))
    expect pointed.size == 3
    tab.hover(css("h1"))
    enter(tab, "Read at, m", pointed[0].words().list()[1])
    expect tab.texts(css(".readout")) == pointed
  }
}

test "a typed section stays on the beam, and gives way to a peak or to a blank" {
  tab = open_with(carted_span)
  enter(tab, "Read at, m", "1e30")
  expect tab.texts(css(".moment .readout")) == ["at 10 m: 0.0"] and tab.value("Read at, m") == "10"
  enter(tab, "Read at, m", "")
  expect tab.texts(css(".moment .readout")) == ["at 4.5 m: 405.0"]
  enter(tab, "Read at, m", "-3")
  expect tab.texts(css(".moment .readout")) == ["at 0 m: 0.0"]
  tab.click("405.0 kN·m at 4.5 m")
  expect tab.texts(css(".moment .readout")) == ["at 4.5 m: 405.0"] and tab.value("Read at, m") == ""
}
