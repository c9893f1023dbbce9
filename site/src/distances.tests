// Naming a support by its distance, on spans that aren't whole millimetres.
import test_tabs { css }
import ./app
import ./visiting { enter, findings, open_with, retype }

with test_tabs

fn three_spans(span: Str) -> Text {
  "spans 3 x {span}\nsupports pin roller roller roller\nstiffness 1e6\nudl 10\n"
}

const loading = "Loads, no vehicle"

// By hand, an inner support has 0.6wL and 0.5wL of shear beside it, and an end has 0.4wL.
test "a check or a load at a support's exact distance is at that support" {
  beam = three_spans("16.6667")
  tab = open_with(
    "{beam}check shear at 33.3334 = 83.3\ncheck total reaction from 16.6667 to 33.3334 = 366.7\ncheck total reaction from 0 to 50.0001 = 500\ncheck reaction at 33.3334 = 183.3"
  )
  expect findings(tab) == [
    "100.0 kN|−16.70%|Less onerous|{loading}",
    "366.7 kN B 183.3, C 183.3|+0.01%|Agrees|{loading}",
    "500.0 kN A 66.7, B 183.3, C 183.3, D 66.7|0.00%|Agrees|{loading}",
    "183.3 kN|−0.02%|Agrees|{loading}",
  ]
  retype(tab, "{beam}point 500 at 33.3334\ncheck shear = 100")

  // The beam is symmetrical, so the largest shear could have either sign.
  expect findings(tab).map(row => "{row.trim_prefix("−")}") == ["100.0 kN|0.00%|Agrees|{loading}"]
}

test "so it is for spans that were in feet, and for those that end on half a millimetre" {
  tab = open_with("{three_spans("15.2654")}check total reaction from 30.5308 to D = 229")
  expect findings(tab) == ["229.0 kN C 167.9, D 61.1|+0.01%|Agrees|{loading}"]
  retype(
    tab,
    "{three_spans("20.0005")}check reaction at 20.0005 = 220\ncheck reaction at 40.001 = 220\ncheck reaction at 60.0015 = 80",
  )
  expect findings(tab) == [
    "220.0 kN|0.00%|Agrees|{loading}",
    "220.0 kN|0.00%|Agrees|{loading}",
    "80.0 kN|−0.01%|Agrees|{loading}",
  ]
}

test "the fields take a support's exact distance too" {
  tab = open_with("{three_spans("16.6667")}vehicle Axle\naxles 100\ncase Both = Axle\nlane 10")
  tab.click("Loads")
  enter(tab, "Read at, m", "33.3334")
  expect tab.texts(css(".shear .readout b")) == ["−83.3 left, 100.0 right"]

  // An axle that's on a support puts no shear in the beam.
  tab.click("Both")
  enter(tab, "Lane on", "")
  enter(tab, "Front axle, m", "33.3334")
  expect tab.texts(css(".shear .readout b")) == ["0.0"]
  enter(tab, "Lane on", "33.3334 to 50.0001")
  expect tab.value("Lane on") == "33.333 to 50 m"
  expect tab.attribute(css(".lane rect"), "x")
    == tab.attribute(css(".sketch > svg:nth-child(3 of :has(.support))"), "x")
}
