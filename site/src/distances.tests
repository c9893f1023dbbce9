// Naming a support by its distance, on spans that aren't whole millimetres.
import test_tabs { BrowserTab, css }
import ./app
import ./visiting { open_with, retype, rows_of }

with test_tabs

fn three_spans(span: Str) -> Text {
  "spans 3 x {span}\nsupports pin roller roller roller\nstiffness 1e6\nudl 10\n"
}

// Each check's figure on this sheet, without its sign, and its verdict.
fn findings(tab: BrowserTab) -> List<Text> {
  rows_of(tab, "#checks").map(row => {
    cells = row.split('|').list()
    "{cells[2].trim_prefix("−")}|{cells[4]}"
  })
}

// By hand, an inner support has 0.6wL and 0.5wL of shear beside it, and an end has 0.4wL.
test "a check or a load at a support's exact distance is at that support" {
  beam = three_spans("16.6667")
  tab = open_with(
    "{beam}check shear at 33.3334 = 83.3\ncheck total reaction from 16.6667 to 33.3334 = 366.7\ncheck total reaction from 0 to 50.0001 = 500\ncheck reaction at 33.3334 = 183.3"
  )
  expect findings(tab) == [
    "100.0 kN|Less onerous",
    "366.7 kN B 183.3, C 183.3|Agrees",
    "500.0 kN A 66.7, B 183.3, C 183.3, D 66.7|Agrees",
    "183.3 kN|Agrees",
  ]
  retype(tab, "{beam}point 500 at 33.3334\ncheck shear = 100")
  expect findings(tab) == ["100.0 kN|Agrees"]
}

test "so it is for spans that were in feet, and for those that end on half a millimetre" {
  tab = open_with("{three_spans("15.2654")}check total reaction from 30.5308 to D = 229")
  expect findings(tab) == ["229.0 kN C 167.9, D 61.1|Agrees"]
  retype(
    tab,
    "{three_spans("20.0005")}check reaction at 20.0005 = 220\ncheck reaction at 40.001 = 220\ncheck reaction at 60.0015 = 80",
  )
  expect findings(tab) == ["220.0 kN|Agrees", "220.0 kN|Agrees", "80.0 kN|Agrees"]
}

test "the fields take a support's exact distance too" {
  tab = open_with("{three_spans("16.6667")}vehicle Axle\naxles 100\ncase Both = Axle\nlane 10")
  tab.click("Loads")
  tab.type("Read at, m", "33.3334")
  tab.press("enter")
  expect tab.texts(css(".shear .readout b")) == ["−83.3 left, 100.0 right"]

  // An axle that's on a support puts no shear in the beam.
  tab.click("Both")
  for (field, typed) in [("Lane on", ""), ("Front axle, m", "33.3334")] {
    tab.type(field, typed)
    tab.press("enter")
  }

  expect tab.texts(css(".shear .readout b")) == ["0.0"]
  tab.type("Lane on", "33.3334 to 50.0001")
  tab.press("enter")
  expect tab.value("Lane on") == "33.333 to 50 m"
  expect tab.attribute(css(".lane rect"), "x")
    == tab.attribute(css(".sketch > svg:nth-child(3 of :has(.support))"), "x")
}
