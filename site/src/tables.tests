// The tables of extremes and of reactions against loads, and the basis.
import test_tabs { css, role }
import ./app
import ./sheets { carted_span }
import ./visiting { open_with, rows_of }

with test_tabs

test "each extreme is listed with its one case and position" {
  tab = open_with(carted_span)
  expect rows_of(tab, "#extremes") == [
    "Span 1|Sagging|405.0 kN·m|4.5 m|Cart|front at 8.5 m, going right",
    "Span 1|Positive shear|180.0 kN|0 m|Cart|front at 4.001 m, going right",
    "Span 1|Negative shear|−180.0 kN|10 m|Cart|front at 5.999 m, going left",
    "Span 1|Sag|35.52 mm|4.877 m|Cart|front at 8.2 m, going right",
    "Support A|Greatest reaction|180.0 kN|0 m|Cart|front at 4 m, going right",
    "Support A|Least reaction|0.0 kN|0 m|Cart|off the beam",
    "Support B|Greatest reaction|180.0 kN|10 m|Cart|front at 6 m, going left",
    "Support B|Least reaction|0.0 kN|10 m|Cart|off the beam",
  ]

  tab.click(role(:tab, "Dead"))
  expect tab.texts(css("#extremes h3")) == ["Extremes of Dead"]
  expect rows_of(tab, "#extremes")[0] == "Span 1|Sagging|125.0 kN·m|5 m|Dead|no vehicle"
}

test "every row's button shows a loading whose diagram or reaction has that row's value" {
  set_time_limit(120s)
  tab = open_with(
    "spans 6 9\nsupports pin roller fixed\nstiffness 2e4\ncase Dead\nudl 3\nvehicle Cart\naxles 20 70\nspacing 2\ncase Both = Dead + Cart"
  )
  rows = rows_of(tab, "#extremes")
  expect rows.size == 18
  for i, row in rows {
    [place, _, value, x, case, vehicle] = row.split('|').list() else panic("a row has six cells")
    tab.click(css("#extremes tr[aria-rowindex='{i + 2}'] button"))
    expect tab.texts(css(".shown")) == ["{case}, {vehicle}"]

    (number, unit) = value.cut(' ')
    drawn = if place.starts_with("Support") {
      tab.texts(css(".reaction"))[Int(place[8] - 'A')]
    } else {
      diagram = if unit == "kN" { "shear" } else if unit == "mm" { "deflection" } else { "moment" }
      readout = tab.texts(css(".{diagram} .readout"))[0]
      expect readout.starts_with("at {x}:")
      readout
    }

    expect drawn.words().list().has(number)
  }
}

test "the reactions in view are added up against the loads, and the tolerance is stated" {
  tab = open_with("spans 8\nsupports fixed roller\nstiffness 1e5\nudl 500")
  expect rows_of(tab, "#balance") == [
    "Reaction at A, with its fixing moment of 4000.0 kN·m|2500.000|4000.000",
    "Reaction at B|1500.000|12000.000",
    "All reactions|4000.000|16000.000",
    "Applied loads|4000.000|16000.000",
    "Out of balance|0.000|0.000",
    "Tolerance|0.005|0.040",
  ]
  expect tab.has_text(css(".tolerance"), "within 0.001 kN plus 1 part in a million of the load")
  expect tab.has_text(
    css(".tolerance"),
    "for 1 loading, and the forces were never out by more than 0.000001 kN",
  )
}

test "the step and the number of loadings are stated" {
  tab = open_with("{carted_span}step 5")
  expect tab.has_text(
    css("#basis"),
    "in steps of 5 m, or shorter where an axle would take fewer than 40",
  )

  // Each way, the cart stops 57 times in 14 m, at steps of 0.25 m. Its two axles also stop on each
  // side of both ends. The other two loadings are Dead, and the cart off the beam.
  expect tab.has_text(css(".tolerance"), "for 132 loadings")
}

test "the extremes can be narrowed to one kind" {
  tab = open_with(carted_span)
  tab.click(css("#extremes header button", text: "Extreme"))
  tab.click(css("label:has(input[type=checkbox])", showing: "Sagging"))
  expect rows_of(tab, "#extremes")
    == ["Span 1|Sagging|405.0 kN·m|4.5 m|Cart|front at 8.5 m, going right"]
}
