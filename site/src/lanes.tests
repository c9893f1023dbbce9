// What the sheet finds for a lane load, and how it names the lengths.
import test_tabs { css }
import ./app
import ./sheet/examples { Example }
import ./sheets { carted_span, equal_spans, simple_span, traffic, viaduct }
import ./visiting { expect_unbroken, extreme, findings, open_with, retype }

with test_tabs

test "on one span, each sign of shear has its own lengths, and the larger counts" {
  tab = open_with("{simple_span}{traffic}check shear at 4 = 18\ncheck shear at 7 = 24.5")
  expect extreme(tab, "Span 1", "Sagging") == "125.0 kN·m|5 m|Traffic|no vehicle|lane on 0 to 10 m"
  expect extreme(tab, "Support A", "Least reaction") == "0.0 kN|0 m|Traffic|no vehicle|no lane load"
  expect findings(tab) == [
    "18.0 kN|0.00%|Agrees|Traffic, no vehicle, lane on 4 to 10 m",
    "−24.5 kN|0.00%|Agrees|Traffic, no vehicle, lane on 0 to 7 m",
  ]
  expect tab.attribute(css(".moment .peak"), "data-tip")
    == "At 5 m. Traffic, no vehicle, lane on 0 to 10 m"
  expect tab.texts(css("#balance > p"))[0] == "For Traffic, no vehicle, lane on 0 to 10 m."
}

test "on two spans the lengths can be parts of a span, and two lane loads share them" {
  set_time_limit(120s)
  lanes = each("lane 10", "lane 4\nlane 6")
  tab = open_with(
    "{equal_spans}case Traffic\n{lanes}\ncheck sagging at 18 = 24.4\ncheck hogging at 18 = 294.4"
  )
  expect ["Sagging", "Sag", "Hogging"].map(it => extreme(tab, "Span 1", it)) == [
    "382.8 kN·m|8.75 m|Traffic|no vehicle|lane on 0 to 20 m",
    "14.64 mm|9.449 m|Traffic|no vehicle|lane on 0 to 20 m",
    "−500.0 kN·m|20 m|Traffic|no vehicle|lane on 0 to 40 m",
  ]
  expect findings(tab) == [
    "24.4 kN·m|−0.18%|Agrees|Traffic, no vehicle, lane on 14.907 to 20 m",
    "−294.4 kN·m|−0.02%|Agrees|Traffic, no vehicle, lane on 0 to 14.907, 20 to 40 m",
  ]

  // Both spans have the peak over the pier, and it's drawn once.
  expect tab.texts(css(".moment .peak")) == ["382.8", "−500.0", "382.8"]
}

test "a length beyond a hinge stays unloaded" {
  tab = open_with(
    "spans 24 42 24\nsupports pin roller roller roller\nhinges at 33 57\nstiffness 1e5\n{traffic}check sagging at 45 = 720"
  )
  expect extreme(tab, "Span 1", "Hogging")
    == "−1485.0 kN·m|24 m|Traffic|no vehicle|lane on 24 to 57 m"
  expect extreme(tab, "Support A", "Least reaction")
    == "−61.9 kN|0 m|Traffic|no vehicle|lane on 24 to 57 m"
  expect findings(tab) == ["720.0 kN·m|0.00%|Agrees|Traffic, no vehicle, lane on 33 to 57 m"]
}

test "overhangs are loaded to hog the span between them, and the far one to lift a support" {
  tab = open_with(
    "spans 4 10 4\nsupports free pin roller free\nstiffness 1e5\n{traffic}check hogging at 9 = 80\ncheck reaction at B = 98\ncheck total reaction = 180"
  )
  expect findings(tab) == [
    "−80.0 kN·m|0.00%|Agrees|Traffic, no vehicle, lane on 0 to 4, 14 to 18 m",
    "98.0 kN|0.00%|Agrees|Traffic, no vehicle, lane on 0 to 14 m Uplift of 8.0 kN at B: Traffic, no vehicle, lane on 14 to 18 m",
    "180.0 kN B 90.0, C 90.0|0.00%|Agrees|Traffic, no vehicle, lane on 0 to 18 m",
  ]
}

// The row gives this value to within 0.1%, under ULS and with these lengths.
fn is_found(finding: Str, value: F64, verdict: Str, lengths: Str) -> Bool {
  found = finding.cut(' ').0.replace("−", "-").to_float() else panic("{finding} has no value")
  (found / value - 1.0).abs() <= 0.001
    and finding.contains("|{verdict}|ULS, front at ")
    and finding.ends_with(", lane on {lengths} m")
}

test "in the example, a designer who loaded every span is less onerous" {
  set_time_limit(120s)
  tab = open_with(Example.lane.text)
  expect tab.has_text(css(".left-out"), "leave out “Lane”, “TS” and “LM1” by themselves")
  rows = findings(tab)
  expect is_found(rows[0], 4873.4, "Less onerous", "0 to 18, 44 to 62")
  expect is_found(rows[1], 6336.7, "Agrees", "18 to 44")
  expect is_found(rows[2], -6225.9, "Agrees", "0 to 44")
  expect is_found(rows[3], 621.3, "Agrees", "0 to 18, 30 to 44")
  expect is_found(rows[4], 79.7, "Agrees", "18 to 44")
}

const busy_viaduct = "{viaduct}{traffic}check sagging at 375 = 750\ncheck hogging at M = 1024.5"

test "on 25 spans every second one is loaded, and the lengths are given in full" {
  set_time_limit(120s)
  tab = open_with(busy_viaduct)
  odd_spans = List.filled_by(13, i => "{60 * i} to {60 * i + 30}").join(", ")
  expect findings(tab) == [
    "750.0 kN·m|0.00%|Agrees|Traffic, no vehicle, lane on {odd_spans} m",
    "−1024.5 kN·m|0.00%|Agrees|Traffic, no vehicle, lane on 30 to 60, 90 to 120, 150 to 180, 210 to 240, 270 to 300, 330 to 390, 420 to 450, 480 to 510, 540 to 570, 600 to 630, 660 to 690, 720 to 750 m",
  ]
}

test "a lane load of zero counts as a load, and a sheet with none never mentions one" {
  tab = open_with("{equal_spans}case Traffic\nlane 0")
  expect tab.count(css(".mistakes li")) == 0
    and tab.texts(css(".shown")) == ["Traffic, no vehicle, no lane load"]
  expect tab.has_text(css(".sheet"), "a lane load stands")
  retype(tab, "{carted_span}check sagging = 405")
  expect not tab.texts(css(".sheet"))[0].lower_ascii().contains("lane")
}

// On a phone the table scrolls sideways, but the lengths are in view without that.
test "25 spans' lengths fit a phone and a printed page, and no figure is cut short" {
  set_time_limit(120s)
  tab = open_with(busy_viaduct.replace("x 30", "x 30.125"))
  for (width, is_printing) in [(390, false), (720, true)] {
    tab.resize(width, 800)
    tab.set_printing(is_printing)
    if is_printing {
      expect tab.bounding_boxes(css("table")).all(box => box.x + box.width <= F64(width))
    } else {
      expect not tab.overflows_horizontally(css("html"))
        and not tab.overflows_horizontally(css(".desk"))
    }

    boxes = tab.bounding_boxes(css(".phrase"))
    expect boxes.size > 1000
    expect_unbroken(boxes, width)
    for column in 1..=4 {
      cell = css("#extremes tr[aria-rowindex='3'] > :nth-child({column})")
      expect not tab.overflows_horizontally(cell)
    }

    expect tab.is_visible("Lane on") != is_printing
  }
}
