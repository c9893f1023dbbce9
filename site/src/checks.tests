// The designer's figures, in the table and in the margin.
import test_tabs { css, wait }
import ./app
import ./sheets { carted_span, simple_span }
import ./visiting { open_with, retype, rows_of }

with test_tabs

const checked = "{carted_span}check sagging = 410\ncheck shear at B = 171\ncheck moment at 2 under dead = 88\ncheck hogging in span 1 = 5\n"

test "each quoted figure gets its difference, its verdict and its cause" {
  tab = open_with(checked)
  expect rows_of(tab, "#checks") == [
    "sagging|410 kN·m|405.0 kN·m|+1.23%|Agrees|Cart, front at 8.5 m, going right",
    "shear at B|−171 kN|−180.0 kN|−4.99%|Less onerous|Cart, front at 5.999 m, going left",
    "moment at 2 under dead|88 kN·m|80.0 kN·m|+10.00%|More onerous|Dead, no vehicle",
    "hogging in span 1|−5 kN·m|0.0 kN·m|ours is 0|More onerous|Dead, no vehicle",
  ]
  expect tab.texts(css(".summary.less_onerous")) == ["1 of 4 figures within 2%"]
  retype(tab, "{checked}tolerance 10%")
  expect tab.texts(css(".summary.more_onerous")) == ["3 of 4 figures within 10%"]
}

test "a difference never looks as if it's within the tolerance, unless it agrees" {
  tab = open_with("{carted_span}check sagging = 413.1\ntolerance 1.9999")
  expect tab.texts(css(".margin button, .summary")) == ["+2.00%", "0 of 1 figure within 1.9999%"]
  expect tab.has_text(css("#checks p"), "They agree if it’s within 1.9999%.")
  retype(tab, "{carted_span}check sagging = 811\ntolerance 100")
  expect tab.texts(css(".margin button, .summary")) == ["+100.25%", "0 of 1 figure within 100%"]
}

test "checks that are added or changed later are each compared and counted" {
  tab = open_with("{carted_span}check sagging = 405")

  // The first edit needs nothing solved, and the second asks about a new section.
  retype(tab, "{carted_span}check sagging under Dead = 405\ncheck sagging = 405")
  expect tab.texts(css(".margin button, .summary"))
    == ["+224%", "0.00%", "1 of 2 figures within 2%"]
  retype(
    tab,
    "{carted_span}check sagging at 1 under Dead = 45\ncheck sagging = 405\ncheck sagging = 405",
  )
  expect tab.texts(css(".margin button, .summary"))
    == ["0.00%", "0.00%", "0.00%", "3 of 3 figures within 2%"]
}

test "the margin has each difference beside its own line" {
  tab = open_with(checked)
  expect tab.texts(css(".margin button")) == ["+1.23%", "−4.99%", "+10.00%", "ours is 0"]
  note = tab.bounding_box("Line 10: −4.99%, Less onerous")
  line = tab.bounding_box(css(".code-layers > * > *", text: "check shear at B = 171"))
  expect line.y <= note.y and note.y + note.height <= line.y + line.height
}

test "clicking a difference or a figure shows what caused it, in that check's own case" {
  tab = open_with(checked)
  tab.click("Line 11: +10.00%, More onerous")
  expect tab.texts(css("[role=tab][aria-selected=true], .shown, .moment .readout"))
    == ["Dead", "Dead, no vehicle", "at 2 m: 80.0"]
  tab.click(css("#checks button", text: "−180.0 kN"))
  expect tab.texts(css("[role=tab][aria-selected=true], .shown"))
    == ["All cases", "Cart, front at 5.999 m, going left"]
}

test "a check that can't be read is left out, and the rest stand" {
  tab = open_with("{carted_span}check sagging = 405\ncheck shear under Wind = 3")
  expect tab.texts(css(".notice h3")) == ["These checks are left out"]
  expect tab.texts(css(".first-mistake"))
    == ["Line 10 Couldn’t find a case or a vehicle called “Wind”."]
  expect tab.texts(css(".margin button")) == ["0.00%"] and tab.count(css(".note.mistake")) == 1
}

test "no difference is left beside a line that has moved, or on a beam that isn't supported" {
  tab = open_with("{carted_span}check sagging = 405")
  tab.type("Statements", "\n{carted_span.replace("roller", "free")}check sagging = 405")
  expect tab.count(css(".margin button")) == 0
  wait(1s)
  expect tab.count(css(".margin button, .summary, #checks")) == 0
}

test "the margin keeps its place on a long sheet that's been scrolled" {
  tab = open_with("{carted_span}{"# A note\n".repeat(70)}check sagging = 405")
  tab.click(css(".margin button"))
  (note, line) = (
    tab.bounding_box(css(".margin button")),
    tab.bounding_box(css(".code-layers > * > *", text: "check sagging = 405")),
  )
  expect line.y <= note.y and note.y + note.height <= line.y + line.height and note.y < 800.0
}

test "the table has a row for every figure that's counted, however many there are" {
  set_time_limit(120s)
  tab = open_with("{simple_span}udl 8\n{"check sagging = 100\n".repeat(1000)}check sagging = 50")
  expect tab.count(css("#checks tbody tr")) == 1001 and tab.count(css("#checks .less_onerous")) == 1
  expect tab.texts(css(".summary")) == ["1,000 of 1,001 figures within 2%"]
}

test "the example in README.md says what it's said to" {
  set_time_limit(120s)
  tab = open_with("""
    spans 18 26 18
    supports pin roller roller roller
    stiffness E 34 I 0.21

    case Dead
      udl 32

    vehicle Lorry
      axles 60 110 110 160
      spacing 3.2 1.4 4.5

    case ULS = 1.35 Dead + 1.5 Lorry

    check hogging at B under ULS = 3650
    """)
  expect rows_of(tab, "#checks") == [
    "hogging at B under ULS|−3650 kN·m|−3677.6 kN·m|−0.75%|Agrees|ULS, front at 33.5 m, going right",
  ]
  expect tab.texts(css(".summary.agrees")) == ["1 of 1 figure within 2%"]
  expect tab.has_text(css(".left-out"), "leave out “Lorry” by itself")
}
