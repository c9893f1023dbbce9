// Lines that could be read as something other than what was meant.
import test_tabs { css }
import ./app
import ./sheets { dead_span, simple_span }
import ./visiting { open_help, open_with, retype, rows_of }

with test_tabs

const sum_advice = "This looks like a combination, but has no “=”. Write it as in “case ULS = 1.35 Dead + 1.5 Lorry”, or give the case another name."

const comment_advice = "A # starts a comment, so this would be left out. Take out the #, or put a space after it if this is a comment."

const empty_advice =
  "Put some below it, or write a combination as in “case ULS = 1.35 Dead + 1.5 Lorry”."

test "a mistyped combination is a mistake, even in a saved sheet, so no unfactored figure agrees" {
  set_time_limit(120s)
  (heading, advice) = each(
    ("ULS: 1.35 Dead", sum_advice),
    ("ULS 1.35 Dead", sum_advice),
    ("ULS #1 = 1.35 Dead", comment_advice),
    ("ULS 2 Dead", "The case “ULS 2 Dead” has no loads. {empty_advice}"),
    ("ULS # 1 = 1.35 Dead", "The case “ULS” has no loads. {empty_advice}"),
  )
  tab = open_with("{dead_span}case {heading}\ncheck sagging = 125")
  expect tab.texts(css(".mistakes li")) == ["Line 6 {advice}"]
  expect tab.count(css(".verdict, .diagram, #checks")) == 0
  retype(tab, "{dead_span}case ULS = 1.35 Dead\ncheck sagging = 125")

  // The solver's 168.75 is short by its last bit, so it's rounded down.
  expect rows_of(tab, "#checks")
    == ["sagging|125 kN·m|168.7 kN·m|−25.93%|Less onerous|ULS, no vehicle"]
}

fn headed(heading: Str) -> Text { "{dead_span}{heading}\npoint 20 at 5\ncheck sagging = 125" }

test "a mistyped combination with a load under it is the sheet's one mistake" {
  set_time_limit(120s)
  tab = open_with(headed("case ULS = 1.35 Dead # 1"))
  expect rows_of(tab, "#checks")[0].ends_with("|−42.86%|Less onerous|ULS, no vehicle")
  for (heading, advice) in [
    ("case ULS: 1.35 Dead", sum_advice),
    ("case ULS 1.35 x Dead", sum_advice),
    ("case SLS:dead", sum_advice),
    ("case ULS #1 = 1.35 Dead", comment_advice),
    ("title Girder #2", comment_advice),
    ("vehicle Lorry #2\naxles 100\ncase Point", comment_advice),
  ] {
    retype(tab, headed(heading))
    expect tab.texts(css(".mistakes li")) == ["Line 6 {advice}"]
    expect tab.count(css(".verdict, .diagram, #checks")) == 0
  }
}

test "a case isn't empty if its load is zero, or has a mistake" {
  tab = open_with("{dead_span}case Nil\nudl 0\ncheck sagging = 125")
  expect tab.count(css(".mistakes li")) == 0 and tab.texts(css("#checks .verdict")) == ["Agrees"]
  retype(tab, "{dead_span}case Nil\nudl ten\ncheck sagging = 125")
  expect tab.texts(css(".mistakes li")) == ["Line 7 Expected a load, but found “ten”."]
}

test "names and comments that only resemble those slips are read as they were" {
  tab = open_with(
    "{dead_span}case Superimposed Dead # from page 4\nudl 2\ncase Stage 2 Dead\nudl 4 #wet\ncase Fill: 0.6 m\nudl 6\n#udl 99\n"
      + ["Dead", "Superimposed Dead", "Stage 2 Dead", "Fill: 0.6 m"]
        .map(name => "check sagging under {name} = 1")
        .join("\n")
  )
  expect tab.count(css(".mistakes li")) == 0
  expect tab.texts(css("#checks td button"))
    == ["125.0 kN·m", "25.0 kN·m", "50.0 kN·m", "75.0 kN·m"]
}

test "a count of lanes isn't taken for a load" {
  tab = open_with("{simple_span}case Traffic\nlane 27\nlanes 2")
  expect tab.texts(css(".mistakes li")) == [
    "Line 6 “lanes” could give a count or a load. Write a line such as “lane 27” for each lane, or one with their total in kN/m.",
  ]
  expect tab.count(css(".verdict, .diagram, #checks")) == 0
  retype(tab, "{simple_span}case Traffic\nlane 27\nlane 27\ncheck sagging = 675")
  expect tab.texts(css("#checks .verdict")) == ["Agrees"]
}

test "the help gives the slips that are refused" {
  tab = open_help()
  for slip in ["“case ULS: 1.35 Dead”", "“case ULS #1”", "“lanes 2”"] {
    expect tab.has_text(css(".help"), slip)
  }
}
