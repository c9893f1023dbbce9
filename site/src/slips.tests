// Lines that could be read as something other than what was meant.
import test_tabs { css }
import ./app
import ./sheets { simple_span }
import ./visiting { open_help, open_with, retype, rows_of }

with test_tabs

pub const sum_advice = "This looks like a combination, but has no “=”. Write it as in “case ULS = 1.35 Dead + 1.5 Lorry”, or give the case another name."

pub const comment_advice = "A # starts a comment, so this would be left out. Take out the #, or put a space after it if this is a comment."

fn headed(heading: Str) -> Text {
  "{simple_span}case Dead\nudl 10\n{heading}\npoint 20 at 5\ncheck sagging = 125"
}

test "a mistyped combination with a load under it is the sheet's one mistake" {
  set_time_limit(120s)
  tab = open_with(headed("case ULS = 1.35 Dead # 1"))
  expect rows_of(tab, "#checks")[0].ends_with("|−42.86%|Less onerous|ULS, no vehicle")
  for (heading, advice) in [
    ("case ULS: 1.35 Dead", sum_advice),
    ("case ULS 1.35 x Dead", sum_advice),
    ("case SLS:dead", sum_advice),
    ("case ULS #1 = 1.35 Dead", comment_advice),
    ("title Girder #2", comment_advice),
    ("vehicle Lorry #2\naxles 100\ncase Point", comment_advice),
  ] {
    retype(tab, headed(heading))
    expect tab.texts(css(".mistakes li")) == ["Line 6 {advice}"]
    expect tab.count(css(".verdict, .diagram, #checks")) == 0
  }
}

test "names and comments that only resemble those slips are read as they were" {
  tab = open_with(
    "{simple_span}case Dead\nudl 10\ncase Superimposed Dead # from page 4\nudl 2\ncase Stage 2 Dead\nudl 4 #wet\ncase Fill: 0.6 m\nudl 6\n#udl 99\n"
      + ["Dead", "Superimposed Dead", "Stage 2 Dead", "Fill: 0.6 m"]
        .map(name => "check sagging under {name} = 1")
        .join("\n")
  )
  expect tab.count(css(".mistakes li")) == 0
  expect tab.texts(css("#checks td button"))
    == ["125.0 kN·m", "25.0 kN·m", "50.0 kN·m", "75.0 kN·m"]
}

test "a count of lanes isn't taken for a load" {
  tab = open_with("{simple_span}case Traffic\nlane 27\nlanes 2")
  expect tab.texts(css(".mistakes li")) == [
    "Line 6 “lanes” could give a count or a load. Write a line such as “lane 27” for each lane, or one with their total in kN/m.",
  ]
  expect tab.count(css(".verdict, .diagram, #checks")) == 0
  retype(tab, "{simple_span}case Traffic\nlane 27\nlane 27\ncheck sagging = 675")
  expect tab.texts(css("#checks .verdict")) == ["Agrees"]
}

test "the help gives the slips that are refused" {
  tab = open_help()
  for slip in ["“case ULS: 1.35 Dead”", "“case ULS #1”", "“lanes 2”"] {
    expect tab.has_text(css(".help"), slip)
  }
}
