// Headings are put together from parts here, so each test knows what was meant by them.
import ../engine/samples { spread }
import ./reading { complaints, unequal_spans }
import ./script { read_script }

// The heading that comes next is on line 11.
const earlier =
  "{unequal_spans}udl 1\ncase Dead\nudl 2\ncase Côté nord\nudl 4\nvehicle LM1\naxles 100\n"

// Each of those names, as it might be typed again.
const spellings: List<Text> = [
  "Loads",
  "Dead",
  "DEAD",
  "de\u{200b}ad",
  "CÔTÉ  nord",
  "Co\u{302}te\u{301}\u{a0}Nord",
  "lm1",
]

fn only_complaint(lines: Str) -> Text {
  text = "{earlier}{lines}"
  expect read_script(text).bridge is none and complaints(text).size == 1
  complaints(text)[0]
}

fn last_case(lines: Str) -> Case {
  text = "{earlier}{lines}"
  read_script(text).bridge?.cases.last() else panic("{complaints(text).join("; ")}")
}

test "a sum that has lost its = is its line's one mistake, whatever is under it" {
  lead = each(
    "ULS:",
    "ULS: ",
    "ULS : 2 ",
    "ULS:2",
    "ULS 1.35 ",
    "ULS 1.35",
    "ULS:1.35",
    "ULS .9 ",
    "ULS 2. ",
    "ULS 1.35 x ",
    "ULS 1.35*",
    "ULS-1.35×",
    "ULS (1.35) of the ",
    "ULS: 1.35 Dead + 1.5 ",
    "ULS 1.35 Dead+",
  )
  for name in spellings {
    for below in ["", " # a note", "\npoint 20 at 5", "\nlane 3"] {
      expect only_complaint("case {lead}{name}{below}")
        .starts_with("11, {lead}{name}: This looks like a combination")
    }
  }
}

test "any other name is just a name" {
  for name in spellings {
    for heading in [
      "Superimposed {name}",
      "Stage 2 {name}",
      "No.2 {name}",
      "{name}: 0.6 m",
      "Fill: {name} end",
      "Fill: un{name}",
      "Fill 0.6 é{name}",
      "Fill: G2{name}",
      "Fill: un\u{200b}{name}",
      "Fill: Later",
    ] {
      expect last_case("case Snow\nudl 8\ncase {heading}\nudl 3")
        == Case { name: heading, loads: [spread(0, 30_000, 3.0)] }
    }

    expect last_case("case ULS: 1.35 {name} = 1.35 {name}").parts.size == 1
  }

  expect complaints("{earlier}case Fill: Later\nudl 3\ncase Later\nudl 4").is_empty()
}

test "a # that could be part of a name is its line's one mistake, and other comments do nothing" {
  (line, below) = each(
    ("title Girder", ""),
    ("Cases ULS", "\nudl 3"),
    ("case ULS = 1.35 Dead", ""),
    ("vehicle Lorry", "\naxles 50"),
  )
  for gap in ["", " ", "\t"] {
    for comment in ["#2", "#b", "#É = 1.35 Dead", "#٢ # two"] {
      expect only_complaint("{line}{gap}{comment}{below}")
        .starts_with("11, {comment}: A # starts a comment")
    }

    for comment in ["#", "# 2", "#\u{a0}2", "##2", "#-2", "# see #2"] {
      expect read_script("{earlier}{line}{gap}{comment}{below}")
        == read_script("{earlier}{line}{below}")
    }
  }
}

test "a heading that a # cuts short isn't blamed for what that leaves" {
  for line in ["case ULS", "case Dead", "case", "case ULS =", "case ULS: Dead", "vehicle Lorry"] {
    expect only_complaint("{line} #2").starts_with("11, #2: A # starts a comment")
  }
}
