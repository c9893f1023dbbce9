// Spans are drawn as whole numbers of a tiny unit, so their sums here are exact.
import random
import ./distances { distance }
import ./lengths_reader { read_lengths }
import ./line { millimetres }
import ./reading { complaints }
import ./script { read_script }

// The unit is 10⁻²⁴ m, which is far finer than an F64 can tell.
const decimals = 24
const half_millimetre: i128 = 500_000_000_000_000_000_000

fn in_metres(units: i128) -> Text {
  digits = "{units}".pad_start(decimals + 1, '0')
  "{digits[..digits.size - decimals]}.{digits[digits.size - decimals..]}".without_trailing_zeros()
}

// Most ends are on or very near half a millimetre, where rounding could go either way.
fn any_ends(edit rng: random.Rng) -> List<i128> {
  var ends: List<i128> = [0], halves: i128 = 0
  for _ in 0..=rng.below(most_spans) {
    halves += i128(1000 + rng.below(998_000))
    var offset = i128(rng.below(19) - 9)
    for _ in 0..rng.below(22) { offset *= 10 }
    ends.push(halves * half_millimetre + (if rng.below(3) == 0 { 0 } else { offset }))
  }

  ends
}

// Every statement that has a position, with `from` and `to` at the ends of one span.
fn sheet_with(spans: [Text], from: Str, to: Str, is_last: Bool) -> Text {
  lines = [
    "spans {spans.join(" ")}",
    "supports {spans.size + 1} x pin",
    "stiffness 1e6",
    "stiffness 2e6 from {from} to {to}",
    if is_last { "" } else { "hinge at {to}" },
    "udl 1 from {from} to {to}",
    "point 2 at {to}",
    "settle 3 at {to}",
    "check shear at {to} = 1",
    "check sag from {from} to {to} = 1",
    "check reaction at {to} = 1",
    "check total reaction from {from} to {to} = 1",
  ]
  lines.join("\n")
}

// `sums` has the exact distance of each letter.
fn expect_one_place_for_each_letter(spans: [Text], sums: [Text]) {
  for i in 1..sums.size {
    is_last = i == spans.size
    by_letter = read_script(sheet_with(spans, letter(i - 1), letter(i), is_last))
    beam = by_letter.bridge?.beam else panic("the letters are refused")
    span = beam.spans()[i - 1]
    for (from, to) in [(sums[i - 1], sums[i]), (distance(span.from), distance(span.to))] {
      text = sheet_with(spans, from, to, is_last)
      expect complaints(text) == []
      script = read_script(text)
      expect script.bridge == by_letter.bridge
      expect script.quotes.map(quote => quote.query())
        == by_letter.quotes.map(quote => quote.query())

      // The fields for a lane load's lengths, and for a section or the front axle.
      expect read_lengths("{from} to {to}", beam).parts == [span]
      expect to.trim_suffix(" m").to_float().map(it => millimetres(it)) == span.to
    }
  }
}

test "a letter, its exact distance and the distance that's shown are one place" {
  set_time_limit(120s)
  var rng = random.new(each(0..40))
  ends = any_ends(edit rng)
  spans = List.filled_by(ends.size - 1, i => ends[i + 1] - ends[i])
  typed = spans.map(span => if rng.below(4) == 0 { "{span}e-{decimals}" } else { in_metres(span) })
  expect_one_place_for_each_letter(typed, ends.map(end => in_metres(end)))
}

test "so they are however a span is written" {
  expect_one_place_for_each_letter(
    [".10005", "2.", "0.0030004E+4 m", "1e2", "007.00040", "1.{"0".repeat(6000)}"],
    ["0", "0.10005", "2.10005", "32.10405", "132.10405", "139.10445", "140.10445"],
  )
}

test "so they are on the longest beam" {
  expect_one_place_for_each_letter(
    List.filled(most_spans, "500"),
    List.filled_by(most_spans + 1, i => "{i * 500}"),
  )
}

test "spans in whole millimetres keep their lengths" (seed: u32) {
  var rng = random.new(seed)
  spans = List.filled_by(1 + rng.below(most_spans), _ => 100 + rng.below(499_901))
  text = sheet_with(spans.map(span => distance(span)), "A", "B", true)
  expect read_script(text).bridge?.beam.spans().map(span => span.length()) == spans
}
