fn amounts_in(text: Str, quantity: Quantity) -> List<F64> {
  var line = Line(1, text)
  line.amounts(quantity)
}

// The text that's pointed at, and what's said about it.
fn complaint(text: Str, quantity: Quantity) -> (Text, Text) {
  _ = amounts_in(text, quantity) catch mistake {
    return (text[mistake.start..mistake.end], mistake.message)
  }

  ("", "")
}

test "numbers can be written in the usual ways" {
  expect amounts_in("18, 24.5m\t.5 m 1e2 # and 7", :span) == [18.0, 24.5, 0.5, 100.0]
  expect amounts_in("-5 −6kN\u{a0}2.5E-1", :force) == [-5.0, -6.0, 0.25]
  expect amounts_in("4.2e6 kNm2 5 kN·m² 6 kN.m^2", :stiffness) == [4_200_000.0, 5.0, 6.0]
}

test "a count repeats a number" {
  expect amounts_in("2x20 3 × 5 m 7", :span) == [20.0, 20.0, 5.0, 5.0, 5.0, 7.0]
  expect complaint("2.5 x 20", :span) == ("2.5", "Expected a whole number.")
}

test "a comma inside a number is never read as a gap" {
  expect complaint("60 1,200", :axle).0 == "1,200"
}

test "another unit is refused, and not ignored" {
  expect complaint("20 ft", :span) == ("ft", "This has to be in m.")
  expect complaint("18000 mm", :span) == ("mm", "This has to be in m.")
}

test "a mistake points at what's wrong" {
  expect complaint("10 0 m 5", :span) == ("0 m", "Expected a span from 0.1 to 500 m.")
  expect complaint("1e999", :span).0 == "1e999"
  expect complaint("1.2.3", :span) == ("1.2.3", "“1.2.3” isn’t a number.")
  expect complaint("10 über", :span) == ("über", "Expected a span, but found “über”.")
  expect complaint("3 x", :span) == ("x", "Expected a span after this.")
}

test "the tokens of any text are pieces of it, in order" (text: Text) {
  var last_end = 0
  for token in tokens_of(text) {
    expect last_end <= token.start < token.end and text[token.start..token.end] == token.text
    last_end = token.end
  }
}
