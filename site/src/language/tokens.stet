// Splits a line into words, numbers and signs.

pub type Kind = word | number | sign

// `start` and `end` count the line's bytes.
pub data Token { kind: Kind, text: Text, start: Size, end: Size }

// Text that's pasted from a report often has a no-break space or a true minus sign.
const gaps: List<Text> = [" ", "\t", "\r", ",", "\u{a0}"]
const minuses: List<Text> = ["-", "−"]
const signs: List<Text> = ["=", "+", "*", "×", "%"]

// A `#` starts a comment, which runs to the end of the line.
pub fn tokens_of(line: Str) -> List<Token> {
  (code, _) = line.cut('#')
  var tokens = List<Token>(), start = 0
  while start < code.size {
    rest = code[start..]
    if size_of_any(rest, gaps) is some(gap) {
      start += gap
      continue
    }

    (kind, size) = first_token(rest)
    tokens.push(Token { kind, text: rest[..size], start, end: start + size })
    start += size
  }

  tokens
}

fn size_of_any(text: Str, choices: [Text]) -> Size? {
  choices.first_where(choice => text.starts_with(choice))?.size
}

fn first_token(text: Str) -> (Kind, Size) {
  if size_of_any(text, signs) is some(size) { return (:sign, size) }
  if number_size(text) is some(size) { return (:number, size) }

  // This is the x in "3x20".
  if text.starts_with("x") and is_digit_at(text, 1) { return (:sign, 1) }

  var size = 0
  for char in text.chars {
    if size_of_any(text[size..], gaps) is not none or size_of_any(text[size..], signs) is not none {
      break
    }

    size += "{char}".size
  }

  (:word, size)
}

// A comma between digits stays in the number. It's then refused, where reading "1,200" as two
// numbers would silently give a different bridge.
fn number_size(text: Str) -> Size? {
  var size = size_of_any(text, minuses) else 0
  if not is_digit_at(text, size) and not has_before_digit(text, size, ".") { return none }
  loop {
    if is_digit_at(text, size) or text[size..].starts_with(".") {
      size += 1
      continue
    }

    joiner = [",", "e", "e-", "e+", "E", "E-", "E+"].first_where(
      it => has_before_digit(text, size, it)
    ) else return size
    size += joiner.size
  }
}

fn is_digit_at(text: Str, at: Size) -> Bool { at < text.size and text[at].is_digit() }

fn has_before_digit(text: Str, at: Size, part: Str) -> Bool {
  text[at..].starts_with(part) and is_digit_at(text, at + part.size)
}
