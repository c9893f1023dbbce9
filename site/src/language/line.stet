// Reads one line from left to right. What it can't read fails with a Mistake that points at it.
import ../engine/beam { Mm }
import ./quantities { Quantity, is_unit, unit_key }
import ./tokens { Token, tokens_of }

// Lines count from 1, and `start` and `end` count that line's bytes.
pub data Mistake { line: Size, start: Size, end: Size, message: Text }

pub type Line {
  pub readonly number: Size,
  text: Text,
  tokens: List<Token>,
  pub readonly at: Size = 0,
}

pub fn Line.new(number: Size, text: Str) -> Line { Line { number, text, tokens: tokens_of(text) } }

pub fn Line.is_done(self) -> Bool { @at == @tokens.size }

pub fn Line.is_at_number(self) -> Bool { @tokens.get(@at)?.kind == :number }

// The next token in lower case, or "" at the end of the line.
pub fn Line.peek(self) -> Text { @tokens.get(@at)?.text.lower_ascii() else "" }

pub fn Line.skip(edit self) { @at += 1 }

// Takes the next token if it's one of these.
pub fn Line.accept(edit self, words: [Str]) -> Bool {
  next = @peek()
  is_there = words.any(word => word == next)
  if is_there { @skip() }
  is_there
}

pub fn Line.demand(edit self, word: Str) {
  if not @accept([word]) { fail @expected("“{word}”") }
}

pub fn Line.finish(self) {
  if not @is_done() { fail @expected("the end of the line") }
}

pub fn Line.expected(self, what: Str) -> Mistake {
  token = @tokens.get(@at) else return @blame(@at - 1, "Expected {what} after this.")
  Mistake {
    line: @number,
    start: token.start,
    end: token.end,
    message: "Expected {what}, but found “{token.text}”.",
  }
}

// Points at what has been read since the token `first`.
pub fn Line.blame(self, first: Size, message: Str) -> Mistake {
  Mistake { line: @number, start: @tokens[first].start, end: @tokens[@at - 1].end, message }
}

// From its # to the end of the line, or "" if there's none.
pub fn Line.comment(self) -> Str { @text[@text.find('#') else @text.size..] }

pub fn Line.blame_comment(self, message: Str) -> Mistake {
  Mistake { line: @number, start: @text.size - @comment().size, end: @text.size, message }
}

// What has been read since the token `first`, as it was typed.
pub fn Line.text_since(self, first: Size) -> Text {
  if first == @at { "" } else { @text[@tokens[first].start..@tokens[@at - 1].end] }
}

pub fn Line.rest(edit self) -> Text {
  first = @at
  @at = @tokens.size
  @text_since(first)
}

// A name starts with a word, and runs up to the next sign.
pub fn Line.name(edit self) -> Text {
  first = @at
  if @tokens.get(@at)?.kind != :word { fail @expected("a name") }
  while not @is_done() and not (@peek() is "=" | "+") { @skip() }
  @text_since(first)
}

// Reads a number, and its unit if that's written.
pub fn Line.amount(edit self, quantity: Quantity) -> F64 {
  if not @is_at_number() { fail @expected(quantity.noun) }
  first = @at
  digits = @peek().replace("−", "-")
  @skip()
  if digits.has(',') {
    fail @blame(
      first,
      "A number can’t have a comma in it. Write 1200 or 1.2, or put a space between two numbers.",
    )
  }

  value = digits.to_float() else fail @blame(first, "“{digits}” isn’t a number.")
  if not quantity.unit.is_empty() { @unit(quantity.unit) }
  if not (quantity.low <= value <= quantity.high) {
    range =
      "{quantity.low.without_exponent()} to {quantity.high.without_exponent()} {quantity.unit}"
    fail @blame(first, "Expected {quantity.noun} from {range.trim()}.")
  }

  value
}

// Nothing is converted, so any other unit is refused.
pub fn Line.unit(edit self, unit: Str) {
  token = @tokens.get(@at) else return

  // A capital by itself is a joint, as in "hinges at 12 M".
  if not is_unit(token.text) or (token.text.size == 1 and token.text[0] is 'A'..='Z') { return }
  is_right = unit_key(@peek()) == unit_key(unit)
  @skip()
  if not is_right { fail @blame(@at - 1, "This has to be in {unit}.") }
}

// Reads a number of metres, to the nearest millimetre.
pub fn Line.length(edit self, quantity: Quantity) -> Mm { millimetres(@amount(quantity)) }

pub fn millimetres(metres: F64) -> Mm { (metres * 1000.0).round().to_int_clamped() }

// Reads the rest of the line as a list of one item or more, in which "3 x 20" stands for
// "20 20 20".
pub fn Line.list<T: Copy>(edit self, read_item: fn(edit Line) -> T fails Mistake) -> List<T> {
  var items = List<T>()
  while items.is_empty() or not @is_done() {
    count = @repeats()
    items.grow_by(count, read_item(edit self))
  }

  items
}

pub fn Line.amounts(edit self, quantity: Quantity) -> List<F64> {
  @list((edit line) => line.amount(quantity))
}

// Reads a "3 x" if there is one, and otherwise gives 1.
fn Line.repeats(edit self) -> Size {
  if not is_times(@tokens.get(@at + 1)?.text else "") or not @is_at_number() { return 1 }
  count = @whole_number(:count)
  @skip()
  count
}

fn is_times(text: Str) -> Bool { text is "x" | "X" | "*" | "×" }

pub fn Line.whole_number(edit self, quantity: Quantity) -> Int {
  first = @at
  value = @amount(quantity)
  if value != value.round() { fail @blame(first, "Expected a whole number.") }
  value.to_int_clamped()
}

// "1E+1L" is more likely the sum of two cases than ten times one.
pub fn Line.factor(edit self) -> F64 {
  if @peek().has('e') {
    @skip()
    fail @blame(
      @at - 1,
      "A factor can’t have an exponent. If E starts a name, put a space before it.",
    )
  }

  @amount(:factor)
}

// Takes the x in "1.35 x Dead" if there is one.
pub fn Line.accept_times(edit self) -> Bool {
  is_there = is_times(@peek()) and @tokens.get(@at + 1)?.kind == :word
  if is_there { @skip() }
  is_there
}
