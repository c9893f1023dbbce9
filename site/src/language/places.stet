// Reads the places along a beam that statements refer to.
import ../engine/beam { Mm, Stretch }
import ./distances { distance }
import ./line { Line }

// Where the spans end, from 0 to the beam's length, and which of those ends have no support.
pub data Layout { ends: List<Mm>, free_ends: List<Mm> = [] }

// There's a letter for each end, which is what limits the number of spans.
pub const most_spans = 25

pub fn letter(end: Size) -> Text { "{Char(u8(65 + end))}" }

pub fn Layout.whole(self) -> Stretch { Stretch { from: 0, to: @ends[@ends.size - 1] } }

// Reads "B" or "22.5".
pub fn Layout.position(self, edit line: Line) -> Mm {
  for i, x in @ends {
    if line.accept([letter(i).lower_ascii()]) { return x }
  }

  if not line.is_at_number() {
    fail line.expected("a position in m, or a letter from A to {letter(@ends.size - 1)}")
  }

  first = line.at
  x = line.length(:position)
  if x > @whole().to {
    fail line.blame(
      first,
      "That’s past the end of the beam, which is {distance(@whole().to)} long.",
    )
  }

  x
}

pub fn Layout.support(self, edit line: Line) -> Mm {
  first = line.at
  x = @position(edit line)
  if not @ends.has(x) or @free_ends.has(x) { fail line.blame(first, "There’s no support there.") }
  x
}

// Cuts a length back to the supports that are in it, or returns none if there are none.
pub fn Layout.first_to_last_support(self, over: Stretch) -> Stretch? {
  claim (result is none) == every x in @ends { not @has_support_in(over, x) }

  // It starts and ends on a support, and none is gained or lost.
  claim if result is some(cut) {
    @has_support_in(over, cut.from)
      and @has_support_in(over, cut.to)
      and every x in @ends { @has_support_in(cut, x) == @has_support_in(over, x) }
  }

  supports = @ends.filter(x => over.from <= x <= over.to and not @free_ends.has(x))
  Stretch { from: try supports.min(), to: try supports.max() }
}

spec fn Layout.has_support_in(self, over: Stretch, x: Mm) -> Bool {
  @ends.has(x) and not @free_ends.has(x) and x >= over.from and x <= over.to
}

// Reads "on span 2" or "from 3 to B". With neither, it's the whole beam.
pub fn Layout.stretch(self, edit line: Line) -> Stretch {
  first = line.at
  if line.accept(["on", "in"]) {
    line.demand("span")
    if not line.is_at_number() { fail line.expected("a span’s number") }
    number = line.whole_number(:count)
    if number >= @ends.size {
      fail line.blame(first + 1, "The beam has only {(@ends.size - 1).with_noun("span", "spans")}.")
    }

    return Stretch { from: @ends[number - 1], to: @ends[number] }
  }

  if not line.accept(["from"]) { return @whole() }
  from = @position(edit line)
  line.demand("to")
  to = @position(edit line)
  if from >= to {
    fail line.blame(first, "This has to run from left to right.")
  }

  Stretch { from, to }
}
