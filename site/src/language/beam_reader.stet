// Builds the beam from its spans, supports, stiffness and hinges, which can come in any order.
import ../engine/beam { Beam, Joint, Mm, Stretch, Support }
import ./distances { distance }
import ./line { Line, Mistake, millimetres }
import ./numeral { Numeral }
import ./places { Layout, letter, most_spans }
import ./statements { Statement }

// A member that's any shorter is so much stiffer than its neighbours that rounding takes over.
const shortest_member = 100

pub fn read_spans(take line: Line) -> Layout {
  spans = line.list(read_span)
  if spans.size > most_spans {
    fail line.blame(1, "A beam can have up to {most_spans} spans.")
  }

  // Each end's exact distance is rounded, as it would be if it were typed as a position.
  var ends: List<Mm> = [0], sum = numeral.zero
  for span in spans {
    sum = sum.plus(span)
    ends.push(millimetres(sum.value()))
  }

  Layout { ends }
}

// A span is checked as any amount is, but keeps all the digits that were typed.
fn read_span(edit line: Line) -> Numeral {
  digits = line.peek()
  _ = line.amount(:span)
  Numeral.read(digits) else panic("a span is a number above zero")
}

// Returns none if there's a mistake. `spans` is blamed for whatever is missing.
pub fn read_beam(
  statements: [Statement],
  spans: Statement,
  layout: Layout,
  edit mistakes: List<Mistake>,
) -> Beam? {
  var draft = Draft {
    joints: List.filled_by(layout.ends.size, i => Joint { x: layout.ends[i], name: letter(i) }),
  }

  earlier_mistakes = mistakes.size
  for statement in statements {
    draft.read(statement, layout) catch mistake { mistakes.push(mistake) }
  }

  if not statements.any(statement => statement.keyword is :supports) {
    rollers = " roller".repeat(layout.ends.size - 1)
    mistakes.push(
      spans.blame("Nothing supports these spans. Add a line such as “supports pin{rollers}”.")
    )
  }

  if mistakes.size > earlier_mistakes { return none }
  draft.finish(spans) catch mistake {
    mistakes.push(mistake)
    return none
  }
}

type Draft { joints: List<Joint>, stiffness: List<(Stretch, F64)> = [] }

fn Draft.read(edit self, statement: Statement, layout: Layout) {
  var line = copy statement.line
  match statement.keyword {
    :supports => @read_supports(edit line, layout)
    :stiffness => @read_stiffness(edit line, layout)
    :hinge => @read_hinges(edit line, layout)
    else => return
  }

  line.finish()
  if @joints.find_where(joint => joint.is_hinge and joint.support is :fixed) is some(clash) {
    // The hinge is dropped, so that only this line is blamed.
    @joints[clash].is_hinge = false
    fail line.blame(0, "{@joints[clash].name else ""} can’t be both fixed and hinged.")
  }
}

fn Draft.read_supports(edit self, edit line: Line, layout: Layout) {
  supports = line.list(read_support)
  if supports.size != layout.ends.size {
    fail line.blame(
      1,
      "Expected {layout.ends.size} supports, for A to {letter(layout.ends.size - 1)}, but found {supports.size}. Write “free” where there’s none.",
    )
  }

  for i, x in layout.ends { @joints[@joint_at(x, line)].support = supports[i] }
}

fn read_support(edit line: Line) -> Support {
  if line.accept(["pin", "pinned"]) { return :pin }
  if line.accept(["roller"]) { return :roller }
  if line.accept(["fixed"]) { return :fixed }
  if line.accept(["free"]) { return :free }
  if line.accept(["spring"]) { return :spring(line.amount(:spring)) }
  fail line.expected("pin, roller, fixed, spring or free")
}

fn Draft.read_stiffness(edit self, edit line: Line, layout: Layout) {
  stiffness = if line.accept(["e"]) {
    gigapascals = line.amount(:modulus)
    line.demand("i")
    gigapascals * 1e6 * line.amount(:inertia)
  } else {
    _ = line.accept(["ei"])
    line.amount(:stiffness)
  }

  over = layout.stretch(edit line)
  for x in [over.from, over.to] { _ = @joint_at(x, line) }
  @stiffness.push((over, stiffness))
}

fn Draft.read_hinges(edit self, edit line: Line, layout: Layout) {
  line.demand("at")
  loop {
    first = line.at
    x = layout.position(edit line)
    if x == 0 or x == layout.whole().to {
      fail line.blame(first, "A hinge has to be between the beam’s ends.")
    }

    @joints[@joint_at(x, line)].is_hinge = true
    if line.is_done() { return }
  }
}

// Finds the joint at x, or adds one.
fn Draft.joint_at(edit self, x: Mm, line: Line) -> Size {
  index = @joints.partition_point(joint => joint.x < x)
  if @joints.get(index)?.x == x { return index }
  if @joints.any(joint => (joint.x - x).abs() < shortest_member) {
    fail line.blame(
      1,
      "Supports, hinges and changes of stiffness have to be in the same place, or at least 0.1 m apart.",
    )
  }

  @joints.insert(index, Joint { x })
  index
}

fn Draft.finish(self, spans: Statement) -> Beam {
  var stiffness = List<F64>()
  for i in 1..@joints.size {
    (from, to) = (@joints[i - 1].x, @joints[i].x)
    (_, given) = @stiffness.last_where(((over, _)) => over.from <= from and to <= over.to)
      else fail spans.blame(
        "The beam has no stiffness from {distance(from)} to {distance(to)}. Add a line such as “stiffness E 34 I 0.12”."
      )

    stiffness.push(given)
  }

  Beam { joints: @joints, stiffness }
}
