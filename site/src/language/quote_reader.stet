// Reads the lines that quote the designer's figures.
import ../engine/beam { Stretch }
import ../engine/cases { Case }
import ../engine/quotes { Measure, Quote }
import ../engine/report { Scope }
import ./line { Line }
import ./name_reader { read_case_name }
import ./places { Layout }

// Reads "sagging in span 2 under ULS = 3400".
pub fn read_quote(take line: Line, layout: Layout, cases: [Case]) -> Quote {
  claim if succeeds {
    result.line == old line.number and result.scope.is_among(cases)
  }

  claim if fails mistake { mistake.line == old line.number }

  measure = read_measure(edit line)
  over = read_where(edit line, measure, layout)
  scope: Scope = if line.accept(["under"]) { :only(read_case_name(edit line, cases)) } else { :all }
  subject = line.text_since(1)
  line.demand("=")
  value = line.amount(:figure)
  line.unit(measure.effect.unit)
  line.finish()
  Quote { line: line.number, subject, measure, over, scope, value }
}

fn read_measure(edit line: Line) -> Measure {
  if line.accept(["least", "min"]) {
    is_total = line.accept(["total"])
    line.demand("reaction")
    return if is_total { :least_total } else { :least_reaction }
  }

  _ = line.accept(["max"])
  if line.accept(["total"]) {
    line.demand("reaction")
    return :total
  }

  for measure in Measure.all {
    if line.accept([measure.words]) { return measure }
  }

  fail line.expected("what to check, such as sagging, hogging, shear, sag or reaction")
}

fn read_where(edit line: Line, measure: Measure, layout: Layout) -> Stretch {
  is_reaction = measure.effect is :reaction
  if line.accept(["at"]) {
    x = if is_reaction { layout.support(edit line) } else { layout.position(edit line) }
    return Stretch { from: x, to: x }
  }

  if not measure.is_total() {
    return if is_reaction { layout.whole() } else { layout.stretch(edit line) }
  }

  layout.first_to_last_support(layout.stretch(edit line))
    else fail line.blame(1, "There’s no support in that length.")
}
