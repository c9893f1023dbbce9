// Reads all that the checker has typed.
import ../engine/beam { Beam, Mm }
import ../engine/cases { Case, are_loaded, have_distinct_names }
import ../engine/quotes { Quote }
import ../engine/report { Bridge }
import ../engine/steps { least_step, usual_step }
import ./beam_reader { read_beam, read_spans }
import ./case_reader { read_cases }
import ./distances { distance }
import ./line { Mistake }
import ./places { Layout }
import ./quote_reader { read_quote }
import ./statements { Statement, count_checks, is_a_check, statements_in }

// There's no bridge if a mistake could have changed it, which is any mistake but one in a "check"
// line. The mistakes are in the order of their lines, and `tolerance` is a percentage.
pub type Script {
  pub readonly title: Text = "",
  pub readonly bridge: Bridge? = none,
  pub readonly quotes: List<Quote> = [],
  pub readonly tolerance: F64 = 2.0,
  pub readonly mistakes: List<Mistake> = [],
}
  claim if @bridge is some(bridge) {
    every quote in @quotes { quote.scope.is_among(bridge.cases) }
  }
  // An empty case is likely a mistyped combination, so a sheet that has one is never worked out.
  claim if @bridge is some(bridge) { are_loaded(bridge.cases) }

pub fn read_script(text: Str) -> Script {
  // On a sheet that has a bridge, no "check" line is passed over in silence.
  claim result.bridge is none or result.answers_each_check(text)
  claim result.bridge is none
    or result.quotes.size + result.mistakes.size == count_checks(text.lines())

  var script = Script {}
  script.read(text) catch mistake { script.mistakes.push(mistake) }
  script.mistakes.sort_by(mistake => mistake.line)
  script
}

spec fn Script.answers_each_check(self, text: Str) -> Bool {
  every index, words in text.lines() { not is_a_check(index + 1, words) or @answers(index + 1) }
}

// The line is quoted, or else it's listed as a mistake.
spec fn Script.answers(self, line: Int) -> Bool {
  (any quote in @quotes { quote.line == line }) or any mistake in @mistakes { mistake.line == line }
}

// Fails if it can't read the spans, since nearly every other statement depends on them.
fn Script.read(edit self, text: Str) {
  proved require @bridge is none and @quotes.is_empty()

  claim @bridge is none or (succeeds and @answers_each_check(text))
  claim @bridge is none or @quotes.size + @mistakes.size == count_checks(text.lines())

  statements = statements_in(text, edit @mistakes)
  for statement in statements {
    @read_setting(statement) catch mistake { @mistakes.push(mistake) }
  }

  spans = statements.first_where(statement => statement.keyword is :spans) else {
    first = statements.first() else return
    fail first.blame("There’s no beam yet. Add a line such as “spans 18 24 18”.")
  }

  var layout = read_spans(spans.line)
  found = read_beam(statements, spans, layout, edit @mistakes)
  if found is some(beam) {
    layout.free_ends = beam.joints.filter(joint => not joint.is_supported()).map(joint => joint.x)
  }

  cases = read_cases(statements, layout, edit @mistakes)
  if found is some(beam) { @assemble(beam, cases, statements) }
  @read_quotes(statements, layout, cases)
}

fn Script.read_setting(edit self, statement: Statement) {
  claim identical(@bridge, old @bridge) and identical(@quotes, old @quotes)

  var line = copy statement.line
  match statement.keyword {
    :title => @title = line.rest()
    :tolerance => @tolerance = line.amount(:percent)
    else => return
  }

  line.finish()
}

fn Script.assemble(edit self, beam: Beam, cases: [Case], statements: [Statement]) {
  proved require have_distinct_names(cases) and @bridge is none and @quotes.is_empty()
  proved require if @mistakes.is_empty() { are_loaded(cases) }

  step = read_step(statements, beam, cases) catch mistake {
    @mistakes.push(mistake)
    return
  }

  if @mistakes.is_empty() { @bridge = Bridge(beam, cases, step) }
}

fn read_step(statements: [Statement], beam: Beam, cases: [Case]) -> Mm {
  statement = statements.first_where(it => it.keyword is :step) else return usual_step(beam, cases)
  var line = copy statement.line
  step = line.length(:step)
  line.finish()
  least = least_step(beam, cases)
  if step < least {
    fail line.blame(1, "That’s too many steps. On this beam, the least is {distance(least)}.")
  }

  step
}

fn Script.read_quotes(edit self, statements: [Statement], layout: Layout, cases: [Case]) {
  proved require if @bridge is some(bridge) { bridge.cases.size == cases.size }

  claim every statement in statements {
    statement.keyword is not :check or @answers(statement.line.number)
  }

  claim @quotes.size + @mistakes.size
    == old @quotes.size + old @mistakes.size + statements.count(it => it.keyword is :check)

  for statement in statements {
    if statement.keyword is not :check { continue }
    @quotes.push(read_quote(statement.line, layout, cases)) catch mistake {
      @mistakes.push(mistake)
    }
  }
}
