// Reads all that the checker has typed.
import ../engine/beam { Beam }
import ./beam_reader { read_beam, read_spans }
import ./line { Mistake }
import ./statements { statements_in }

// There's no beam if a mistake could have changed it. The mistakes are in the order of their lines.
pub data Script { beam: Beam? = none, mistakes: List<Mistake> = [] }

pub fn read_script(text: Str) -> Script {
  var script = Script {}
  script.read(text) catch mistake { script.mistakes.push(mistake) }
  script.mistakes.sort_by(mistake => mistake.line)
  script
}

// Fails if it can't read the spans, since every other statement depends on them.
fn Script.read(edit self, text: Str) {
  statements = statements_in(text, edit @mistakes)
  spans = statements.first_where(statement => statement.keyword is :spans) else {
    first = statements.first() else return
    fail first.blame("There’s no beam yet. Add a line such as “spans 18 24 18”.")
  }

  layout = read_spans(spans.line)
  beam = read_beam(statements, spans, layout, edit @mistakes)
  if @mistakes.is_empty() { @beam = beam }
}
