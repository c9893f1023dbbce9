// Helpers for the tests of statements.
import ./script { read_script }

// Each mistake as "line, the text that's pointed at: message".
pub fn complaints(text: Str) -> List<Text> {
  read_script(text).mistakes.map(mistake => {
    blamed = text.lines()[mistake.line - 1][mistake.start..mistake.end]
    "{mistake.line}, {blamed}: {mistake.message}"
  })
}

pub const unequal_spans = "spans 10 20\nsupports pin roller roller\nstiffness 1e5\n"
