// Helpers for the tests of statements.
import ../engine/report { Bridge }
import ./script { read_script }

// Each mistake as "line, the text that's pointed at: message".
pub fn complaints(text: Str) -> List<Text> {
  read_script(text).mistakes.map(mistake => {
    blamed = text.lines()[mistake.line - 1][mistake.start..mistake.end]
    "{mistake.line}, {blamed}: {mistake.message}"
  })
}

pub const unequal_spans = "spans 10 20\nsupports pin roller roller\nstiffness 1e5\n"

pub const lorry = "vehicle Lorry\nspacing 3.6 1.2\naxles 60 2 x 120\n"

// The bridge that these lines make, on the unequal spans.
pub fn bridge_with(lines: Str) -> Bridge {
  text = "{unequal_spans}{lines}"
  read_script(text).bridge else panic("{complaints(text).join("; ")}")
}
