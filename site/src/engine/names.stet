// The sheet and its tabs go by the cases' names, so a reader has to be able to tell them apart.
import unicode

// The label of the tab that isn't any one case's.
pub const all_cases = "All cases"

pub fn are_same_name(a: Str, b: Str) -> Bool { key_of(a) == key_of(b) }

// What names are compared by. A browser draws a run of spaces as one, and some characters not at
// all.
pub fn key_of(name: Str) -> Text {
  var shown = ""
  for char in name.chars {
    if unicode.is_default_ignorable(char) { continue }
    shown.push_char(if unicode.trim("{char}").is_empty() { ' ' } else { char })
  }

  unicode.name_key(shown.words().list().join(" "))
}
