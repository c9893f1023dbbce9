// The sheet and its tabs go by the cases' names, so a reader has to be able to tell them apart.
import unicode

// The label of the tab that isn't any one case's.
pub const all_cases = "All cases"

pub fn are_same_name(a: Str, b: Str) -> Bool { key_of(a) == key_of(b) }

// If the text ends with that name, this gives what comes before it, in lower case. "Undead" and
// "G2Dead" don't end with Dead, but "1.35Dead" does, since a number is no part of a word.
pub fn before_name(text: Str, name: Str) -> Text? {
  (text_key, name_key) = (key_of(text), key_of(name))
  before = try text_key.strip_suffix(name_key)
  first = try name_key.char_list().first()
  joins_a_word = unicode.is_word_char(first)
    and before.char_list().last_where(char => not char.is_digit()) is some(last)
    and unicode.is_word_char(last)
  if joins_a_word { none } else { before }
}

// A browser draws a run of spaces as one, and some characters not at all.
fn key_of(name: Str) -> Text {
  var shown = ""
  for char in name.chars {
    if unicode.is_default_ignorable(char) { continue }
    shown.push_char(if unicode.trim("{char}").is_empty() { ' ' } else { char })
  }

  unicode.name_key(shown.words().list().join(" "))
}
