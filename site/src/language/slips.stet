// Three slips that are refused, since the page can't know what was meant and a guess could let a
// wrong figure agree. Each gets advice, and is its line's only mistake.
import unicode
import ../engine/cases { Case }
import ../engine/names { key_of }
import ./keywords { Keyword }
import ./line { Line, Mistake }

// "lanes 2" would otherwise be 2 kN/m. The line has been read as far as its keyword.
pub fn refuse_count_of_lanes(line: Line) {
  if line.text_since(0).lower_ascii() != "lanes" { return }
  fail line.blame(
    0,
    "“lanes” could give a count or a load. Write a line such as “{Keyword.lane.example}” for each lane, or one with their total in kN/m.",
  )
}

// "case ULS #1 = 1.35 Dead" would otherwise lose all from the # on, which is meant as part of a
// name.
pub fn refuse_tight_comment(keyword: Keyword, line: Line) {
  if keyword is not :title | :case | :vehicle { return }
  first = line.comment().char_list().get(1) else return
  if unicode.is_letter(first) or unicode.is_digit(first) {
    fail line.blame_comment(
      "A # starts a comment, so this would be left out. Take out the #, or put a space after it if this is a comment."
    )
  }
}

// "case ULS: 1.35 Dead" would otherwise be a name, and the case would have only the loads below it.
pub fn refuse_lost_sum(take line: Line, earlier: [Case]) {
  _ = line.rest()
  heading = line.text_since(1)
  if heading.has('=') { return }
  leads = earlier.filter_map(case => before_name(heading, case.name))
  if leads.any(lead => lead.has(':') or has_decimal_number(lead)) {
    fail line.blame(
      1,
      "This looks like a combination, but has no “=”. Write it as in “{Keyword.case.example}”, or give the case another name.",
    )
  }
}

// If the text ends with that name, this gives what comes before it, in lower case. "Undead" and
// "G2Dead" don't end with Dead, but "1.35Dead" does, since a number is no part of a word.
fn before_name(text: Str, name: Str) -> Text? {
  (text_key, name_key) = (key_of(text), key_of(name))
  before = try text_key.strip_suffix(name_key)
  first = try name_key.char_list().first()
  joins_a_word = unicode.is_word_char(first)
    and before.char_list().last_where(char => not char.is_digit()) is some(last)
    and unicode.is_word_char(last)
  if joins_a_word { none } else { before }
}

// A factor can be written as 1.35, 2. or .9, but the point in "No.2" isn't a number's.
fn has_decimal_number(text: Str) -> Bool {
  chars = " {text} ".char_list()
  for i, char in chars {
    if char != '.' { continue }
    (before, after) = (chars[i - 1], chars[i + 1])
    if before.is_digit() or (after.is_digit() and not unicode.is_letter(before)) { return true }
  }

  false
}

// A slip can leave a case with no loads, or with another's name. It's found first, so this keeps
// just the first mistake on each line.
pub fn drop_knock_on_mistakes(edit mistakes: List<Mistake>) {
  claim mistakes.is_empty() == old mistakes.is_empty()

  var kept = List<Mistake>(), lines = Set<Size>()
  for mistake in mistakes {
    if lines.add(mistake.line) { kept.push(mistake) }
  }

  mistakes = kept
}
