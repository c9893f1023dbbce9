// Splits the text into statements, by the keyword that each line starts with.
import ./keywords { Keyword, keyword_for }
import ./line { Line, Mistake }
import ./slips { refuse_count_of_lanes, refuse_tight_comment }

// A line whose keyword has been read. For a heading, `stray_line` is the last line under it that
// has no keyword, and so may be a misspelt load.
pub data Statement { keyword: Keyword, line: Line, stray_line: Size? = none }

pub fn Statement.is_heading(self) -> Bool { @keyword is :case | :vehicle }

pub fn Statement.blame(self, message: Str) -> Mistake { @line.blame(0, message) }

pub fn statements_in(text: Str, edit mistakes: List<Mistake>) -> List<Statement> {
  claim has_each_check(result, text.lines())
  claim result.count(it => it.keyword is :check) == count_checks(text.lines())

  var statements = List<Statement>()
  for index, words in text.lines() {
    invariant has_each_check(statements, text.lines()[..index])
    invariant statements.count(it => it.keyword is :check) == count_checks(text.lines()[..index])

    var line = Line(index + 1, words)
    if line.is_done() { continue }
    keyword = read_keyword(edit line) catch mistake {
      mistakes.push(mistake)
      if statements.find_last_where(it => it.is_heading()) is some(heading) {
        statements[heading].stray_line = line.number
      }

      continue
    }

    if keyword.is_once_only() and statements.any(earlier => earlier.keyword == keyword) {
      mistakes.push(line.blame(0, "There’s already a “{keyword.name}” line."))
      continue
    }

    // A line that a # cuts short is still read, so that lines which name its case aren't blamed.
    refuse_tight_comment(keyword, line) catch mistake { mistakes.push(mistake) }
    statements.push(Statement { keyword, line })
  }

  statements
}

fn read_keyword(edit line: Line) -> Keyword {
  word = line.peek()
  line.skip()
  keyword =
    keyword_for(word) else fail line.blame(0, "No statement starts with “{line.text_since(0)}”.")
  if keyword is :lane { refuse_count_of_lanes(line) }
  keyword
}

pub spec fn is_a_check(number: Size, words: Str) -> Bool {
  line = Line(number, words)
  not line.is_done() and keyword_for(line.peek()) == :check
}

pub spec fn count_checks(lines: [Str]) -> Int {
  range_list(0, lines.size).count(index => is_a_check(index + 1, lines[index]))
}

spec fn has_each_check(statements: [Statement], lines: [Str]) -> Bool {
  every index, words in lines {
    not is_a_check(index + 1, words)
      or any it in statements { it.keyword is :check and it.line.number == index + 1 }
  }
}
