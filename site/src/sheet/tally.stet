// What the title block says of the designer's figures. It's the line that gets signed.
import ../engine/quotes { Verdict }
import ../language/script { read_script }
import ../language/statements { count_checks, is_a_check }
import ./worked { Worked }

pub type Standing =
  // The worst verdict that any figure got.
  | judged(Verdict)
  // No figure disagrees, but it's no pass, since some weren't checked.
  | unchecked

pub data Tally { figures: Int, agreeing: Int, unchecked: Int, standing: Standing }

pub fn tally_of(worked: Worked) -> Tally? {
  claim if result is some(tally) {
    tally.agreeing == worked.comparisons().count(it => it.verdict is :agrees)
      and tally.unchecked == tally.figures - worked.comparisons().size
      and (tally.standing == :judged(:agrees)) == (tally.agreeing == tally.figures)
  }

  if worked.outcome is not some(:solved(_)) { return none }
  comparisons = worked.comparisons()

  // A sheet that has results has no mistakes but in its checks.
  unchecked = worked.script.mistakes.size
  figures = comparisons.size + unchecked
  if figures == 0 { return none }

  agreeing = comparisons.count(it => it.verdict is :agrees)
  standing: Standing = if agreeing == figures {
    :judged(:agrees)
  } else if comparisons.any(it => it.verdict is :less_onerous) {
    :judged(:less_onerous)
  } else if comparisons.any(it => it.verdict is :more_onerous) {
    :judged(:more_onerous)
  } else {
    :unchecked
  }

  Tally { figures, agreeing, unchecked, standing }
}

// This goes by the text as it was typed, so no line can drop out on the way.
pub proof fn every_check_line_counts(text: Str, worked: Worked) {
  require identical(worked.script, read_script(text))

  spec checks = count_checks(text.lines())
  claim if tally_of(worked) returns found {
    (found is not none) == (worked.outcome is some(:solved(_)) and checks > 0)
      and (found is none or found?.figures == checks)
  }

  // The harm is that a sheet is passed with a figure that nobody has checked.
  claim if tally_of(worked)?.standing == :judged(:agrees) {
    every index, words in text.lines() {
      not is_a_check(index + 1, words)
        or any it in worked.comparisons() { it.quote.line == index + 1 and it.verdict is :agrees }
    }
  }

  if tally_of(worked)?.standing == :judged(:agrees) {
    prove worked.script.mistakes.is_empty()
    prove every quote in worked.script.quotes {
      any it in worked.comparisons() { it.quote.line == quote.line and it.verdict is :agrees }
    }
  }
}
