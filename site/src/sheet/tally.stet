// What the title block says of the designer's figures. It's the line that gets signed.
import ../engine/quotes { Verdict }
import ../language/script { read_script }
import ../language/statements { count_checks, is_a_check }
import ./worked { Worked }

// `verdict` is the worst that any figure got.
pub data Tally { figures: Int, agreeing: Int, verdict: Verdict? }

pub fn tally_of(worked: Worked) -> Tally? {
  verdicts = worked.comparisons().map(comparison => comparison.verdict)
  worst = try [Verdict.less_onerous, :more_onerous, :agrees].first_where(it => verdicts.has(it))
  Tally { figures: verdicts.size, agreeing: verdicts.count(it => it is :agrees), verdict: worst }
}

// This goes by the text as it was typed, so no line can drop out on the way.
pub proof fn every_check_line_counts(text: Str, worked: Worked) {
  require identical(worked.script, read_script(text))

  spec checks = count_checks(text.lines())
  claim (tally_of(worked) is not none) == (worked.outcome is some(:solved(_)) and checks > 0)
  claim if tally_of(worked) is some(tally) { tally.figures == checks }

  // The harm is that a sheet is passed with a figure that nobody has checked.
  claim if tally_of(worked)?.verdict == :agrees {
    every index, words in text.lines() {
      not is_a_check(index + 1, words)
        or any it in worked.comparisons() { it.quote.line == index + 1 and it.verdict is :agrees }
    }
  }
}
