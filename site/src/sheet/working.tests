// A helper for the tests of what's shown.
import ../engine/report { Report }
import ../language/script { read_script }
import ./worked { Worked }

pub fn report_of(statements: Str) -> Report {
  some(:solved(report)) =
    Worked(read_script(statements)).outcome else panic("no results for {statements}")
  report
}
