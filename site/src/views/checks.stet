// The designer's figures beside this sheet's.
import fields
import icons { Icon }
import extra/data_table
import ../engine/quotes { Comparison, Verdict }
import ../engine/report { Report }
import ../sheet/tally { Tally }
import ../sheet/wording {
  describe, difference_in, list_shares, plain, tally_in_words, uplift_at, within,
}
import ../viewing
import ../work
import ./tables { ExtremeButton, Phrases, numbers, one_page, words }

data CheckRow {
  line: Int,
  subject: Text,
  quoted: Text,
  found: F64,
  difference: Text,
  verdict: Text,
  cause: Text,
}

CheckRow is fields.Fields

fn row_for(comparison: Comparison, report: Report) -> CheckRow {
  quote = comparison.quote
  CheckRow {
    line: quote.line,
    subject: quote.subject,
    quoted: "{plain(comparison.quoted)} {quote.measure.effect.unit}",
    found: comparison.extreme.reading.value,
    difference: difference_in(comparison),
    verdict: comparison.verdict.label,
    cause: describe(report, comparison.extreme.scenario),
  }
}

pub view Checks(report: Report, tolerance: F64) {
  live columns = [
    words("subject", "Figure"),
    numbers("quoted", "Designer"),
    numbers("found", "This sheet"),
    numbers("difference", "Difference"),
    words("verdict", "Verdict"),
    words(
      "cause",
      if report.has_lane() { "Case, vehicle and lane load" } else { "Case and vehicle" },
    ),
  ]
  live rows = work.comparisons.map(comparison => row_for(comparison, report))
  live table = data_table.table(@rows, row => "{row.line}", @columns, one_page)

  <section id="checks" class.has-lane={report.has_lane()}>
    <h3>"The designer’s figures"</h3>
    if @rows.is_empty() {
      <p>"Quote one to compare it, as in “check sagging in span 1 = 1200”."</p>
    } else {
      <p>
        "The difference is the designer’s figure less this sheet’s, as a percentage of this sheet’s. They agree if it’s {within(tolerance)}. A quoted zero agrees only where this sheet shows none."
      </p>
      <data_table.Table table={@table} label="The designer’s figures" class="in-pane">
        view cell(row, field) {
          comparison = work.comparisons.first_where(it => it.quote.line == row.line) else return
          match field {
            "found" => <div>
              <ExtremeButton
                extreme={comparison.extreme}
                on.click={viewing.show_quote(comparison.quote, comparison.extreme.query)}
              />
              if not comparison.shares.is_empty() {
                <div class="shares">
                  <Phrases text={list_shares(report.frame.beam, comparison.shares)}/>
                </div>
              }
            </div>
            "verdict" => <span class="verdict {comparison.verdict.name}">
              <VerdictIcon verdict={comparison.verdict}/>{row.verdict}
            </span>
            "cause" => <div>
              <Phrases text={row.cause}/>
              if comparison.uplift is some(uplift) {
                <div class="uplift">
                  <button
                    class="link"
                    on.click={viewing.show_quote(comparison.quote, uplift.query)}
                  >
                    {uplift_at(report.frame.beam, uplift)}
                  </button>
                  ": "<Phrases text={describe(report, uplift.scenario)}/>
                </div>
              }
            </div>
            else => "{@table.cell_text(row, field)}"
          }
        }
      </data_table.Table>
    }
  </section>
}

pub view VerdictIcon(verdict: Verdict) {
  <Icon
    name={match verdict {
      :agrees => icons.check
      :less_onerous => icons.triangle_alert
      :more_onerous => icons.circle_alert
    }}
  />
}

// The tally in the title block, which takes the color of the worst verdict.
pub view Summary(tally: Tally, tolerance: F64) {
  <button
    class="plain summary verdict {if tally.standing is :judged(worst) { worst.name } else { "unchecked" }}"
    on.click={Window.scroll_into_view("checks")}
  >
    match tally.standing {
      :judged(worst) => <VerdictIcon verdict={worst}/>
      :unchecked => <Icon name={icons.circle_x}/>
    }
    {tally_in_words(tally, tolerance)}
  </button>
}
