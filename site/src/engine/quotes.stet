// The designer's figures, and how they compare with this sheet's.
import ./beam { Stretch }
import ./report { Extreme, Report, Scope }
import ./response { Effect, Query, Sense }

pub table Measure | words: Str       | effect: Effect | sense: Sense {
  sagging         | "sagging"        | :moment        | :highest
  hogging         | "hogging"        | :moment        | :lowest
  moment          | "moment"         | :moment        | :largest
  shear           | "shear"          | :shear         | :largest
  sag             | "sag"            | :deflection    | :highest
  lift            | "lift"           | :deflection    | :lowest
  deflection      | "deflection"     | :deflection    | :largest
  reaction        | "reaction"       | :reaction      | :highest
  least_reaction  | "least reaction" | :reaction      | :lowest
}

// `subject` is how the line names the figure, as in "sagging in span 2 under ULS".
pub data Quote {
  line: Size,
  subject: Text,
  measure: Measure,
  over: Stretch,
  scope: Scope,
  value: F64,
}

pub fn Quote.query(self) -> Query {
  Query { effect: @measure.effect, sense: @measure.sense, over: @over }
}

pub table Verdict | label: Str {
  agrees          | "Agrees"
  less_onerous    | "Less onerous"
  more_onerous    | "More onerous"
}

// `quoted` is the designer's figure with this sheet's sign. `percent` is how much bigger it is than
// the sheet's, to two places, and is none if the sheet's is zero.
pub data Comparison { quote: Quote, extreme: Extreme, quoted: F64, percent: F64?, verdict: Verdict }

// A figure that's smaller than this is zero, as far as the sheet can show.
const negligible = 0.005

// `tolerance` is a percentage.
pub fn compare(quote: Quote, extreme: Extreme, tolerance: F64) -> Comparison {
  found = extreme.reading.value
  quoted = with_our_sign(quote, found)
  percent: F64? = if found.abs() < negligible {
    none
  } else {
    ((quoted - found) / found * 100.0).round_to(2)
  }

  is_close = if percent is some(gap) { gap.abs() <= tolerance } else { quoted.abs() < negligible }
  sense = quote.measure.sense
  verdict: Verdict = if is_close {
    :agrees
  } else if sense.score(quoted) < sense.score(found) {
    :less_onerous
  } else {
    :more_onerous
  }

  Comparison { quote, extreme, quoted, percent, verdict }
}

// Designers' sign conventions differ, so the word says which way a figure goes, and its sign
// doesn't. A reaction keeps its sign, since a negative one means uplift.
fn with_our_sign(quote: Quote, found: F64) -> F64 {
  if quote.measure.effect is :reaction { return quote.value }
  match quote.measure.sense {
    :highest => quote.value.abs()
    :lowest => -quote.value.abs()
    :largest => quote.value.copysign(found)
  }
}

pub fn compare_all(quotes: [Quote], report: Report, tolerance: F64) -> List<Comparison> {
  proved require can_compare(quotes, report)

  claim are_comparisons_of(result, quotes, report, tolerance)

  quotes.map(quote => {
    extreme = report.extreme(quote.query(), quote.scope) else panic("each quote's query was asked")
    compare(quote, extreme, tolerance)
  })
}

spec fn can_compare(quotes: [Quote], report: Report) -> Bool {
  report.cases.size > 0 and every quote in quotes {
    report.queries.has(quote.query()) and quote.scope.is_among(report.cases)
  }
}

// Each quote has one comparison, which is with the extreme of its own query, in its own cases.
pub spec fn are_comparisons_of(
  comparisons: [Comparison],
  quotes: [Quote],
  report: Report,
  tolerance: F64,
) -> Bool {
  comparisons.size == quotes.size and every i, quote in quotes {
    query = Query { effect: quote.measure.effect, sense: quote.measure.sense, over: quote.over }
    report.extreme(query, quote.scope) is some(extreme)
      and identical(comparisons[i], compare(quote, extreme, tolerance))
  }
}

// So the panic in `compare_all` is never reached.
pub proof fn each_quote_has_an_extreme(quotes: [Quote], report: Report, i: Size) {
  require can_compare(quotes, report), i < quotes.size
  claim report.extreme(quotes[i].query(), quotes[i].scope) is not none
}
