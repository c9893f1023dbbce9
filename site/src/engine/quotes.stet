// The designer's figures, and how they compare with this sheet's.
import ./balance { Reaction }
import ./beam { Stretch }
import ./report { Extreme, Report, Scope }
import ./response {
  Effect, Query, Sense, are_just_those_in, counts_each_support_once, is_shown_as_zero, is_uplift,
}

// A measure that has a `verb` goes just one way.
pub table Measure | words: Str             | effect: Effect | sense: Sense | verb: Str? {
  sagging         | "sagging"              | :moment        | :highest     | "sags"
  hogging         | "hogging"              | :moment        | :lowest      | "hogs"
  moment          | "moment"               | :moment        | :largest     | none
  shear           | "shear"                | :shear         | :largest     | none
  sag             | "sag"                  | :deflection    | :highest     | "sags"
  lift            | "lift"                 | :deflection    | :lowest      | "lifts"
  deflection      | "deflection"           | :deflection    | :largest     | none
  reaction        | "reaction"             | :reaction      | :highest     | none
  least_reaction  | "least reaction"       | :reaction      | :lowest      | none
  total           | "total reaction"       | :reaction      | :highest     | none
  least_total     | "least total reaction" | :reaction      | :lowest      | none
}

pub fn Measure.is_total(self) -> Bool { self is :total | :least_total }

// `subject` is how the line names the figure, as in "sagging in span 2 under ULS". A total's `over`
// runs from its first support to its last.
pub data Quote {
  line: Size,
  subject: Text,
  measure: Measure,
  over: Stretch,
  scope: Scope,
  value: F64,
}

// A total of one support asks for that support's own reaction, so the two can't differ.
pub fn Quote.query(self) -> Query {
  adds_up = @measure.is_total() and @over.from < @over.to
  Query { effect: @measure.effect, sense: @measure.sense, over: @over, adds_up }
}

// For a reaction, this finds the most uplift, which its verdict can turn on.
pub fn Quote.least_query(self) -> Query { Query { ..@query(), sense: :lowest } }

pub table Verdict | label: Str {
  agrees          | "Agrees"
  less_onerous    | "Less onerous"
  more_onerous    | "More onerous"
}

// `quoted` is the designer's figure with this sheet's sign. `percent` is how much bigger it is than
// the sheet's, to two places, and is none if the sheet's is zero or goes the other way. `uplift` is
// the least reaction, where the greatest was quoted and a support or a total also lifts. Only a
// total has `shares`.
pub data Comparison {
  quote: Quote,
  extreme: Extreme,
  quoted: F64,
  percent: F64?,
  goes_other_way: Bool,
  verdict: Verdict,
  uplift: Extreme?,
  shares: List<Reaction>,
}

// Whatever its unit, a figure that's smaller than this has no direction and gives no percentage. A
// designer's that's so small is a quoted zero.
const negligible = 0.005

// `least` answers the quote's `least_query`, and `tolerance` is a percentage.
pub fn compare(
  quote: Quote,
  extreme: Extreme,
  least: Extreme,
  shares: [Reaction],
  tolerance: F64,
) -> Comparison {
  spec ours = extreme.reading.value
  claim identical(result.quote, quote) and identical(result.extreme, extreme)
  claim identical(result.shares, shares)

  // Nothing but the sign of the designer's figure is changed.
  claim identical(result.quoted, match quote.measure {
    :sagging | :sag => quote.value.abs()
    :hogging | :lift => -quote.value.abs()
    :moment | :shear | :deflection => if ours < 0.0 {
      -quote.value.abs()
    } else {
      quote.value.abs()
    }
    :reaction | :least_reaction | :total | :least_total => quote.value
  })

  claim result.goes_other_way == match quote.measure {
    :sagging | :sag => ours <= -0.005
    :hogging | :lift => ours >= 0.005
    else => false
  }

  claim if result.goes_other_way
      or (quote.value.abs() < 0.005 and shows_none(quote.measure, ours)) {
    result.percent is none
  } else {
    identical(result.percent, percent_over(result.quoted, ours))
  }

  // Whatever the tolerance, a designer's zero agrees just where the sheet shows none of that thing.
  claim (result.verdict is :agrees)
    == if quote.value.abs() < 0.005 {
      shows_none(quote.measure, ours)
    } else {
      result.percent is some(percent) and percent.abs() <= tolerance
    }

  claim if result.goes_other_way and quote.value.abs() >= 0.005 { result.verdict is :more_onerous }

  claim result.verdict is :agrees
    or (result.verdict is :more_onerous)
      == asks_more(quote.measure, quote.value, ours, least.reading.value)

  // The harm is that a checker passes over a figure that's unsafe. So one that misses some uplift
  // is never called more onerous.
  claim if quote.measure.effect is :reaction and ours <= -0.005 and quote.value >= ours {
    result.verdict is not :more_onerous
  }

  found = extreme.reading.value
  quoted = with_our_sign(quote, found)
  sense = quote.measure.sense
  goes_other_way = quote.measure.verb is not none and sense.score(found) <= -negligible
  is_zero = quoted.abs() < negligible
  has_none = goes_other_way or (is_zero and is_shown_as_zero(quote.measure.effect, found))
  percent = if has_none { none } else { percent_over(quoted, found) }
  is_close = if is_zero { has_none } else { percent is some(gap) and gap.abs() <= tolerance }
  is_greatest_reaction = quote.measure is :reaction | :total
  goes_further = if is_greatest_reaction and found <= -negligible {
    // Even the greatest reaction is uplift, so the support only ever holds the beam down.
    quoted < found and quoted < least.reading.value
  } else {
    sense.score(quoted) > sense.score(found)
  }

  verdict: Verdict = if is_close {
    :agrees
  } else if goes_further {
    :more_onerous
  } else {
    :less_onerous
  }

  uplift: Extreme? = if is_greatest_reaction and is_uplift(least.reading.value) {
    least
  } else {
    none
  }

  Comparison { quote, extreme, quoted, percent, goes_other_way, verdict, uplift, shares }
}

fn percent_over(quoted: F64, found: F64) -> F64? {
  claim (result is none) == (found.abs() < 0.005)
  claim if result is some(percent) {
    exact = (quoted - found) / found * 100.0
    not (exact.abs() <= 1e9) or (percent - exact).abs() <= 0.005_01
  }

  if found.abs() < negligible { return none }
  to_hundredths((quoted - found) / found * 100.0)
}

// This is `round_to(2)`, written out so that the prover can follow it.
fn to_hundredths(value: F64) -> F64 {
  claim if value.abs() <= 1e9 { (result - value).abs() <= 0.005_01 }

  (value * 100.0).round() / 100.0
}

// The sheet's value is rounded to zero, or goes the other way from the word.
spec fn shows_none(measure: Measure, ours: F64) -> Bool {
  match measure {
    :sagging => ours < 0.05
    :hogging => ours > -0.05
    :sag => ours < 0.005
    :lift => ours > -0.005
    :deflection => ours.abs() < 0.005
    :moment | :shear | :reaction | :least_reaction | :total | :least_total => ours.abs() < 0.05
  }
}

// Whether a bridge that's built for the designer's figure would be built for more than this sheet
// finds. It doesn't use the table of measures, so that a slip there can't get into both.
spec fn asks_more(measure: Measure, designers: F64, ours: F64, least: F64) -> Bool {
  match measure {
    :sagging | :sag => designers.abs() > ours
    :hogging | :lift => designers.abs() > -ours
    :moment | :shear | :deflection => designers.abs() > ours.abs()
    :reaction | :total => if ours <= -0.005 {
      designers < ours and designers < least
    } else {
      designers > ours
    }
    :least_reaction | :least_total => designers < ours
  }
}

// Designers' sign conventions differ, so the word says which way a figure goes, and its sign
// doesn't. A reaction keeps its sign, since a negative one means uplift.
fn with_our_sign(quote: Quote, found: F64) -> F64 {
  if quote.measure.effect is :reaction { return quote.value }
  match quote.measure.sense {
    :highest => quote.value.abs()
    :lowest => -quote.value.abs()
    :largest => if found < 0.0 { -quote.value.abs() } else { quote.value.abs() }
  }
}

pub fn compare_all(quotes: [Quote], report: Report, tolerance: F64) -> List<Comparison> {
  proved require can_compare(quotes, report)

  claim are_comparisons_of(result, quotes, report, tolerance)
  claim every comparison in result { misses_no_uplift(comparison, report) }
  claim every comparison in result { gives_its_uplift(comparison, report) }

  quotes.map(quote => comparison_for(quote, report, tolerance))
}

fn comparison_for(quote: Quote, report: Report, tolerance: F64) -> Comparison {
  claim misses_no_uplift(result, report) and gives_its_uplift(result, report)

  extreme = report.extreme(quote.query(), quote.scope) else panic("each quote's query was asked")
  least = report.extreme(quote.least_query(), quote.scope) else panic("and so was its least")
  compare(quote, extreme, least, shares_of(quote, extreme, report), tolerance)
}

// What each of a total's supports carries, in the loading that its extreme names.
fn shares_of(quote: Quote, extreme: Extreme, report: Report) -> List<Reaction> {
  proved require identical(report.extreme(quote.query(), quote.scope), some(extreme))

  claim if quote.measure is :total | :least_total {
    are_shares_of(result, quote.over, extreme, report)
  } else {
    result.is_empty()
  }

  if not quote.measure.is_total() { return [] }
  response = report.replay(extreme.scenario) else panic("an extreme's loading has been solved")
  proof counts_each_support_once(response, report.frame.beam, quote.over)
  response.reactions_in(quote.over)
}

spec fn can_compare(quotes: [Quote], report: Report) -> Bool {
  report.cases.size > 0 and every quote in quotes {
    report.queries.has(quote.query())
      and report.queries.has(quote.least_query())
      and quote.scope.is_among(report.cases)
  }
}

spec fn adds_up_several(quote: Quote) -> Bool {
  (quote.measure is :total | :least_total) and quote.over.from != quote.over.to
}

spec fn least_reaction_for(quote: Quote, report: Report) -> Extreme? {
  query = Query {
    effect: :reaction,
    sense: :lowest,
    over: quote.over,
    adds_up: adds_up_several(quote),
  }

  report.extreme(query, quote.scope)
}

// A hold-down has to take the most uplift that any position gives. So where a figure is judged by
// uplift, it's called more onerous only if it's beyond the least reaction.
spec fn misses_no_uplift(comparison: Comparison, report: Report) -> Bool {
  quote = comparison.quote
  is_about_uplift = (quote.measure is :least_reaction | :least_total)
    or ((quote.measure is :reaction | :total) and comparison.extreme.reading.value <= -0.005)
  if not is_about_uplift or comparison.verdict is not :more_onerous { return true }
  least_reaction_for(quote, report) is some(least) and quote.value < least.reading.value
}

// A reaction's check gives the least reaction of the same supports and cases, just when that would
// be shown as −0.1 kN or less, and a total's gives their least total. It's the report's own
// extreme, so its case and position reproduce it.
spec fn gives_its_uplift(comparison: Comparison, report: Report) -> Bool {
  quote = comparison.quote
  if quote.measure is not :reaction | :total { return comparison.uplift is none }
  least_reaction_for(quote, report) is some(least)
    and if least.reading.value <= -0.05 {
      identical(comparison.uplift, some(least))
    } else {
      comparison.uplift is none
    }
}

// They're reactions of the loading that's named, and the value is their sum, or the only one.
spec fn are_shares_of(shares: [Reaction], over: Stretch, total: Extreme, report: Report) -> Bool {
  opaque

  value = total.reading.value
  report.replay(total.scenario) is some(response)
    and identical(shares, response.reactions_in(over))
    and are_just_those_in(shares, report.frame.beam, over)
    and if over.from == over.to {
      every share in shares { identical(share.force, value) }
    } else {
      identical(shares.sum(share => share.force), value)
    }
}

// Each quote has one comparison, which is with the extreme of its own query, in its own cases.
pub spec fn are_comparisons_of(
  comparisons: [Comparison],
  quotes: [Quote],
  report: Report,
  tolerance: F64,
) -> Bool {
  comparisons.size == quotes.size and every i, quote in quotes {
    query = Query {
      effect: quote.measure.effect,
      sense: quote.measure.sense,
      over: quote.over,
      adds_up: adds_up_several(quote),
    }

    report.extreme(query, quote.scope) is some(extreme)
      and report.extreme(Query { ..query, sense: :lowest }, quote.scope) is some(least)
      and identical(
        comparisons[i],
        compare(quote, extreme, least, shares_of(quote, extreme, report), tolerance),
      )
  }
}

// So the panics in `comparison_for` are never reached.
pub proof fn each_quote_has_an_extreme(quotes: [Quote], report: Report, i: Size) {
  require can_compare(quotes, report), i < quotes.size
  claim report.extreme(quotes[i].query(), quotes[i].scope) is not none
  claim report.extreme(quotes[i].least_query(), quotes[i].scope) is not none

  // Nothing adds in the last case.
  spec case = if quotes[i].scope is :only(index) { index } else { report.cases.size - 1 }
  prove report.covers(quotes[i].scope, case)
}

// Whatever the sheet, a total of one support is given the very extreme that a check of that
// support's reaction is, and the same difference, verdict and uplift.
pub proof fn a_total_of_one_is_its_reaction(
  own: Quote,
  total: Quote,
  extreme: Extreme,
  least: Extreme,
  shares: List<Reaction>,
  tolerance: F64,
) {
  require own.over.from == own.over.to, total.over == own.over, identical(total.value, own.value)
  require (own.measure, total.measure) is (:reaction, :total) | (:least_reaction, :least_total)

  claim total.query() == own.query() and total.least_query() == own.least_query()
  claim identical(compare(total, extreme, least, shares, tolerance), Comparison {
    ..compare(own, extreme, least, [], tolerance),
    quote: total,
    shares,
  })
}
