// The pane where statements are typed, with a margin that answers them line by line.
import icons { Icon }
import ../engine/quotes { Comparison }
import ../sheet/wording { difference_in, with_unit }
import ../source
import ../viewing
import ../work
import ./checks { VerdictIcon }

pub view Editor() {
  <section class="editor" aria-label="Input">
    <div class="ruled">
      <source.Field/>
      <div class="margin" class.behind={work.is_behind}>
        for comparison in work.comparisons key comparison.quote.line {
          // An answer is never left beside a line that has since changed or moved.
          if source.script.quotes.has(comparison.quote) { <Difference comparison={comparison}/> }
        }
        for i, mistake in source.script.mistakes key i {
          <span class="note mistake" style.--line={mistake.line} data-tip={mistake.message}>
            <Icon name={icons.circle_x}/>
          </span>
        }
      </div>
    </div>
    if source.script.mistakes.first() is some(mistake) {
      <p class="first-mistake"><b>"Line {mistake.line}"</b>" {mistake.message}"</p>
    }
  </section>
}

view Difference(comparison: Comparison) {
  (quote, verdict) = (comparison.quote, comparison.verdict)

  <button
    class="plain note verdict {verdict.name}"
    class.in-words={comparison.goes_other_way}
    style.--line={quote.line}
    aria-label="Line {quote.line}: {difference_in(comparison)}, {verdict.label}"
    data-tip="{verdict.label}. This sheet finds {with_unit(quote.measure.effect, comparison.extreme.reading.value)}."
    on.click={viewing.show_quote(quote, quote.query())}
  >
    <VerdictIcon verdict={verdict}/>{difference_in(comparison)}
  </button>
}
