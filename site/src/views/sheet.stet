// The calculation sheet: its title, and then the results or the reason that there are none.
import icons { Icon }
import ../engine/beam { Beam }
import ../engine/stability { Weakness }
import ../language/line { Mistake }
import ../sheet/tally { tally_of }
import ../sheet/wording { explain, title_of }
import ../sheet/worked { Worked }
import ../source
import ../work
import ./checks { Summary }
import ./results { Results }
import ./sketch { Movement, Sketch }

pub view Sheet() {
  <article class="sheet" aria-label="Calculation sheet" aria-busy={work.is_behind}>
    if work.worked is some(worked) {
      <Contents worked={worked}/>
    } else {
      <p class="empty">"Working it out…"</p>
    }
    <AsTyped/>
  </article>
}

// This shows only in print, and a printout gets just what's in the page already. So every line is
// always drawn, which code_view doesn't do for a long text.
view AsTyped() {
  <section class="as-typed">
    <h3>"Statements"</h3>
    <ol translate="no">
      for i, line in source.text.lines() key i { <li data-line={i + 1}>{line}</li> }
    </ol>
  </section>
}

view Contents(worked: Worked) {
  script = worked.script

  <header class="title-block">
    <hgroup>
      <p>"Independent check"</p>
      <h2>{title_of(script)}</h2>
    </hgroup>
    if tally_of(worked) is some(tally) { <Summary tally={tally} tolerance={script.tolerance}/> }
  </header>
  if not script.mistakes.is_empty() {
    <Mistakes mistakes={script.mistakes} are_blocking={script.bridge is none}/>
  }
  match worked.outcome {
    none => if script.mistakes.is_empty() {
      <p class="empty">"Start with the spans, as in “spans 18 24 18”."</p>
    }
    some(:unsupported(beam, weakness)) => <Unsupported beam={beam} weakness={weakness}/>
    some(:unloaded(beam)) => {
      <div class="drawing"><Sketch beam={beam}/></div>
      <p class="empty">"The beam is supported. Now load it, as in “udl 30”, or add a vehicle."</p>
    }
    some(:unbalanced(beam, unbalanced)) => {
      <div class="drawing"><Sketch beam={beam}/></div>
      <Notice heading="No results: the answer isn’t accurate enough">
        <p>
          "Rounding spoiled the answer for {unbalanced.case_name}. That happens when one part of a beam, or a spring, is vastly stiffer than another."
        </p>
        <p>"Check the stiffnesses and their units."</p>
      </Notice>
    }
    some(:solved(report)) => <Results report={report} tolerance={script.tolerance}/>
  }
}

view Notice(heading: Str, children: view()) {
  <div class="notice" role="alert">
    <Icon name={icons.triangle_alert}/>
    <div><h3>{heading}</h3>children()</div>
  </div>
}

view Mistakes(mistakes: [Mistake], are_blocking: Bool) {
  <Notice
    heading={
      if are_blocking {
        "No results until these lines are put right"
      } else {
        "These checks are left out"
      }
    }
  >
    <ul class="mistakes">
      for i, mistake in mistakes key i {
        <li>
          <button class="link" on.click={source.go_to_line(mistake.line)}>
            "Line {mistake.line}"
          </button>
          " {mistake.message}"
        </li>
      }
    </ul>
  </Notice>
}

view Unsupported(beam: Beam, weakness: Weakness) {
  explanation = explain(beam, weakness)

  <div class="drawing">
    <Sketch beam={beam}>
      if weakness is :moves(mechanism) { <Movement beam={beam} mechanism={mechanism}/> }
    </Sketch>
  </div>
  <Notice heading="No results: the beam isn’t adequately supported">
    <p>{explanation.cause}</p>
    <p>{explanation.remedy}</p>
  </Notice>
}
