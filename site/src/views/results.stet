// The part of the sheet that a solved beam gets.
import widgets/tabs
import ../engine/beam { Mm, metres }
import ../engine/names { all_cases }
import ../engine/report { Report }
import ../language/line { millimetres }
import ../sheet/plot { Diagram }
import ../sheet/wording { left_out_note, scope_name }
import ../viewing
import ./basis { Basis, Equilibrium }
import ./checks { Checks }
import ./diagram { DiagramView }
import ./elevation { Elevation }
import ./extremes { Extremes }

pub view Results(report: Report, tolerance: F64) {
  var pointed: Mm? = none
  live scope = viewing.choice.scope(report)
  live picked = viewing.choice.extreme(report)
  live typed = viewing.section.map(x => x.clamp(0, report.frame.beam.length()))
  live scenario = viewing.choice.scenario(report) else panic("a report has a case to show")

  // This is solved afresh, so what's drawn at a peak is a real check of the search that found it.
  live response = report.replay(@scenario)

  <CaseTabs report={report}/>
  <tabs.Panel id="cases">
    <Elevation report={report} scenario={@scenario} response={@response}/>
    <div class="key controls">
      <p>
        "The line is this loading, and the pale shape is the envelope of {scope_name(report, @scope)}. Click a peak to see what caused it."
      </p>
      <label>
        "Read at, m"
        <input
          type="number"
          step="any"
          value={@typed.map(x => metres(x))}
          on.change={viewing.read_at(value.map(it => millimetres(it)))}
        />
      </label>
    </div>
    for diagram in Diagram.all {
      <DiagramView
        diagram={diagram}
        report={report}
        scope={@scope}
        response={@response}
        picked={@picked}
        typed={@typed}
        pointed={edit @pointed}
      />
    }
    // Every tab has this, since every tab lists all of the checks.
    if left_out_note(report) is some(note) { <p class="key left-out">{note}</p> }
    <Checks report={report} tolerance={tolerance}/>
    <Extremes report={report} scope={@scope}/>
    <Equilibrium report={report} scenario={@scenario} response={@response}/>
    <Basis report={report}/>
  </tabs.Panel>
}

view CaseTabs(report: Report) {
  live names: List<Text?> = [none] + report.cases.map(case => some(case.name))
  live open: Text? = if @names.has(viewing.choice.case) { viewing.choice.case } else { none }

  <tabs.Tabs
    id="cases"
    aria-label="Load cases"
    items={@names}
    selected={@open}
    on.select={viewing.open_case(value)}
  >
    view label(name) { {name else all_cases} }
  </tabs.Tabs>
}
