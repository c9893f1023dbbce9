// One diagram: the envelope shaded, the loading that's in view as a line, and a button on each
// peak.
import ../engine/beam { Mm }
import ../engine/report { Extreme, Report, Scope }
import ../engine/response { Response }
import ../language/distances { distance }
import ../sheet/plot { Diagram, Marker, Plot, are_same_peak, line_for, percent }
import ../sheet/section { section_near, value_at }
import ../sheet/wording { describe, figure, with_unit }
import ../viewing

// All the diagrams are read at the same section: the one under the pointer, or else the one that
// was typed, or else the peak's.
pub view DiagramView(
  diagram: Diagram,
  report: Report,
  scope: Scope,
  response: Response?,
  picked: Extreme?,
  typed: Mm?,
  edit pointed: Mm?,
) {
  live layout = Plot(diagram, report, scope)

  beam = report.frame.beam
  section = if @pointed is some(x) and x <= beam.length() {
    some(x)
  } else {
    typed else picked?.reading.x
  }

  <figure class="diagram {diagram.name}">
    <figcaption>
      <b>{diagram.title}</b>" "<small>{diagram.hint}</small>
      if section is some(x) and response is some(shown) {
        <span class="readout">
          "at {distance(x)}: "<b>{value_at(diagram, shown, beam, x)}</b>
        </span>
      }
    </figcaption>
    <div class="plot">
      <svg
        viewBox="0 0 100 100"
        preserveAspectRatio="none"
        role="img"
        aria-label="{diagram.title} diagram"
        on.pointermove={@pointed = section_near(beam, event.x / event.width)}
        on.pointerleave={@pointed = none}
      >
        for joint in beam.joints key joint.x {
          if joint.name is none { continue }
          <path class="grid-line" d="M{percent(beam, joint.x)} -12 V112"/>
        }
        <polygon class="envelope" points={@layout.outline}/>
        if response is some(shown) {
          <polyline class="curve" points={line_for(diagram, shown, beam, @layout.scale)}/>
        }
        if section is some(x) { <path class="cursor" d="M{percent(beam, x)} -12 V112"/> }
        <path class="axis" d="M0 {@layout.scale.y(0.0)} H100"/>
      </svg>
      for i, marker in @layout.markers key i {
        <PeakButton
          report={report}
          marker={marker}
          is_picked={picked is some(it) and are_same_peak(it, marker.extreme)}
        />
      }
    </div>
  </figure>
}

view PeakButton(report: Report, marker: Marker, is_picked: Bool) {
  (query, reading) = (marker.extreme.query, marker.extreme.reading)
  cause = describe(report, marker.extreme.scenario)

  <button
    class="plain peak room-{marker.room.name}"
    class.below={marker.is_below}
    style.left="{marker.x}%"
    style.top="{marker.y}%"
    aria-label="{with_unit(query.effect, reading.value)} at {distance(reading.x)}"
    aria-pressed={is_picked}
    data-tip="At {distance(reading.x)}. {cause}"
    on.click={viewing.show_peak(marker.extreme.query)}
  >
    <span>{figure(query.effect, reading.value)}</span>
  </button>
}
