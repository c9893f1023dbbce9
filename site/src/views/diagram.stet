// One diagram: the envelope shaded, the loading that's in view as a line, and a button on each
// peak.
import ../engine/report { Extreme, Report, Scope }
import ../engine/response { Response }
import ../sheet/plot { Diagram, Marker, Plot, are_same_peak, line_for, percent }
import ../sheet/wording { describe, distance, figure, with_unit }
import ../viewing

pub view DiagramView(
  diagram: Diagram,
  report: Report,
  scope: Scope,
  response: Response?,
  picked: Extreme?,
) {
  live layout = Plot(diagram, report, scope)

  beam = report.frame.beam

  <figure class="diagram {diagram.name}">
    <figcaption><b>{diagram.title}</b>" "<small>{diagram.hint}</small></figcaption>
    <div class="plot">
      <svg
        viewBox="0 0 100 100"
        preserveAspectRatio="none"
        role="img"
        aria-label="{diagram.title} diagram"
      >
        for joint in beam.joints key joint.x {
          if joint.name is none { continue }
          <path class="grid-line" d="M{percent(beam, joint.x)} -12 V112"/>
        }
        <polygon class="envelope" points={@layout.outline}/>
        if response is some(shown) {
          <polyline class="curve" points={line_for(diagram, shown, beam, @layout.scale)}/>
        }
        <path class="axis" d="M0 {@layout.scale.y(0.0)} H100"/>
      </svg>
      for i, marker in @layout.markers key i {
        <PeakButton
          report={report}
          marker={marker}
          is_picked={picked is some(it) and are_same_peak(it, marker.extreme)}
        />
      }
    </div>
  </figure>
}

view PeakButton(report: Report, marker: Marker, is_picked: Bool) {
  (query, reading) = (marker.extreme.query, marker.extreme.reading)
  cause = describe(report, marker.extreme.scenario)

  <button
    class="plain peak room-{marker.room.name}"
    class.below={marker.is_below}
    style.left="{marker.x}%"
    style.top="{marker.y}%"
    aria-label="{with_unit(query.effect, reading.value)} at {distance(reading.x)}"
    aria-pressed={is_picked}
    data-tip="At {distance(reading.x)}. {cause}"
    on.click={viewing.show_peak(marker.extreme.query)}
  >
    <span>{figure(query.effect, reading.value)}</span>
  </button>
}
