// The list of extremes: each span's peaks, and then each support's greatest and least reaction.
import ../engine/beam { Stretch }
import ../engine/outcome { both_senses }
import ../engine/report { Extreme, Report, Scope }
import ../engine/response { Effect, Sense }
import ./plot { is_a_peak }

pub data Entry { place: Text, name: Text, extreme: Extreme }

table name_of(effect: Effect, sense: Sense) -> Str {
  :moment     | :lowest => "Hogging"
  :moment     | _       => "Sagging"
  :shear      | :lowest => "Negative shear"
  :shear      | _       => "Positive shear"
  :deflection | :lowest => "Lift"
  :deflection | _       => "Sag"
  :reaction   | :lowest => "Least reaction"
  :reaction   | _       => "Greatest reaction"
}

pub fn schedule(report: Report, scope: Scope) -> List<Entry> {
  beam = report.frame.beam
  var entries = List<Entry>()
  for i, span in beam.spans() {
    for effect in [Effect.moment, :shear, :deflection] {
      found = entries_for(report, scope, "Span {i + 1}", effect, span)
      entries.append(found.filter(entry => is_a_peak(entry.extreme)))
    }
  }

  for joint in beam.joints {
    if joint.name is some(name) and joint.is_supported() {
      entries.append(entries_for(report, scope, "Support {name}", :reaction, Stretch {
        from: joint.x,
        to: joint.x,
      }))
    }
  }

  entries
}

fn entries_for(
  report: Report,
  scope: Scope,
  place: Str,
  effect: Effect,
  over: Stretch,
) -> List<Entry> {
  both_senses(effect, over).filter_map(query => Entry {
    place,
    name: name_of(effect, query.sense),
    extreme: try report.extreme(query, scope),
  })
}
