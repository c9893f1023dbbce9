// Studies a case that has a lane load. The vehicle crosses with that load left off, while a scout
// for each query allows for it. Then each scout's lead is solved in full.
import ./cases { Case, Placement }
import ./envelope { Station }
import ./frame { Frame }
import ./harms { Harms }
import ./lane_peak { follow_lead, has_worst_lengths }
import ./peak { Peak, is_no_worse, replay, reproduces, severity }
import ./response { Query }
import ./scout { Scout }
import ./study { Study, Unbalanced }

pub fn study_with_lane(
  frame: Frame,
  case: Case,
  placements: [Placement?],
  queries: [Query],
  stations: [Station],
  harms: Harms,
) -> Study fails Unbalanced {
  proved require case.lane is not none and placements.size > 0
  proved require every placement in placements { (placement is none) == (case.vehicle is none) }

  claim if any placement in placements {
    replay(frame, case, placement, case.no_lengths()) is none
  } {
    fails
  }

  claim if succeeds {
    result.peaks.size == queries.size and every q in 0..queries.size {
      reproduces(frame, case, queries[q], result.peaks[q])
        and has_worst_lengths(frame, case, queries[q], result.peaks[q])
        and every placement in placements {
          is_no_worse(frame, case, placement, case.no_lengths(), queries[q], result.peaks[q])
        }
    }
  }

  intensity = case.lane else panic("the case has a lane load")
  var scouts = queries.map(query => Scout(frame, harms, query, intensity))
  var studied = study.study(
    frame,
    case,
    placements,
    queries,
    stations,
    (position, response, found) => {
      for q in 0..scouts.size {
        scouts[q].look(harms, position, response, found[q].reading.value)
      }
    },
  )

  studied.envelope.add(harms.envelope, intensity)
  var peaks = List<Peak>(), audit = studied.audit
  for q, bare in studied.peaks {
    invariant peaks.size == q and every done in 0..q {
      reproduces(frame, case, queries[done], peaks[done])
        and has_worst_lengths(frame, case, queries[done], peaks[done])
        and severity(queries[done].sense, peaks[done].reading.value)
          >= severity(queries[done].sense, studied.peaks[done].reading.value)
    }

    lead = scouts[q].lead
    peaks.push(
      follow_lead(frame, case, queries[q], bare, placements[lead.position], lead.x, edit audit)
    )
  }

  Study { ..studied, peaks, audit }
}
