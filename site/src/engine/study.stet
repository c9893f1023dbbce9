// Takes one load case through all of its vehicle's positions, and keeps the worst of each query.
import ./cases { Case, Placement }
import ./envelope { Envelope, Station }
import ./frame { Frame }
import ./peak { Peak, is_no_worse, replay, reproduces, severity }
import ./response { Query, Response, Sense }

// How many loadings have been solved, and the most, in kN, that any one's forces were out.
pub data Audit { loadings: Int = 0, imbalance: F64 = 0.0 }

pub fn Audit.note(edit self, response: Response) {
  @loadings += 1
  @imbalance = max(@imbalance, response.balance.forces.residual())
}

// `peaks[i]` answers query i.
pub data Study { peaks: List<Peak>, envelope: Envelope, audit: Audit }

// Rounding spoiled the answer for this case.
pub data Unbalanced { case_name: Text }

// Any lane load is left off. `look` is shown each position in turn, with what it does to the beam
// and its answer to each query.
pub fn study(
  frame: Frame,
  case: Case,
  placements: [Placement?],
  queries: [Query],
  stations: [Station],
  look: fn(Size, Response, [Peak]),
) -> Study fails Unbalanced {
  proved require placements.size > 0
  proved require every placement in placements { (placement is none) == (case.vehicle is none) }

  claim if any placement in placements {
    replay(frame, case, placement, case.no_lengths()) is none
  } {
    fails
  }

  claim if fails {
    any placement in placements { replay(frame, case, placement, case.no_lengths()) is none }
  }

  claim if succeeds {
    result.peaks.size == queries.size and every q in 0..queries.size {
      reproduces(frame, case, queries[q], result.peaks[q])
        and result.peaks[q].lengths == case.no_lengths()
        and every placement in placements {
          is_no_worse(frame, case, placement, case.no_lengths(), queries[q], result.peaks[q])
        }
    }
  }

  lengths = case.no_lengths()
  var peaks = List<Peak>(), envelope = Envelope.empty(stations.size), audit = Audit {}
  for at, placement in placements {
    invariant peaks.size == if at == 0 { 0 } else { queries.size }
    invariant every peak in peaks { peak.lengths == lengths }
    invariant every q in 0..peaks.size { reproduces(frame, case, queries[q], peaks[q]) }
    invariant every q in 0..peaks.size {
      every p in 0..at {
        is_no_worse(frame, case, placements[p], case.no_lengths(), queries[q], peaks[q])
      }
    }

    response = replay(frame, case, placement, lengths) else fail Unbalanced { case_name: case.name }
    found = queries.map(query => Peak { placement, lengths, reading: response.read(query) })
    look(at, response, found)
    peaks = if at == 0 {
      found
    } else {
      List.filled_by(queries.size, q => worse_of(queries[q].sense, peaks[q], found[q]))
    }

    envelope.include(response, stations)
    audit.note(response)
  }

  Study { peaks, envelope, audit }
}

fn worse_of(sense: Sense, kept: Peak, found: Peak) -> Peak {
  if severity(sense, found.reading.value) > severity(sense, kept.reading.value) {
    found
  } else {
    kept
  }
}
