// Takes one load case through all of its vehicle's positions, and keeps the worst of each query.
import ./cases { Case, Placement }
import ./envelope { Envelope, Station }
import ./frame { Frame }
import ./harms { Harms }
import ./lengths { Lengths }
import ./response { Query, Reading, Response, Sense, respond }
import ./scout { Scout }
import ./settle { is_settled, settle }

pub data Peak { placement: Placement?, lengths: Lengths?, reading: Reading }

// How many loadings have been solved, and the most, in kN, that any one's forces were out.
pub data Audit { loadings: Int = 0, imbalance: F64 = 0.0 }

pub fn Audit.note(edit self, response: Response) {
  @loadings += 1
  @imbalance = max(@imbalance, response.balance.forces.residual())
}

// `peaks[i]` answers query i.
pub data Study { peaks: List<Peak>, envelope: Envelope, audit: Audit }

// Rounding spoiled the answer for this case.
pub data Unbalanced { case_name: Text }

pub fn replay(frame: Frame, case: Case, placement: Placement?, lengths: Lengths?) -> Response? {
  respond(frame, case.loads_at(placement, frame.beam, lengths))
}

// Values are ranked in whole millionths. Two positions that differ only by rounding, such as mirror
// images, then tie, and the one that was tried first is named.
pub fn severity(sense: Sense, value: F64) -> Int {
  (sense.score(value) * 1e6).round().to_int_clamped()
}

// Solving the case afresh, with its vehicle and its lane load where the peak says, gives the very
// same reading, which is what the beam's curve or its support has there.
pub spec fn reproduces(frame: Frame, case: Case, query: Query, peak: Peak) -> Bool {
  (peak.placement is none) == (case.vehicle is none)
    and replay(frame, case, peak.placement, peak.lengths) is some(response)
    and identical(response.read(query), peak.reading)
    and response.bears_out(query, peak.reading)
}

pub spec fn is_no_worse(
  frame: Frame,
  case: Case,
  placement: Placement?,
  lengths: Lengths?,
  query: Query,
  peak: Peak,
) -> Bool {
  replay(frame, case, placement, lengths) is some(response)
    and severity(query.sense, response.read(query).value)
      <= severity(query.sense, peak.reading.value)
}

// `harms` are needed only for a case that has a lane load.
pub fn study(
  frame: Frame,
  case: Case,
  placements: [Placement?],
  queries: [Query],
  stations: [Station],
  harms: Harms?,
) -> Study fails Unbalanced {
  proved require placements.size > 0
  proved require every placement in placements { (placement is none) == (case.vehicle is none) }

  claim if any placement in placements {
    replay(frame, case, placement, case.no_lengths()) is none
  } {
    fails
  }

  claim if fails and case.lane is none {
    any placement in placements { replay(frame, case, placement, case.no_lengths()) is none }
  }

  claim if succeeds {
    result.peaks.size == queries.size and every q in 0..queries.size {
      reproduces(frame, case, queries[q], result.peaks[q])
        and is_settled(frame, case, queries[q], result.peaks[q])
        and every placement in placements {
          is_no_worse(frame, case, placement, case.no_lengths(), queries[q], result.peaks[q])
        }
    }
  }

  var scouts = List<Scout>()
  if case.lane is some(intensity) {
    charted = harms else fail Unbalanced { case_name: case.name }
    scouts = queries.map(query => Scout(frame, charted, query, intensity))
  }

  // The vehicle crosses with any lane load left off, and the scouts allow for it.
  lengths = case.no_lengths()
  var peaks = List<Peak>(), envelope = Envelope.empty(stations.size), audit = Audit {}
  for at, placement in placements {
    invariant peaks.size == if at == 0 { 0 } else { queries.size }
    invariant every peak in peaks { peak.lengths == lengths }
    invariant every q in 0..peaks.size { reproduces(frame, case, queries[q], peaks[q]) }
    invariant every q in 0..peaks.size {
      every p in 0..at {
        is_no_worse(frame, case, placements[p], case.no_lengths(), queries[q], peaks[q])
      }
    }

    response = replay(frame, case, placement, lengths) else fail Unbalanced { case_name: case.name }
    found = queries.map(query => Peak { placement, lengths, reading: response.read(query) })
    if harms is some(charted) {
      for q in 0..scouts.size {
        scouts[q].look(charted, at, response, found[q].reading.value)
      }
    }

    peaks = if at == 0 {
      found
    } else {
      List.filled_by(queries.size, q => worse_of(queries[q].sense, peaks[q], found[q]))
    }

    envelope.include(response, stations)
    audit.note(response)
  }

  if case.lane is some(intensity) and harms is some(charted) {
    envelope.add(charted.envelope, intensity)
    var settled = List<Peak>()
    for q, bare in peaks {
      invariant settled.size == q and every done in 0..q {
        reproduces(frame, case, queries[done], settled[done])
          and is_settled(frame, case, queries[done], settled[done])
          and severity(queries[done].sense, settled[done].reading.value)
            >= severity(queries[done].sense, peaks[done].reading.value)
      }

      lead = scouts[q].lead
      settled.push(
        settle(frame, case, queries[q], bare, placements[lead.position], lead.x, edit audit)
      )
    }

    peaks = settled
  }

  Study { peaks, envelope, audit }
}

fn worse_of(sense: Sense, kept: Peak, found: Peak) -> Peak {
  if severity(sense, found.reading.value) > severity(sense, kept.reading.value) {
    found
  } else {
    kept
  }
}

// The claims above rank values by `severity`, as the code does. This says what that rank means, so
// that a slip in it can't make a milder value pass for the worst.
pub proof fn a_lower_rank_is_no_worse(sense: Sense, other: F64, worst: F64) {
  require other.abs() <= 1e9, worst.abs() <= 1e9
  require severity(sense, other) <= severity(sense, worst)
  claim match sense {
    :highest => other - worst <= 0.000_01
    :lowest => worst - other <= 0.000_01
    :largest => other.abs() - worst.abs() <= 0.000_01
  }
}
