// The worst reading that a case gives for one query, and how readings are ranked and reproduced.
import ./cases { Case, Placement }
import ./frame { Frame }
import ./lengths { Lengths }
import ./response { Query, Reading, Response, Sense, respond }

pub data Peak { placement: Placement?, lengths: Lengths?, reading: Reading }

pub fn replay(frame: Frame, case: Case, placement: Placement?, lengths: Lengths?) -> Response? {
  respond(frame, case.loads_at(placement, frame.beam, lengths))
}

// Values are ranked in whole millionths. Two positions that differ only by rounding, such as mirror
// images, then tie, and the one that was tried first is named.
pub fn severity(sense: Sense, value: F64) -> Int {
  (sense.score(value) * 1e6).round().to_int_clamped()
}

// Solving the case afresh, with its vehicle and its lane load where the peak says, gives the very
// same reading, which is what the beam's curve or its support has there.
pub spec fn reproduces(frame: Frame, case: Case, query: Query, peak: Peak) -> Bool {
  (peak.placement is none) == (case.vehicle is none)
    and replay(frame, case, peak.placement, peak.lengths) is some(response)
    and identical(response.read(query), peak.reading)
    and response.bears_out(query, peak.reading)
}

pub spec fn is_no_worse(
  frame: Frame,
  case: Case,
  placement: Placement?,
  lengths: Lengths?,
  query: Query,
  peak: Peak,
) -> Bool {
  replay(frame, case, placement, lengths) is some(response)
    and severity(query.sense, response.read(query).value)
      <= severity(query.sense, peak.reading.value)
}

// The engine's claims rank values by `severity`, as the code does. This says what that rank means,
// so that a slip in it can't make a milder value pass for the worst.
pub proof fn a_lower_rank_is_no_worse(sense: Sense, other: F64, worst: F64) {
  require other.abs() <= 1e9, worst.abs() <= 1e9
  require severity(sense, other) <= severity(sense, worst)
  claim match sense {
    :highest => other - worst <= 0.000_01
    :lowest => worst - other <= 0.000_01
    :largest => other.abs() - worst.abs() <= 0.000_01
  }
}
