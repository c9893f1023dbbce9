// Turns a lead into a peak that has its lane load on the lengths that are worst for its own
// section.
import ./beam { Mm }
import ./cases { Case, Placement }
import ./frame { Frame }
import ./influence { worst_lengths }
import ./lengths { Lengths, nowhere }
import ./peak { Peak, is_no_worse, replay, reproduces, severity }
import ./response { Query }
import ./study { Audit, Unbalanced }

// A peak has lengths just if its case has a lane load. Then they're on the beam, and the lengths
// that the influence lines give for its section make it no worse.
pub spec fn has_worst_lengths(frame: Frame, case: Case, query: Query, peak: Peak) -> Bool {
  named = peak.lengths else return case.lane is none
  case.lane is not none
    and named.fit(frame.beam.length())
    and (case.lane == 0.0 or bears_each(frame, case, query, peak, peak.reading.x))
}

spec fn bears_each(frame: Frame, case: Case, query: Query, peak: Peak, x: Mm) -> Bool {
  every lengths in worst_lengths(frame, query, x) {
    is_no_worse(frame, case, peak.placement, lengths, query, peak)
  }
}

fn rank(query: Query, peak: Peak) -> Int { severity(query.sense, peak.reading.value) }

// `bare` is the worst peak with no lane load, and the placement and x are the lead.
pub fn follow_lead(
  frame: Frame,
  case: Case,
  query: Query,
  bare: Peak,
  placement: Placement?,
  x: Mm,
  edit audit: Audit,
) -> Peak fails Unbalanced {
  proved require case.lane is not none
    and bare.lengths == nowhere
    and reproduces(frame, case, query, bare)
  proved require (placement is none) == (case.vehicle is none)

  claim if succeeds {
    reproduces(frame, case, query, result)
      and has_worst_lengths(frame, case, query, result)
      and rank(query, result) >= rank(query, bare)
  }

  if case.lane == 0.0 { return bare }
  led = worst_for(frame, case, query, placement, x, edit audit)
  var peak = if rank(query, led) > rank(query, bare) { led } else { bare }

  // New lengths can move the peak, which then has new lengths. Each round finds a worse peak, or
  // one that ties and has lengths that haven't been tried, so this ends.
  var tried: List<Lengths?> = [peak.lengths]
  loop {
    // Each round keeps a peak that can be reproduced, and is at least as bad as with no lane load.
    invariant reproduces(frame, case, query, peak) and rank(query, peak) >= rank(query, bare)
    invariant peak.lengths is some(named) and named.fit(frame.beam.length())

    next = worst_for(frame, case, query, peak.placement, peak.reading.x, edit audit)
    (was, now) = (rank(query, peak), rank(query, next))
    if now < was or (now == was and tried.has(next.lengths)) { return peak }
    tried.push(next.lengths)
    peak = next
  }
}

// Solves the lengths that are worst at x. In a tie the first are kept, which are the shorter, since
// what the others have besides makes no difference.
fn worst_for(
  frame: Frame,
  case: Case,
  query: Query,
  placement: Placement?,
  x: Mm,
  edit audit: Audit,
) -> Peak fails Unbalanced {
  proved require (placement is none) == (case.vehicle is none)

  claim if succeeds {
    result.placement == placement
      and reproduces(frame, case, query, result)
      and result.lengths is some(named)
      and named.fit(frame.beam.length())
      and bears_each(frame, case, query, result, x)
  }

  var worst: Peak? = none
  choices = worst_lengths(frame, query, x)
  for at, lengths in choices {
    invariant match worst {
      none => at == 0
      some(kept) => kept.placement == placement
        and reproduces(frame, case, query, kept)
        and kept.lengths is some(named)
        and named.fit(frame.beam.length())
        and every it in choices[..at] { is_no_worse(frame, case, placement, it, query, kept) }
    }

    response = replay(frame, case, placement, lengths) else fail Unbalanced { case_name: case.name }
    audit.note(response)
    found = Peak { placement, lengths, reading: response.read(query) }
    if worst is some(kept) and rank(query, found) <= rank(query, kept) { continue }
    worst = found
  }

  worst else panic("a section has at least one side")
}
