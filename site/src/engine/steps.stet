// Chooses how far a vehicle moves at a time.
import ./beam { Beam, Mm }
import ./cases { Case }

const most_steps = 20_000
const round_steps: List<Mm> = [1, 2, 5, 10, 20, 50, 100, 200, 500, 1000, 2000, 5000]

// Any smaller step would take too long.
pub fn least_step(beam: Beam, cases: [Case]) -> Mm { travel(beam, cases).ceil_div(most_steps) }

// A round length that takes at least 100 steps over each span, and 400 over the whole crossing.
// Where a long beam has a very short span, that would be slow, so a crossing gets a few thousand.
pub fn usual_step(beam: Beam, cases: [Case]) -> Mm {
  shortest = beam.spans().map(span => span.length()).min() else beam.length()
  distance = travel(beam, cases)
  wanted = (shortest / 100).clamp(distance / 2000, distance / 400)
  round_steps.last_where(step => step <= wanted) else 1
}

fn travel(beam: Beam, cases: [Case]) -> Mm {
  beam.length() + (cases.filter_map(case => case.vehicle?.length()).max() else 0)
}
