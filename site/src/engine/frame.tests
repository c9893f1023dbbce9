// The expected values are from the textbook formulas.
import ./samples { are_near, beam_of, spread }

fn reactions_of(beam: Beam, loads: [Load]) -> List<Reaction> {
  solution = Frame(beam).solve(loads) else panic("the reactions don't balance")
  solution.balance.reactions
}

fn forces_of(beam: Beam, loads: [Load]) -> List<F64> {
  reactions_of(beam, loads).map(reaction => reaction.force)
}

test "a simple span shares its loads by the lever rule" {
  beam = beam_of([10], [:pin, :roller])
  expect are_near(forces_of(beam, [:point(4000, 100.0)]), [60.0, 40.0])
  expect are_near(forces_of(beam, [spread(0, 4000, 10.0)]), [32.0, 8.0])
}

test "a load on a support goes straight into it" {
  beam = beam_of([10, 10], [:pin, :roller, :roller])
  expect are_near(forces_of(beam, [:point(10_000, 70.0), :point(0, 5.0)]), [5.0, 70.0, 0.0])
}

test "two equal spans take 3/8, 10/8 and 3/8 of a span's load" {
  beam = beam_of([8, 8], [:pin, :roller, :roller])
  expect are_near(forces_of(beam, [spread(0, 16_000, 10.0)]), [30.0, 100.0, 30.0])
}

test "a propped cantilever's fixed end takes wL²/8" {
  reactions = reactions_of(beam_of([8], [:fixed, :roller]), [spread(0, 8000, 10.0)])
  expect are_near(reactions.flat_map(it => [it.force, it.moment]), [50.0, -80.0, 30.0, 0.0])
}

test "a hinge over a support makes two simple spans" {
  beam = beam_of([8, 8], [:pin, :roller, :roller], [8000])
  expect are_near(forces_of(beam, [spread(0, 16_000, 10.0)]), [40.0, 80.0, 40.0])
}

test "a middle support that settles sheds 6EIΔ/L³" {
  beam = beam_of([10, 10], [:pin, :roller, :roller])
  expect are_near(forces_of(beam, [:settlement(10_000, 10.0)]), [3.0, -6.0, 3.0])
}

test "a spring that's as stiff as the beam takes half of a load on it" {
  beam = beam_of([10, 10], [:pin, :spring(600.0), :roller])
  expect are_near(forces_of(beam, [:point(10_000, 100.0)]), [25.0, 50.0, 25.0])
}

test "a mechanism can't be solved" {
  expect Frame(beam_of([10], [:pin, :roller], [5000])) fails Weakness.moves(_)
}

test "an answer that rounding has spoiled is withheld" {
  var beam = beam_of([500, 1], [:fixed, :free, :free])
  beam.stiffness = [1e-3, 1e15]
  expect Frame(beam).solve([:point(501_000, 100.0)]) is none
}
