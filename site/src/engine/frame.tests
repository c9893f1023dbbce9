// The expected values are from the textbook formulas.
import random
import ./samples { any_beam, are_near, beam_of, spread }

fn reactions_of(beam: Beam, loads: [Load]) -> List<Reaction> {
  solution = Frame(beam).solve(loads) else panic("the reactions don't balance")
  solution.balance.reactions
}

fn forces_of(beam: Beam, loads: [Load]) -> List<F64> {
  reactions_of(beam, loads).map(reaction => reaction.force)
}

test "a simple span shares its loads by the lever rule" {
  beam = beam_of([10], [:pin, :roller])
  expect are_near(forces_of(beam, [:point(4000, 100.0)]), [60.0, 40.0])
  expect are_near(forces_of(beam, [spread(0, 4000, 10.0)]), [32.0, 8.0])
}

test "a load on a support goes straight into it" {
  beam = beam_of([10, 10], [:pin, :roller, :roller])
  expect are_near(forces_of(beam, [:point(10_000, 70.0), :point(0, 5.0)]), [5.0, 70.0, 0.0])
}

test "two equal spans take 3/8, 10/8 and 3/8 of a span's load" {
  beam = beam_of([8, 8], [:pin, :roller, :roller])
  expect are_near(forces_of(beam, [spread(0, 16_000, 10.0)]), [30.0, 100.0, 30.0])
}

test "a propped cantilever's fixed end takes wL²/8" {
  reactions = reactions_of(beam_of([8], [:fixed, :roller]), [spread(0, 8000, 10.0)])
  expect are_near(reactions.flat_map(it => [it.force, it.moment]), [50.0, -80.0, 30.0, 0.0])
}

test "a hinge over a support makes two simple spans" {
  beam = beam_of([8, 8], [:pin, :roller, :roller], [8000])
  expect are_near(forces_of(beam, [spread(0, 16_000, 10.0)]), [40.0, 80.0, 40.0])
}

test "a middle support that settles sheds 6EIΔ/L³" {
  beam = beam_of([10, 10], [:pin, :roller, :roller])
  expect are_near(forces_of(beam, [:settlement(10_000, 10.0)]), [3.0, -6.0, 3.0])
}

test "a spring that's as stiff as the beam takes half of a load on it" {
  beam = beam_of([10, 10], [:pin, :spring(600.0), :roller])
  expect are_near(forces_of(beam, [:point(10_000, 100.0)]), [25.0, 50.0, 25.0])
}

test "a mechanism can't be solved" {
  expect Frame(beam_of([10], [:pin, :roller], [5000])) fails Weakness.moves(_)
}

test "an answer that rounding has spoiled is withheld" {
  var beam = beam_of([500, 1], [:fixed, :free, :free])
  beam.stiffness = [1e-3, 1e15]
  expect Frame(beam).solve([:point(501_000, 100.0)]) is none
}

// If its supports all settle along one straight line, a beam follows them without bending.
fn moves_with_its_supports(seed: u32) {
  var rng = random.new(seed)
  for _ in 0..20 {
    var beam = any_beam(edit rng)
    scale = 1 + rng.below(10)
    joints = beam.joints.map(joint => Joint { ..joint, x: joint.x * scale / 5 })
    beam = Beam { joints, stiffness: beam.stiffness.map(_ => 10.0.powi(rng.below(13))) }
    tilt = if joints.any(joint => joint.support is :fixed) { 0.0 } else { 0.0001 }
    loads = joints.map(joint => Load.settlement(joint.x, 20.0 + tilt * F64(joint.x)))
    solution = Frame(beam).solve(loads) else continue
    for i, member in solution.members {
      drops = [i, i + 1].map(it => 20.0 + tilt * F64(joints[it].x))
      expect are_near([member.moved[0] * 1000.0, member.moved[2] * 1000.0], drops, 0.02)
    }
  }
}

test "however its stiffnesses differ, a beam moves with its supports or has no answer" (seed: u32) {
  moves_with_its_supports(seed)
}

// This draws two hinged levers in a row, which multiply an error by 80.
test "so does a chain of levers" { moves_with_its_supports(3_502_548_417) }
