// The rule that support reactions balance the applied loads, and its tolerance.
import ./beam { Mm, metres }
import ./loads { Load }

// Forces have to balance to within this many kN, plus this share of the load.
pub const least_tolerance = 0.001
pub const tolerance_share = 0.000_001

// What a support does to the beam. Its force is positive upward, and its moment clockwise.
pub data Reaction { x: Mm, force: F64, moment: F64 }

// One equation of equilibrium, for the forces or for the moments.
pub data Equation { applied: F64, resisted: F64, tolerance: F64 }

pub fn Equation.residual(self) -> F64 { (@applied - @resisted).abs() }

// Reactions that have been checked against their loads. There's no other way to get any.
pub type Balance {
  pub readonly loads: List<Load>,
  pub readonly reactions: List<Reaction>,
  pub readonly length: Mm,
  pub readonly forces: Equation,
  pub readonly moments: Equation,
}
  claim (@loads.sum(load => load.force()) - @reactions.sum(reaction => reaction.force)).abs()
    <= 0.001 + 0.000_001 * @loads.sum(load => load.force().abs())
  claim (@loads.sum(load => load.moment()) - @reactions.sum(resisting_moment)).abs()
    <= (0.001 + 0.000_001 * @loads.sum(load => load.force().abs())) * (F64(@length) / 1000.0)
  // The sums and the tolerances that the sheet prints are those very ones.
  claim identical(@forces, Equation {
    applied: @loads.sum(load => load.force()),
    resisted: @reactions.sum(reaction => reaction.force),
    tolerance: 0.001 + 0.000_001 * @loads.sum(load => load.force().abs()),
  })
  claim identical(@moments, Equation {
    applied: @loads.sum(load => load.moment()),
    resisted: @reactions.sum(resisting_moment),
    tolerance: @forces.tolerance * (F64(@length) / 1000.0),
  })

// Returns none if they don't balance. Moments are taken about the left end, and their tolerance is
// that of the forces, acting at the far end.
pub fn Balance.check(
  take loads: List<Load>,
  take reactions: List<Reaction>,
  length: Mm,
) -> Balance? {
  claim if result is some(balance) {
    identical(balance.loads, loads)
      and identical(balance.reactions, reactions)
      and balance.length == length
  }

  forces = Equation {
    applied: loads.sum(load => load.force()),
    resisted: reactions.sum(reaction => reaction.force),
    tolerance: least_tolerance + tolerance_share * loads.sum(load => load.force().abs()),
  }

  moments = Equation {
    applied: loads.sum(load => load.moment()),
    resisted: reactions.sum(resisting_moment),
    tolerance: forces.tolerance * metres(length),
  }

  // A residual that's not a number fails this test too.
  if forces.residual() <= forces.tolerance and moments.residual() <= moments.tolerance {
    Balance { loads, reactions, length, forces, moments }
  } else {
    none
  }
}

// About the beam's left end, against the loads.
pub fn resisting_moment(reaction: Reaction) -> F64 {
  reaction.force * metres(reaction.x) - reaction.moment
}
