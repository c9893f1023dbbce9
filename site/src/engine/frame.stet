// The stiffness method: finds how a beam's joints move under a loading, and what its supports do.
import ./balance { Balance, Reaction }
import ./band
import ./beam { Beam, Joint, Mm }
import ./loads { Load }
import ./member { Ends, Member }
import ./stability { Weakness, find_weakness }

// A beam that's ready to be solved. Only one that's adequately supported can be.
pub type Frame {
  pub readonly beam: Beam,
  pub readonly members: List<Member>,
  is_held: List<Bool>,
  equations: band.Factored?,
}
  claim find_weakness(@beam) is none
  claim lie_between_joints(@members, @beam)

spec fn lie_between_joints(members: [Member], beam: Beam) -> Bool {
  members.size == beam.joints.size - 1 and every i in 0..members.size {
    members[i].over.from == beam.joints[i].x and members[i].over.to == beam.joints[i + 1].x
  }
}

// How a member's ends have moved, in metres and radians, and the forces on them.
pub data MemberState { moved: Ends, forces: Ends }

pub data Solution { balance: Balance, members: List<MemberState> }

pub fn Frame.new(take beam: Beam) -> Frame fails Weakness {
  claim succeeds == (find_weakness(beam) is none)
  claim if succeeds { identical(result.beam, beam) }

  if find_weakness(beam) is some(weakness) { fail weakness }
  members = members_of(beam)
  is_held = held_unknowns(beam, members)
  Frame { equations: band.factor(stiffness_matrix(beam, members, is_held)), beam, members, is_held }
}

// Each joint has a drop and then a turn. At a hinge, the member on the left turns by itself.
fn members_of(beam: Beam) -> List<Member> {
  claim lie_between_joints(result, beam)

  var members = List<Member>(), first = 0
  for i, stiffness in beam.stiffness {
    is_hinged = beam.joints[i + 1].is_hinge
    (drop, turn) = if is_hinged { (first + 3, first + 2) } else { (first + 2, first + 3) }
    members.push(Member {
      over: beam.member(i),
      stiffness,
      unknowns: [first, first + 1, drop, turn],
    })

    first = drop
  }

  members
}

// Where a joint's drop is among the unknowns. Its turn is the next one.
fn drop_of(members: [Member], joint: Size) -> Size {
  if joint == 0 { 0 } else { members[joint - 1].unknowns[2] }
}

fn held_unknowns(beam: Beam, members: [Member]) -> List<Bool> {
  var is_held = List.filled(drop_of(members, members.size) + 2, false)
  for i, joint in beam.joints {
    is_held[drop_of(members, i)] = joint.support is :roller | :pin | :fixed
    is_held[drop_of(members, i) + 1] = joint.support is :fixed
  }

  is_held
}

// A held unknown's equation just says that it equals its given value.
fn stiffness_matrix(beam: Beam, members: [Member], is_held: [Bool]) -> List<List<F64>> {
  var matrix = List.filled(is_held.size, List.filled(is_held.size, 0.0))
  for member in members {
    for i, row in member.unknowns {
      var unit: Ends = [0.0; 4]
      unit[i] = 1.0
      for j, force in member.forces_for(unit) {
        column = member.unknowns[j]
        if not is_held[row] and not is_held[column] { matrix[row][column] += force }
      }
    }
  }

  for i, joint in beam.joints {
    drop = drop_of(members, i)
    if joint.support is :spring(rate) { matrix[drop][drop] += rate }
  }

  for i, held in is_held {
    if held { matrix[i][i] = 1.0 }
  }

  matrix
}

// Each support has one reaction and nothing else has any, and only a fixed one resists turning.
// Otherwise the loads could be balanced by something that isn't there.
pub spec fn are_at_supports(reactions: [Reaction], joints: [Joint]) -> Bool {
  supports = joints.filter(joint => joint.support is not :free)
  reactions.size == supports.size and every i in 0..supports.size {
    reactions[i].x == supports[i].x
      and (supports[i].support is :fixed or reactions[i].moment == 0.0)
  }
}

// Returns none if rounding would spoil the answer, or if its reactions don't balance the loads.
pub fn Frame.solve(self, take loads: List<Load>) -> Solution? {
  claim if result is some(solution) {
    identical(solution.balance.loads, loads)
      and solution.balance.length == @beam.length()
      and are_at_supports(solution.balance.reactions, @beam.joints)
  }

  equations = try @equations
  equivalents = @members.map(member => member.equivalent_loads(loads))
  movements = equations.solve(@right_side(loads, equivalents))
  members = List.filled_by(@members.size, i => state_of(@members[i], movements, equivalents[i]))
  reactions = @reactions(loads, movements, members)
  Solution { balance: try Balance.check(loads, reactions, @beam.length()), members }
}

fn Frame.right_side(self, loads: [Load], equivalents: [Ends]) -> List<F64> {
  var forces = List.filled(@is_held.size, 0.0), settled = List.filled(@is_held.size, 0.0)
  for i, joint in @beam.joints {
    drop = drop_of(@members, i)
    forces[drop] = force_at(loads, joint.x)
    if @is_held[drop] { settled[drop] = settlement_at(loads, joint.x) }
    if joint.support is :spring(rate) { forces[drop] += rate * settlement_at(loads, joint.x) }
  }

  for i, member in @members {
    for end, force in state_of(member, settled, equivalents[i]).forces {
      forces[member.unknowns[end]] -= force
    }
  }

  List.filled_by(forces.size, i => if @is_held[i] { settled[i] } else { forces[i] })
}

fn state_of(member: Member, movements: [F64], equivalent: Ends) -> MemberState {
  moved = member.ends_in(movements)
  var forces = member.forces_for(moved)
  for end in 0..4 { forces[end] -= equivalent[end] }
  MemberState { moved, forces }
}

// Each reaction comes from the members beside it or from its spring, and never from the
// equilibrium of the whole beam. That leaves the balance as an independent check.
fn Frame.reactions(
  self,
  loads: [Load],
  movements: [F64],
  members: [MemberState],
) -> List<Reaction> {
  claim are_at_supports(result, @beam.joints)

  var reactions = List<Reaction>()
  for i, joint in @beam.joints {
    left: Ends = if i > 0 { members[i - 1].forces } else { [0.0; 4] }
    right: Ends = if i < members.size { members[i].forces } else { [0.0; 4] }
    force = match joint.support {
      :free => continue
      :spring(rate) => rate * (movements[drop_of(@members, i)] - settlement_at(loads, joint.x))
      else => force_at(loads, joint.x) - left[2] - right[0]
    }

    moment = if joint.support is :fixed { left[3] + right[1] } else { 0.0 }
    reactions.push(Reaction { x: joint.x, force, moment })
  }

  reactions
}

// A slip or a kink in a member, which would move its ends by `gap` if they were free.
pub data Cut { member: Size, gap: Ends }

// How far each member's ends are moved by these loads, and by any cut. The cut's own gap is left
// out of its member's answer.
//
// An influence line has to tell a small height from none at all. So what's left out of balance is
// solved for again, which wins back the digits that rounding took.
pub fn Frame.shape(self, loads: [Load], cut: Cut? = none) -> List<Ends> {
  equations = @equations else panic("only a beam that has been solved has its shape asked for")
  var movements = List.filled(@is_held.size, 0.0)
  for i, joint in @beam.joints {
    drop = drop_of(@members, i)
    if @is_held[drop] { movements[drop] = settlement_at(loads, joint.x) }
  }

  for _ in 0..3 {
    for i, more in equations.solve(@out_of_balance(loads, movements, cut)) {
      if not @is_held[i] { movements[i] += more }
    }
  }

  List.filled_by(@members.size, i => @strained(i, movements, cut))
}

fn Frame.out_of_balance(self, loads: [Load], movements: [F64], cut: Cut?) -> List<F64> {
  var forces = List.filled(movements.size, 0.0)
  for i, joint in @beam.joints {
    drop = drop_of(@members, i)
    forces[drop] = force_at(loads, joint.x)
    if joint.support is :spring(rate) {
      forces[drop] += rate * (settlement_at(loads, joint.x) - movements[drop])
    }
  }

  for i, member in @members {
    equivalent = member.equivalent_loads(loads)
    for end, force in member.forces_for(@strained(i, movements, cut)) {
      forces[member.unknowns[end]] += equivalent[end] - force
    }
  }

  forces
}

fn Frame.strained(self, member: Size, movements: [F64], cut: Cut?) -> Ends {
  var moved = @members[member].ends_in(movements)
  if cut is some(made) and made.member == member {
    for end in 0..4 { moved[end] -= made.gap[end] }
  }

  moved
}

// The point loads that are exactly at x.
pub fn force_at(loads: [Load], x: Mm) -> F64 {
  loads.sum(load => if load is :point(at, force) and at == x { force } else { 0.0 })
}

// In metres.
fn settlement_at(loads: [Load], x: Mm) -> F64 {
  loads.sum(load => if load is :settlement(at, drop) and at == x { drop / 1000.0 } else { 0.0 })
}
