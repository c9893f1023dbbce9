// Decides whether a beam is adequately supported. That's a matter of geometry alone, so it's
// settled in whole numbers, and no rounding can let a mechanism through to the solver.
import ./beam { Beam, Joint, Mm, Stretch }

pub type Weakness =
  // Every support is a roller, so nothing holds the beam lengthways.
  | slides
  | moves(Mechanism)

// A way for the beam to move without bending. The part that gives way ends at the joint `end`, and
// turns about `pivot`, or has no support at all.
pub data Mechanism { end: Size, pivot: Mm? }

pub fn find_weakness(beam: Beam) -> Weakness? {
  claim if result is none {
    every i in 0..beam.joints.size { not gives_way(beam, i) }
  }

  claim if result is none {
    any joint in beam.joints { joint.support is not :free and joint.support is not :roller }
  }

  claim if result is some(:slides) {
    every joint in beam.joints { joint.support is :free | :roller }
  }

  for end in 0..beam.joints.size {
    if gives_way(beam, end) { return :moves(Mechanism { end, pivot: pivot_at(beam, end) }) }
  }

  if beam.joints.any(holds_lengthways) { none } else { :slides }
}

// A spring stands for a rubber bearing, which resists sliding too.
fn holds_lengthways(joint: Joint) -> Bool { joint.support is :pin | :fixed | :spring(_) }

// How a rigid part of the beam could still move, if nothing further right held it.
type Freedom = loose | pivoting(Mm) | held

// The freedom of the part that reaches this joint from the left, given the joint's own support.
fn freedom_at(beam: Beam, index: Size) -> Freedom {
  require index < beam.joints.size
  decreases index

  arriving = if index == 0 {
    Freedom.loose
  } else {
    past(freedom_at(beam, index - 1), beam.joints[index - 1])
  }

  joint = beam.joints[index]
  match joint.support {
    :free => arriving
    :fixed => :held
    else => if arriving is :loose { :pivoting(joint.x) } else { :held }
  }
}

// A hinge passes on a force but no moment. So it's a pivot for the next part if this one is held,
// and otherwise this one just follows the next.
fn past(freedom: Freedom, joint: Joint) -> Freedom {
  if not joint.is_hinge { return freedom }
  if freedom is :held { :pivoting(joint.x) } else { :loose }
}

// Whether a part ends at this joint, and could move even if all the beam beyond it stood still.
fn gives_way(beam: Beam, index: Size) -> Bool {
  require index < beam.joints.size

  joint = beam.joints[index]
  freedom = freedom_at(beam, index)
  if index == beam.joints.size - 1 { return freedom is not :held }
  joint.is_hinge and (freedom is :loose or freedom == :pivoting(joint.x))
}

fn pivot_at(beam: Beam, index: Size) -> Mm? {
  if freedom_at(beam, index) is :pivoting(x) { x } else { none }
}

// How far each joint drops as the mechanism moves, to some scale.
pub fn Mechanism.shape(self, beam: Beam) -> List<F64> {
  var drops = List.filled(beam.joints.size, 0.0), slope = 1.0
  if @pivot is some(x) { drops[@end] = F64(beam.joints[@end].x - x) }
  for i in reverse 0..@end {
    joint = beam.joints[i]
    drops[i] = if joint.is_supported() {
      0.0
    } else {
      drops[i + 1] - slope * F64(beam.member(i).length())
    }

    if not joint.is_hinge { continue }
    pivot = pivot_at(beam, i) else {
      drops[i] = 0.0
      break
    }

    slope = drops[i] / F64(joint.x - pivot)
  }

  drops
}

// The length of beam that moves.
pub fn Mechanism.extent(self, beam: Beam) -> Stretch {
  first_moving = @shape(beam).find_where(drop => drop != 0.0) else panic("a mechanism moves")
  Stretch { from: beam.joints[max(first_moving - 1, 0)].x, to: beam.joints[@end].x }
}

// A movement that bends no member and strains no support. `drops[i]` is how far joint i goes down,
// and `slopes[i]` is the slope just to its left. Whole numbers lose nothing here, since a movement
// can be scaled up.
spec fn is_free_movement(beam: Beam, drops: [Int], slopes: [Int]) -> Bool {
  joints = beam.joints
  drops.size == joints.size
    and slopes.size == joints.size
    and slopes[0] == slopes[1]
    and (every i in 1..joints.size {
      drops[i] == drops[i - 1] + slopes[i] * (joints[i].x - joints[i - 1].x)
        and (joints[i - 1].is_hinge or slopes[i] == slopes[i - 1])
    })
    and (every i in 0..joints.size {
      (joints[i].support is :free or drops[i] == 0)
        and (joints[i].support is not :fixed or slopes[i] == 0)
    })
}

// The harm that must never happen: a beam is passed as supported, and yet some of it can fall.
pub proof fn a_supported_beam_cannot_move(beam: Beam, drops: [Int], slopes: [Int]) {
  require find_weakness(beam) is none, is_free_movement(beam, drops, slopes)
  claim every i in 0..drops.size { drops[i] == 0 }

  freedom_is_all_that_is_left(beam, drops, slopes, beam.joints.size - 1)
}

proof fn freedom_is_all_that_is_left(beam: Beam, drops: [Int], slopes: [Int], index: Size) {
  require index < beam.joints.size, is_free_movement(beam, drops, slopes)
  require every i in 0..index { not gives_way(beam, i) }
  decreases index

  claim if drops[index] == 0 and slopes[index] == 0 {
    every i in 0..index { drops[i] == 0 }
  }

  claim match freedom_at(beam, index) {
    :loose => true
    :pivoting(x) =>
      x <= beam.joints[index].x and drops[index] == slopes[index] * (beam.joints[index].x - x)
    :held => drops[index] == 0 and slopes[index] == 0
  }

  if index > 0 { freedom_is_all_that_is_left(beam, drops, slopes, index - 1) }
}
