// The beam itself: its joints, what holds them, and how stiff it is between them.

// A length, or a distance from the beam's left end, in whole millimetres. Whole numbers leave no
// doubt about which side of a support an axle is on.
pub type Mm = Int

pub fn metres(length: Mm) -> F64 { F64(length) / 1000.0 }

// A spring's rate is in kN/m.
pub type Support = free | roller | pin | fixed | spring(F64)

// A place where the beam ends, is held, is hinged or changes its stiffness. The ends of spans are
// named by letters, and other joints have no name.
pub data Joint { x: Mm, support: Support = :free, is_hinge: Bool = false, name: Text? = none }

pub fn Joint.is_supported(self) -> Bool { @support is not :free }

// A length of the beam, or one section of it if `from` and `to` are the same.
pub data Stretch { from: Mm, to: Mm } where from <= to

pub fn Stretch.length(self) -> Mm { @to - @from }

pub fn Stretch.middle(self) -> Mm { (@from + @to) / 2 }

// Member i runs from joint i to joint i + 1, and `stiffness[i]` is its EI in kN·m².
pub data Beam { joints: List<Joint>, stiffness: List<F64> }
  where joints.size >= 2
    and stiffness.size == joints.size - 1
    and joints[0].x == 0
    and are_in_order(joints)

fn are_in_order(joints: [Joint]) -> Bool {
  every later in 1..joints.size {
    every earlier in 0..later { joints[earlier].x < joints[later].x }
  }
}

pub fn Beam.length(self) -> Mm { @joints[@joints.size - 1].x }

pub fn Beam.whole(self) -> Stretch { Stretch { from: 0, to: @length() } }

pub fn Beam.member(self, index: Size) -> Stretch {
  Stretch { from: @joints[index].x, to: @joints[index + 1].x }
}

pub fn Beam.spans(self) -> List<Stretch> {
  ends = @joints.filter(joint => joint.name is not none)
  List.filled_by(ends.size - 1, i => Stretch { from: ends[i].x, to: ends[i + 1].x })
}

// The lengths from each support or hinge to the next. An overhang isn't one.
pub fn Beam.bays(self) -> List<Stretch> {
  ends = @joints.filter(joint => joint.is_supported() or joint.is_hinge)
  List.filled_by(max(ends.size - 1, 0), i => Stretch { from: ends[i].x, to: ends[i + 1].x })
}

pub fn Beam.joint_at(self, x: Mm) -> Size? { @joints.find_where(joint => joint.x == x) }
