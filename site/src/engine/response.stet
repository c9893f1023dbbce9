// All that one loading does to the beam, and the questions that can be asked of it.
import ./balance { Balance, Reaction }
import ./beam { Beam, Mm, Stretch }
import ./frame { Frame, MemberState, are_at_supports, force_at }
import ./loads { Load }
import ./member { Member }
import ./piece { Curve, Piece, Start }

// The sheet shows a value to so many `places`, so one that's smaller than `least_shown` is rounded
// to zero.
pub table Effect | unit: Str | curve: Curve? | places: Int | least_shown: F64 {
  shear          | "kN"      | :shear        | 1           | 0.05
  moment         | "kN·m"    | :moment       | 1           | 0.05
  deflection     | "mm"      | :deflection   | 2           | 0.005
  reaction       | "kN"      | none          | 1           | 0.05
}

pub fn is_shown_as_zero(effect: Effect, value: F64) -> Bool { value.abs() < effect.least_shown }

// Whether a reaction, or a total of some, is shown as below zero.
pub fn is_uplift(force: F64) -> Bool { force < 0.0 and not is_shown_as_zero(:reaction, force) }

// `largest` is the furthest from zero, on either side.
pub type Sense = highest | lowest | largest

// The further a value goes in this sense, the higher it scores.
pub fn Sense.score(self, value: F64) -> F64 {
  match self {
    :highest => value
    :lowest => -value
    :largest => value.abs()
  }
}

// The ways that it looks in.
pub fn Sense.signs(self) -> List<Sense> {
  if self is :largest { [:highest, :lowest] } else { [self] }
}

// Asks for an extreme of one effect, over a length of the beam or at one section of it. If it
// `adds_up`, it asks for the total of the reactions in its length, and not for the worst of them.
pub data Query { effect: Effect, sense: Sense, over: Stretch, adds_up: Bool = false }
  where effect is :reaction or not adds_up

pub data Reading { x: Mm, value: F64 }

// `turns[i]` has the turning points of `pieces[i]`.
pub type Response {
  pub readonly balance: Balance,
  pub readonly pieces: List<Piece>,
  turns: List<List<Mm>>,
}
  claim @balance.length > 0 and run_end_to_end(@pieces, 0, @balance.length)

// With no gap and no overlap.
spec fn run_end_to_end(pieces: [Piece], from: Mm, to: Mm) -> Bool {
  if pieces.is_empty() { return from == to }
  pieces[0].over.from == from
    and pieces[pieces.size - 1].over.to == to
    and (every piece in pieces { piece.over.from < piece.over.to })
    and every i in 1..pieces.size { pieces[i - 1].over.to == pieces[i].over.from }
}

// Returns none if rounding spoils the answer.
pub fn respond(frame: Frame, take loads: List<Load>) -> Response? {
  claim if result is some(response) {
    identical(response.balance.loads, loads)
      and response.balance.length == frame.beam.length()
      and are_at_supports(response.balance.reactions, frame.beam.joints)
  }

  solution = try frame.solve(loads)
  var pieces = List<Piece>()
  for i, member in frame.members {
    invariant run_end_to_end(pieces, 0, frame.beam.joints[i].x)

    pieces.append(pieces_of(member, solution.members[i], solution.balance.loads))
  }

  Response { balance: solution.balance, turns: pieces.map(piece => piece.turning_points()), pieces }
}

fn pieces_of(member: Member, state: MemberState, loads: [Load]) -> List<Piece> {
  claim run_end_to_end(result, member.over.from, member.over.to)

  var pieces = List<Piece>(), from = member.over.from
  var start = Start {
    shear: -state.forces[0],
    moment: state.forces[1],
    slope: state.moved[1],
    deflection: state.moved[0] * 1000.0,
  }

  while from < member.over.to {
    over = Stretch { from, to: next_change(loads, from, member.over.to) }
    piece = Piece { over, stiffness: member.stiffness, intensity: intensity_on(loads, over), start }
    start = piece.end()
    start.shear -= force_at(loads, over.to)
    from = over.to
    pieces.push(piece)
  }

  pieces
}

// The first place past `from` where a load starts, stops or stands, or else `limit`.
fn next_change(loads: [Load], from: Mm, limit: Mm) -> Mm {
  claim if from < limit { from < result <= limit }

  var next = limit
  for load in loads {
    x = match load {
      :point(at, _) => at
      :spread(over, _) => if over.from > from { over.from } else { over.to }
      :settlement(_, _) => continue
    }

    if from < x < next { next = x }
  }

  next
}

fn intensity_on(loads: [Load], piece: Stretch) -> F64 {
  loads.sum(load => match load {
    :spread(over, intensity) if over.from <= piece.from and piece.to <= over.to => intensity
    else => 0.0
  })
}

// Where a curve jumps, a section reads both sides of the jump, and a length reads only its own.
// A query that takes in no support has a reaction of zero. A total's section is where it starts.
pub fn Response.read(self, query: Query) -> Reading {
  claim @bears_out(query, result)

  if query.adds_up {
    return Reading { x: query.over.from, value: @reactions_in(query.over).sum(it => it.force) }
  }

  var worst: Reading? = none
  if query.effect.curve is some(curve) {
    for i, piece in @pieces {
      invariant match worst {
        some(kept) => any it in @pieces { is_on(it, curve, query.over, kept) }
        none => i == 0
          or query.over.from < 0
          or @pieces[i - 1].over.to < query.over.from
          or (@pieces[i - 1].over.to == query.over.from and query.over.length() > 0)
      }

      (from, to) = (max(piece.over.from, query.over.from), min(piece.over.to, query.over.to))
      if from > to or (from == to and query.over.length() > 0) { continue }
      keep_worse(edit worst, query, from, piece.value(curve, from))
      for x in @turns[i] {
        invariant worst is some(kept) and any it in @pieces { is_on(it, curve, query.over, kept) }

        if from < x < to { keep_worse(edit worst, query, x, piece.value(curve, x)) }
      }

      keep_worse(edit worst, query, to, piece.value(curve, to))
    }
  } else {
    for at, reaction in @balance.reactions {
      invariant match worst {
        some(kept) => query.over.from <= kept.x <= query.over.to
          and any it in @balance.reactions { it.x == kept.x and identical(it.force, kept.value) }
        none => every it in @balance.reactions[..at] {
          not (query.over.from <= it.x <= query.over.to)
        }
      }

      if query.over.from <= reaction.x <= query.over.to {
        keep_worse(edit worst, query, reaction.x, reaction.force)
      }
    }
  }

  worst else Reading { x: query.over.from, value: 0.0 }
}

// From left to right, with those at the length's ends.
pub fn Response.reactions_in(self, over: Stretch) -> List<Reaction> {
  @balance.reactions.filter(reaction => over.from <= reaction.x <= over.to)
}

// There's one for each support in the length and no other, from left to right.
pub spec fn are_just_those_in(shares: [Reaction], beam: Beam, over: Stretch) -> Bool {
  supports = beam.joints.filter(joint => joint.support is not :free)
  (every it in supports {
    it.x < over.from or it.x > over.to or any share in shares { share.x == it.x }
  })
    and (every share in shares {
      over.from <= share.x <= over.to and any it in supports { it.x == share.x }
    })
    and every later in 0..shares.size {
      every earlier in 0..later { shares[earlier].x < shares[later].x }
    }
}

pub proof fn counts_each_support_once(response: Response, beam: Beam, over: Stretch) {
  require are_at_supports(response.balance.reactions, beam.joints)
  claim are_just_those_in(response.reactions_in(over), beam, over)
}

// A reading's section lies in the length that was asked about, and its value is the curve's value
// there, the reaction of the support that's there, or the total that was asked for. So the zero
// that `read` falls back on is never given for a curve on the beam, or for a length that has a
// support.
pub spec fn Response.bears_out(self, query: Query, reading: Reading) -> Bool {
  opaque

  over = query.over
  reactions = @balance.reactions
  over.from <= reading.x <= over.to and match query.effect.curve {
    some(curve) => over.from < 0
      or over.to > @balance.length
      or any piece in @pieces { is_on(piece, curve, over, reading) }
    none if query.adds_up => identical(reading.value, @reactions_in(over).sum(it => it.force))
    none => (every it in reactions { not (over.from <= it.x <= over.to) })
      or any it in reactions { it.x == reading.x and identical(it.force, reading.value) }
  }
}

// A piece that only touches the end of a length, from the next span, doesn't count.
spec fn is_on(piece: Piece, curve: Curve, over: Stretch, reading: Reading) -> Bool {
  piece.over.from <= reading.x <= piece.over.to
    and over.from <= reading.x <= over.to
    and (over.from == over.to or (piece.over.from < over.to and over.from < piece.over.to))
    and identical(piece.value(curve, reading.x), reading.value)
}

// Values that differ by less than this differ only by rounding.
const noise = 1e-9

// In a tie the leftmost is kept. Negative shear is the exception, since a level run of it leads to
// the support on its right, and that's where it's looked for.
fn keep_worse(edit worst: Reading?, query: Query, x: Mm, value: F64) {
  margin = if query.effect is :shear and value < 0.0 { -noise } else { noise }
  if worst is some(kept) and query.sense.score(value) <= query.sense.score(kept.value) + margin {
    return
  }

  worst = Reading { x, value }
}
