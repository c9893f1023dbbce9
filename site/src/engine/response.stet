// All that one loading does to the beam, and the questions that can be asked of it.
import ./balance { Balance }
import ./beam { Mm, Stretch }
import ./frame { Frame, MemberState, are_at_supports, force_at }
import ./loads { Load }
import ./member { Member }
import ./piece { Curve, Piece, Start }

pub table Effect | unit: Str | curve: Curve? {
  shear          | "kN"      | :shear
  moment         | "kN·m"    | :moment
  deflection     | "mm"      | :deflection
  reaction       | "kN"      | none
}

// `largest` is the furthest from zero, on either side.
pub type Sense = highest | lowest | largest

// The further a value goes in this sense, the higher it scores.
pub fn Sense.score(self, value: F64) -> F64 {
  match self {
    :highest => value
    :lowest => -value
    :largest => value.abs()
  }
}

// Asks for an extreme of one effect, over a length of the beam or at one section of it.
pub data Query { effect: Effect, sense: Sense, over: Stretch }

pub data Reading { x: Mm, value: F64 }

// `turns[i]` has the turning points of `pieces[i]`.
pub type Response {
  pub readonly balance: Balance,
  pub readonly pieces: List<Piece>,
  turns: List<List<Mm>>,
}

// Returns none if the reactions don't balance.
pub fn respond(frame: Frame, take loads: List<Load>) -> Response? {
  claim if result is some(response) {
    identical(response.balance.loads, loads)
      and response.balance.length == frame.beam.length()
      and are_at_supports(response.balance.reactions, frame.beam.joints)
  }

  solution = try frame.solve(loads)
  var pieces = List<Piece>()
  for i, member in frame.members {
    pieces.append(pieces_of(member, solution.members[i], solution.balance.loads))
  }

  Response { balance: solution.balance, turns: pieces.map(piece => piece.turning_points()), pieces }
}

fn pieces_of(member: Member, state: MemberState, loads: [Load]) -> List<Piece> {
  var pieces = List<Piece>(), from = member.over.from
  var start = Start {
    shear: -state.forces[0],
    moment: state.forces[1],
    slope: state.moved[1],
    deflection: state.moved[0] * 1000.0,
  }

  while from < member.over.to {
    over = Stretch { from, to: next_change(loads, from, member.over.to) }
    piece = Piece { over, stiffness: member.stiffness, intensity: intensity_on(loads, over), start }
    start = piece.end()
    start.shear -= force_at(loads, over.to)
    from = over.to
    pieces.push(piece)
  }

  pieces
}

// The first place past `from` where a load starts, stops or stands, or else `limit`.
fn next_change(loads: [Load], from: Mm, limit: Mm) -> Mm {
  var next = limit
  for load in loads {
    x = match load {
      :point(at, _) => at
      :spread(over, _) => if over.from > from { over.from } else { over.to }
      :settlement(_, _) => continue
    }

    if from < x < next { next = x }
  }

  next
}

fn intensity_on(loads: [Load], piece: Stretch) -> F64 {
  loads.sum(load => match load {
    :spread(over, intensity) if over.from <= piece.from and piece.to <= over.to => intensity
    else => 0.0
  })
}

// Where a curve jumps, a section reads both sides of the jump, and a length reads only its own.
// A query that takes in no support has a reaction of zero.
pub fn Response.read(self, query: Query) -> Reading {
  var worst: Reading? = none
  if query.effect.curve is some(curve) {
    for i, piece in @pieces {
      (from, to) = (max(piece.over.from, query.over.from), min(piece.over.to, query.over.to))
      if from > to or (from == to and query.over.length() > 0) { continue }
      keep_worse(edit worst, query, from, piece.value(curve, from))
      for x in @turns[i] {
        if from < x < to { keep_worse(edit worst, query, x, piece.value(curve, x)) }
      }

      keep_worse(edit worst, query, to, piece.value(curve, to))
    }
  } else {
    for reaction in @balance.reactions {
      if query.over.from <= reaction.x <= query.over.to {
        keep_worse(edit worst, query, reaction.x, reaction.force)
      }
    }
  }

  worst else Reading { x: query.over.from, value: 0.0 }
}

// Values that differ by less than this differ only by rounding.
const noise = 1e-9

// In a tie the leftmost is kept. Negative shear is the exception, since a level run of it leads to
// the support on its right, and that's where it's looked for.
fn keep_worse(edit worst: Reading?, query: Query, x: Mm, value: F64) {
  margin = if query.effect is :shear and value < 0.0 { -noise } else { noise }
  if worst is some(kept) and query.sense.score(value) <= query.sense.score(kept.value) + margin {
    return
  }

  worst = Reading { x, value }
}
