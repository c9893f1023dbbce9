// A second way to solve a beam, which shares no code with the engine. It integrates from the left
// end by Macaulay's brackets, with the reactions and the kinks at hinges as unknowns.
import ./beam { Beam, Mm, Stretch }
import ./loads { Load }
import ./response { Effect }

// Adds `size` × <x - at>^power to the moment. A power of -1 is a kink, and -2 is a drop.
data Term { at: F64, power: Int, size: F64 }

pub data Model { beam: Beam, terms: List<Term>, reactions: List<F64> }

// The shear, the moment, the slope and the deflection in metres, just to the right of x.
fn effects(beam: Beam, term: Term, x: F64) -> [F64; 4] {
  if x < term.at { return [0.0; 4] }
  (d, n) = (x - term.at, term.power)
  if n == -2 { return [0.0, 0.0, 0.0, term.size] }
  if n == -1 { return [0.0, 0.0, term.size, term.size * d] }

  var slope = 0.0, drop = 0.0
  for i, stiffness in beam.stiffness {
    a = (F64(beam.joints[i].x) / 1000.0 - term.at).clamp(0.0, d)
    b = (F64(beam.joints[i + 1].x) / 1000.0 - term.at).clamp(0.0, d)
    area = (b.powi(n + 1) - a.powi(n + 1)) / F64(n + 1)
    slope -= area / stiffness
    drop -= (d * area - (b.powi(n + 2) - a.powi(n + 2)) / F64(n + 2)) / stiffness
  }

  shear = if n == 0 { 0.0 } else { F64(n) * d.powi(n - 1) }
  [term.size * shear, term.size * d.powi(n), term.size * slope, term.size * drop]
}

fn total(beam: Beam, terms: [Term], which: Size, x: F64) -> F64 {
  terms.sum(term => effects(beam, term, x)[which])
}

fn load_terms(load: Load) -> List<Term> {
  match load {
    :point(x, force) => [Term { at: F64(x) / 1000.0, power: 1, size: -force }]
    :spread(over, intensity) => [
      Term { at: F64(over.from) / 1000.0, power: 2, size: -intensity / 2.0 },
      Term { at: F64(over.to) / 1000.0, power: 2, size: intensity / 2.0 },
    ]
    :settlement(_, _) => []
  }
}

// Says that one of the four effects has this value at x, plus `give` times its own unknown.
data Condition { which: Size, x: F64, value: F64 = 0.0, give: F64 = 0.0 }

pub fn model_of(beam: Beam, loads: [Load]) -> Model {
  end = F64(beam.length()) / 1000.0
  var unknowns: List<Term> = [
    Term { at: 0.0, power: -2, size: 1.0 },
    Term { at: 0.0, power: -1, size: 1.0 },
  ]
  var conditions: List<Condition> = [Condition { which: 0, x: end }, Condition { which: 1, x: end }]
  for joint in beam.joints {
    x = F64(joint.x) / 1000.0
    if joint.support is not :free {
      sunk =
        loads.sum(load => if load is :settlement(at, drop) and at == joint.x { drop } else { 0.0 })
      give = if joint.support is :spring(rate) { 1.0 / rate } else { 0.0 }
      unknowns.push(Term { at: x, power: 1, size: 1.0 })
      conditions.push(Condition { which: 3, x, value: sunk / 1000.0, give })
    }

    if joint.support is :fixed {
      unknowns.push(Term { at: x, power: 0, size: 1.0 })
      conditions.push(Condition { which: 2, x })
    } else if joint.is_hinge {
      unknowns.push(Term { at: x, power: -1, size: 1.0 })
      conditions.push(Condition { which: 1, x })
    }
  }

  known = loads.flat_map(load_terms)
  var rows = List<List<F64>>()
  for i, condition in conditions {
    var row = unknowns.map(term => effects(beam, term, condition.x)[condition.which])
    row[i] -= condition.give
    row.push(condition.value - total(beam, known, condition.which, condition.x))
    rows.push(row)
  }

  for i, size in eliminate(rows) { unknowns[i].size = size }
  reactions = unknowns.filter(term => term.power == 1).map(term => term.size)
  Model { beam, terms: known + unknowns, reactions }
}

fn eliminate(take rows: List<List<F64>>) -> List<F64> {
  count = rows.size
  for column in 0..count {
    for i in column..count {
      if rows[i][column].abs() > rows[column][column].abs() { rows.swap(i, column) }
    }

    for i in 0..count {
      if i == column { continue }
      factor = rows[i][column] / rows[column][column]
      for j in 0..=count { rows[i][j] -= factor * rows[column][j] }
    }
  }

  List.filled_by(count, i => rows[i][count] / rows[i][i])
}

pub fn Model.shear(self, x: Mm) -> F64 { total(@beam, @terms, 0, F64(x) / 1000.0) }
pub fn Model.moment(self, x: Mm) -> F64 { total(@beam, @terms, 1, F64(x) / 1000.0) }
pub fn Model.deflection(self, x: Mm) -> F64 { total(@beam, @terms, 3, F64(x) / 1000.0) * 1000.0 }

pub fn Model.total_reaction(self, over: Stretch) -> F64 {
  var sum = 0.0
  for i, joint in @beam.joints.filter(it => it.support is not :free) {
    if joint.x >= over.from and joint.x <= over.to { sum += @reactions[i] }
  }

  sum
}

// The values that an effect has at x, as seen from within `over`. A curve may jump there, and a
// section sees both sides of it, but nothing sees past the beam's ends.
pub fn Model.values_at(self, effect: Effect, x: Mm, over: Stretch) -> List<F64> {
  (which, scale) = match effect {
    :shear => (0, 1.0)
    :moment => (1, 1.0)
    :deflection => (3, 1000.0)
    :reaction => {
      supports = @beam.joints.filter(joint => joint.support is not :free)
      return if supports.find_where(joint => joint.x == x) is some(i) {
        [@reactions[i]]
      } else {
        []
      }
    }
  }

  seen = if over.from == over.to { Stretch { from: 0, to: @beam.length() } } else { over }
  var places = List<F64>()
  if x > seen.from { places.push(F64(x) / 1000.0 - 1e-10) }
  if x < seen.to { places.push(F64(x) / 1000.0) }
  places.map(place => total(@beam, @terms, which, place) * scale)
}
