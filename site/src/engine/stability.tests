import ./beam { Support }
import ./samples { beam_of }

fn moving_length(beam: Beam) -> Stretch? {
  some(:moves(mechanism)) = find_weakness(beam) else return none
  mechanism.extent(beam)
}

test "the usual bridges are supported" {
  expect find_weakness(beam_of([10], [:pin, :roller])) is none
  expect find_weakness(beam_of([10], [:free, :fixed])) is none
  expect find_weakness(beam_of([10], [:spring(500.0), :spring(500.0)])) is none
  expect find_weakness(beam_of([20, 30, 20], [:pin, :roller, :roller, :roller], [26_000, 44_000]))
    is none
}

test "a beam on rollers alone slides" {
  expect find_weakness(beam_of([10, 10], [:roller, :roller, :roller])) is some(:slides)
}

test "a beam on one pin turns about it" {
  beam = beam_of([4, 6], [:free, :pin, :free])
  expect find_weakness(beam) == :moves(Mechanism { end: 2, pivot: 4000 })
  expect moving_length(beam) == beam.whole()
}

test "spare supports at one end don't make up for a mechanism at the other" {
  beam = beam_of([10, 10, 10], [:fixed, :pin, :pin, :roller], [23_000, 27_000])
  expect moving_length(beam) == Stretch { from: 23_000, to: 30_000 }
}

// The model writes a row for each restraint on the joints' drops. The beam can't move just if those
// rows have full rank.
fn restraints(beam: Beam) -> List<List<F64>> {
  count = beam.joints.size
  var rows = List<List<F64>>()
  for i, joint in beam.joints {
    if joint.support is not :free {
      rows.push(List.filled_by(count, j => if j == i { 1.0 } else { 0.0 }))
    }

    if joint.support is :fixed { rows.push(slope_row(beam, max(i - 1, 0))) }
    if 0 < i < count - 1 and not joint.is_hinge {
      (left, right) = (slope_row(beam, i - 1), slope_row(beam, i))
      rows.push(List.filled_by(count, j => left[j] - right[j]))
    }
  }

  rows
}

fn slope_row(beam: Beam, member: Size) -> List<F64> {
  var row = List.filled(beam.joints.size, 0.0)
  row[member] = -1000.0 / F64(beam.member(member).length())
  row[member + 1] = -row[member]
  row
}

fn rank(take rows: List<List<F64>>, columns: Size) -> Size {
  var found = 0
  for column in 0..columns {
    at = rows.find_where(row => row[column].abs() > 1e-9) else continue
    pivot = rows.remove(at)
    found += 1
    for edit row in rows {
      factor = row[column] / pivot[column]
      for j in 0..columns { row[j] -= factor * pivot[j] }
    }
  }

  found
}

test "every beam of five joints is refused just if it can move, and the shape shows how" {
  kinds: List<Support> = [:free, :pin, :fixed]
  for code in 0..243 {
    supports = List.filled_by(5, i => kinds[code / 3.pow(i) % 3])
    for mask in 0..8 {
      hinges = [2000, 5000, 10_000].filter(x => mask & (1 << (x / 5000)) != 0)
      beam = beam_of([2, 3, 5, 7], supports, hinges)
      weakness = find_weakness(beam)
      expect (weakness is none) == (rank(restraints(beam), 5) == 5)

      some(:moves(mechanism)) = weakness else continue
      drops = mechanism.shape(beam)
      expect drops.any(drop => drop.abs() > 1.0)
      for row in restraints(beam) {
        expect List.filled_by(5, i => row[i] * drops[i]).sum().abs() < 1e-6
      }
    }
  }
}
