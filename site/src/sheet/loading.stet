// Adds up a case's loads for the sketch, so that two in one place are drawn as one.
import ../engine/beam { Mm, Stretch }
import ../engine/loads { Load }

pub data Strip { over: Stretch, intensity: F64 }

// The uniform loads as strips that don't overlap, from left to right.
pub fn strips_of(loads: [Load]) -> List<Strip> {
  spreads = loads.filter_map(load => if load is :spread(over, intensity) {
    Strip { over, intensity }
  } else {
    none
  })

  edges = spreads.flat_map(spread => [spread.over.from, spread.over.to]).sorted()
  var strips = List<Strip>()
  for i in 1..edges.size {
    over = Stretch { from: edges[i - 1], to: edges[i] }
    intensity = spreads
      .filter(it => it.over.from <= over.from and over.to <= it.over.to)
      .sum(it => it.intensity)
    if over.length() == 0 or intensity == 0.0 { continue }
    if strips.last() is some(last) and last.over.to == over.from and last.intensity == intensity {
      strips[strips.size - 1].over.to = over.to
    } else {
      strips.push(Strip { over, intensity })
    }
  }

  strips
}

pub fn forces_of(loads: [Load]) -> Map<Mm, F64> {
  var forces = Map<Mm, F64>()
  for load in loads {
    if load is :point(x, force) { forces.get_or_insert(x, 0.0) += force }
  }

  forces
}

pub fn settlements_of(loads: [Load]) -> Map<Mm, F64> {
  var drops = Map<Mm, F64>()
  for load in loads {
    if load is :settlement(x, drop) { drops.get_or_insert(x, 0.0) += drop }
  }

  drops
}
