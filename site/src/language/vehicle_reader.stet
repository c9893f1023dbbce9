// Reads a vehicle's axles and their spacing.
import ../engine/cases { Axle, Vehicle }
import ./blocks { Block }
import ./line { Line, Mistake, millimetres }

// This keeps a crossing's work within bounds.
const most_axles = 40

// `heading` has been read as far as the name. A vehicle that has a mistake has no axles.
pub fn read_vehicle(
  name: Str,
  heading: Line,
  block: Block,
  edit mistakes: List<Mistake>,
) -> Vehicle {
  axles = {
    heading.finish()
    read_axles(block)
  } catch mistake {
    mistakes.push(mistake)
    List<Axle>()
  }

  Vehicle { name, axles }
}

fn read_axles(block: Block) -> List<Axle> {
  var weights = List<F64>(), gaps = List<F64>()
  for statement in block.body {
    var line = copy statement.line
    match statement.keyword {
      :axles if weights.is_empty() => weights = line.amounts(:axle)
      :spacing if gaps.is_empty() => gaps = line.amounts(:spacing)
      :axles | :spacing =>
        fail statement.blame("This vehicle already has its {statement.keyword.name}.")
      else => fail statement.blame("A vehicle has only axles. Put a “case” line above this load.")
    }

    line.finish()
    if weights.size > most_axles {
      fail line.blame(1, "A vehicle can have up to {most_axles} axles.")
    }
  }

  if weights.is_empty() {
    fail block.heading.blame("This vehicle needs a line such as “axles 60 120”.")
  }

  if gaps.size != weights.size - 1 {
    wanted = "{weights.size.with_noun("axle", "axles")}, so expected {(weights.size - 1).with_noun("spacing", "spacings")}"
    fail block.body[block.body.size - 1].blame("The vehicle has {wanted}, but found {gaps.size}.")
  }

  List.filled_by(weights.size, i => Axle { weight: weights[i], behind: gaps[..i].sum(millimetres) })
}
