// A load, or a list of axles, belongs to the nearest "case" or "vehicle" line above it.
import ./statements { Statement }

pub data Block { heading: Statement, body: List<Statement> = [] }

// Gives the lines that are above the first heading, and then each heading with its own.
pub fn blocks_of(statements: [Statement]) -> (List<Statement>, List<Block>) {
  var unheaded = List<Statement>(), blocks = List<Block>()
  for statement in statements {
    if statement.keyword.topic is not :loads { continue }
    if statement.is_heading() {
      blocks.push(Block { heading: statement })
    } else if blocks.is_empty() {
      unheaded.push(statement)
    } else {
      blocks[blocks.size - 1].body.push(statement)
    }
  }

  (unheaded, blocks)
}
