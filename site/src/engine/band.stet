// Solves symmetric, positive definite equations in which each unknown is tied only to its near
// neighbours. The matrix is factored once, since a crossing solves it for thousands of loadings.

// No entry is further than this from the diagonal.
pub const reach = 3

pub type Factored { lower: List<List<F64>> }

// An unknown's entry on the diagonal, times its entry in the inverse, is about how much rounding
// errors grow there. This leaves five or six true digits, of which a chain of hinged levers can
// take two.
const most_growth = 1e10

// Returns none if rounding would spoil the answers.
pub fn factor(matrix: [List<F64>]) -> Factored? {
  factored = cholesky(matrix)
  for i in 0..matrix.size {
    inverse = factored.solve(List.filled_by(matrix.size, j => if j == i { 1.0 } else { 0.0 }))
    if not (matrix[i][i] * inverse[i] <= most_growth) { return none }
  }

  factored
}

// A matrix that isn't positive definite gives answers that aren't numbers.
fn cholesky(take matrix: List<List<F64>>) -> Factored {
  for row in 0..matrix.size {
    first = max(row - reach, 0)
    for column in first..=row {
      var rest = matrix[row][column]
      for k in first..column { rest -= matrix[row][k] * matrix[column][k] }
      matrix[row][column] = if column == row { rest.sqrt() } else { rest / matrix[column][column] }
    }
  }

  Factored { lower: matrix }
}

pub fn Factored.solve(self, take values: List<F64>) -> List<F64> {
  for row in 0..values.size {
    for k in max(row - reach, 0)..row { values[row] -= @lower[row][k] * values[k] }
    values[row] /= @lower[row][row]
  }

  for row in reverse 0..values.size {
    for k in row + 1..min(row + reach + 1, values.size) {
      values[row] -= @lower[k][row] * values[k]
    }

    values[row] /= @lower[row][row]
  }

  values
}
