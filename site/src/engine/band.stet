// Solves symmetric, positive definite equations in which each unknown is tied only to its near
// neighbours. The matrix is factored once, since a crossing solves it for thousands of loadings.

// No entry is further than this from the diagonal.
pub const reach = 3

pub type Factored { lower: List<List<F64>> }

// Cholesky's method. A matrix that isn't positive definite gives answers that aren't numbers.
pub fn factor(take matrix: List<List<F64>>) -> Factored {
  for row in 0..matrix.size {
    first = max(row - reach, 0)
    for column in first..=row {
      var rest = matrix[row][column]
      for k in first..column { rest -= matrix[row][k] * matrix[column][k] }
      matrix[row][column] = if column == row { rest.sqrt() } else { rest / matrix[column][column] }
    }
  }

  Factored { lower: matrix }
}

pub fn Factored.solve(self, take values: List<F64>) -> List<F64> {
  for row in 0..values.size {
    for k in max(row - reach, 0)..row { values[row] -= @lower[row][k] * values[k] }
    values[row] /= @lower[row][row]
  }

  for row in reverse 0..values.size {
    for k in row + 1..min(row + reach + 1, values.size) {
      values[row] -= @lower[k][row] * values[k]
    }

    values[row] /= @lower[row][row]
  }

  values
}
