// Linear least squares, by the normal equations and a Cholesky factorization.
import math

// Prony's method asks for more tones than there are, so on a clean signal its columns depend on one
// another. Raising the diagonal by this fraction picks a small solution from among the many.
const ridge = 1e-10

// Returns the weights for which the sum of the columns comes closest to the target. Returns none if
// a column is all zeros or isn't finite.
pub fn solve(columns: [List<F64>], target: [F64]) -> List<F64>? {
  require columns.all(column => column.size == target.size)

  lower = try factor_normal_matrix(columns)
  var weights = List<F64>()
  for i, row in lower {
    weights.push((math.dot(columns[i], target) - math.dot(row[..i], weights)) / row[i])
  }

  for i, row in reverse lower {
    weights[i] /= row[i]
    for j in 0..i { weights[j] -= row[j] * weights[i] }
  }

  weights
}

// Returns the rows of the lower triangle L for which L Lᵀ holds the columns' dot products.
fn factor_normal_matrix(columns: [List<F64>]) -> List<List<F64>>? {
  var lower = List<List<F64>>()
  for column in columns {
    var row = List<F64>()
    for j, above in lower {
      row.push((math.dot(column, columns[j]) - math.dot(row, above[..j])) / above[j])
    }

    pivot = math.dot(column, column) * (1.0 + ridge) - math.dot(row, row)
    if not pivot.is_finite() or pivot <= 0.0 { return none }
    row.push(pivot.sqrt())
    lower.push(row)
  }

  lower
}

// Returns what's left of the target once the weighted columns are taken from it.
pub fn residual(columns: [List<F64>], weights: [F64], target: [F64]) -> List<F64> {
  var left = copy target
  for i, column in columns {
    for at, value in column { left[at] -= weights[i] * value }
  }

  left
}
