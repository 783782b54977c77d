import random

test "fits a line to three points" {
  weights = solve([[1.0, 1.0, 1.0], [0.0, 1.0, 2.0]], [6.0, 0.0, 0.0]) else panic("it's solvable")
  expect weights[0].is_near(5.0, 1e-6) and weights[1].is_near(-3.0, 1e-6)
}

test "equal columns share the weight" {
  weights = solve([[1.0, 2.0], [1.0, 2.0]], [2.0, 4.0]) else panic("the ridge makes it solvable")
  expect weights.all(weight => weight.is_near(1.0, 1e-4))
}

expect solve([[0.0, 0.0]], [1.0, 2.0]) is none
expect solve([[F64.nan(), 1.0]], [1.0, 2.0]) is none

test "the residual is at right angles to every column" (seed: u32) {
  var rng = random.new(seed)
  columns = List.filled_by(rng.below(10), _ => List.filled_by(30, _ => rng.normal()))
  target = List.filled_by(30, _ => rng.normal())
  weights = solve(columns, target) else panic("no column is zero")
  left = residual(columns, weights, target)
  expect columns.all(column => math.dot(column, left).abs() < 1e-6)
}
