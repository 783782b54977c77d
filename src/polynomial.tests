import random

fn has_roots(coefficients: [F64], expected: [Complex]) -> Bool {
  found = roots(coefficients) else return false
  found.size == expected.size
    and expected.all(root => found.any(other => (other - root).magnitude() < 1e-6))
}

expect has_roots([], [])
expect has_roots([-3.0, 2.0], [one, one * 2.0])
expect has_roots([0.0, 1.0], [on_unit_circle(tau / 4.0), on_unit_circle(-tau / 4.0)])
expect roots([F64.nan()]) is none

test "finds the 64 roots of unity" {
  coefficients = List.filled(63, 0.0) + [-1.0]
  expect has_roots(coefficients, List.filled_by(64, i => on_unit_circle(tau * F64(i) / 64.0)))
}

fn expect_sum_and_product(seed: u32) {
  var rng = random.new(seed)
  coefficients = List.filled_by(64, _ => rng.normal())
  found = roots(coefficients) else panic("the iteration settles")
  var sum = zero, product = one
  for root in found {
    sum += root
    product = product * root
  }

  expect (sum + one * coefficients[0]).magnitude() < 1e-6
  expect (product - one * coefficients[63]).magnitude() < 1e-6
}

test "the roots have the sum and the product that the coefficients give" (seed: u32) {
  expect_sum_and_product(seed)
}

test "a guess that's thrown far out doesn't overflow" { expect_sum_and_product(994232400) }
