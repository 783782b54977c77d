// The complex roots of a real polynomial, by the Aberth-Ehrlich iteration.
import math { tau }

pub data Complex { real: F64, imaginary: F64 = 0.0 }

pub Complex is vector

const zero = Complex { real: 0.0 }
const one = Complex { real: 1.0 }

pub fn Complex.times(self, other: Complex) -> Complex {
  Complex {
    real: @real * other.real - @imaginary * other.imaginary,
    imaginary: @real * other.imaginary + @imaginary * other.real,
  }
}

pub fn Complex.over(self, other: Complex) -> Complex {
  self * other.conjugate() / other.squared_magnitude()
}

fn Complex.conjugate(self) -> Complex { Complex { real: @real, imaginary: -@imaginary } }
fn Complex.squared_magnitude(self) -> F64 { @real * @real + @imaginary * @imaginary }
pub fn Complex.magnitude(self) -> F64 { @squared_magnitude().sqrt() }
pub fn Complex.angle(self) -> F64 { @imaginary.atan2(@real) }

fn on_unit_circle(angle: F64) -> Complex { Complex { real: angle.cos(), imaginary: angle.sin() } }

const max_rounds = 200
const settled_step = 1e-9

// Returns the roots of zⁿ + c[0] zⁿ⁻¹ + … + c[n - 1], or none if the iteration doesn't settle.
pub fn roots(coefficients: [F64]) -> List<Complex>? {
  // A ring's roots lie near the unit circle. The offset keeps the guesses from being symmetric
  // about the real axis, where they could get stuck.
  degree = coefficients.size
  var guesses = List.filled_by(degree, i => on_unit_circle(tau * (F64(i) + 0.3) / F64(degree)))

  // No root is as far out as Cauchy's bound, and a guess that's thrown far past it would overflow.
  bound = 1.0 + (coefficients.map(coefficient => coefficient.abs()).max() else 0.0)
  for _ in 0..max_rounds {
    var is_settled = true
    for i in 0..degree {
      step = correction(coefficients, guesses, i)
      guesses[i] -= step
      distance = guesses[i].magnitude()
      if distance > bound { guesses[i] = guesses[i] * (bound / distance) }
      is_settled = is_settled and step.magnitude() < settled_step
    }

    if is_settled { return guesses }
  }

  none
}

// Newton's step for one guess, bent away from the others so that no two find the same root.
fn correction(coefficients: [F64], guesses: [Complex], index: Int) -> Complex {
  guess = guesses[index]
  var value = one, slope = zero, repulsion = zero
  for coefficient in coefficients {
    slope = slope * guess + value
    value = value * guess + Complex { real: coefficient }
  }

  for i, other in guesses {
    if i != index { repulsion += one / (guess - other) }
  }

  value / (slope - value * repulsion)
}
