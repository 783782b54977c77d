// Measures how large a stretch of samples, levels or errors gets.

// Returns the largest magnitude among the values from `from` up to `to`. The range may run past
// either end, where there's silence.
pub fn peak(values: [F64], from: Int, to: Int) -> F64 {
  var highest = 0.0
  for at in max(from, 0)..min(to, values.size) { highest = max(highest, values[at].abs()) }
  highest
}

expect peak([1.0, -3.0, 2.0], 0, 1) == 1.0
expect peak([1.0, -3.0, 2.0], -5, 9) == 3.0
expect peak([1.0, -3.0, 2.0], 3, 9) == 0.0
