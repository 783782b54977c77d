// Finds the second hit of a hammer that bounces.
//
// It lands while the board is still loud, so the sound needn't get any louder. But a ring is
// predictable and a hit isn't, so each hit shows as a burst of errors in Prony's predictor.
import ./prony { Predictor, order }
import ./taps { hit_rise, peak }

// A burst has to reach this fraction of the first hit's, which an echo doesn't, and this many times
// the median error, which noise doesn't.
const faintest_burst = 0.15
const burst_over_median = 9.0

// A burst builds up within `attack` samples, and is compared with the `memory` before those.
const attack = 6
const memory = 16

// The signal starts `order` samples before the first hit, and rings freely from `free_from` on.
// The predictor was fitted to the part from there up to `fitted_to`.
pub fn is_in(signal: [F64], free_from: Int, fitted_to: Int, predictor: Predictor) -> Bool {
  require order <= free_from and free_from + order < fitted_to <= signal.size

  // The padding lines each error up with its sample.
  errors = List.filled(order, 0.0) + predictor.errors(signal)

  // The first hit's own burst lasts for as long as the predictor can look back to it.
  settled_from = free_from + order
  fitted = errors[settled_from..fitted_to]
  median = fitted.map(error => error.abs()).sorted()[fitted.size / 2]
  threshold = max(faintest_burst * peak(errors, 0, free_from), burst_over_median * median)
  for at in free_from..settled_from {
    before = peak(errors, at - attack - memory, at - attack)
    if errors[at].abs() > max(threshold, hit_rise * before) { return true }
  }

  errors[settled_from..].any(error => error.abs() > threshold)
}
