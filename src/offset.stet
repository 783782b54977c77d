// Finds the steady offset that a recorder adds to every sample.

// Returns the level that the sound swings about, or 0 if there are no samples. A plain mean would
// be moved by the hit and by any cycle that's cut short, so this one fades out toward both ends.
pub fn offset_of(samples: [F64]) -> F64 {
  if samples.is_empty() { return 0.0 }

  var sum = 0.0, total_weight = 0.0
  for at, sample in samples {
    taper = F64(at + 1) * F64(samples.size - at)
    weight = taper * taper
    sum += weight * sample
    total_weight += weight
  }

  sum / total_weight
}
