// Thins a tap's samples to the rate that suits its board, and marks the part that's to be fitted.
import math { pi }
import ./lengthwise
import ./magnitudes { peak }
import ./offset { offset_of }
import ./prony
import ./taps { Span }
import ./wav { Sound }

// Prony's roots spread over all the frequencies that a sample rate can carry. To keep them among
// the board's tones, the ring is thinned to about this many samples for a cycle of the highest.
const samples_per_cycle = 2.6

// The low-pass filter looks this many thinned samples to each side.
const filter_reach = 12

// The fit leaves out the hit itself, but the search for a second hit starts this many thinned
// samples before the tap's span.
const lead_in = prony.order + filter_reach

// By this long after the start of its span, the hammer has left and the board rings freely.
const contact_micros = 1_500

// After thinning, this is some 60 cycles of a usual board, by when little of the ring is left.
const fitted_samples = 768

pub type ThinnedTap {
  pub readonly samples: List<F64>,
  pub readonly free_from: Int,  // The board rings freely from this sample on.
  recorded_rate: Int,
  step: Int,        // How many recorded samples were merged into each of these.
  free_delay: Int,  // In recorded samples, from the start of the span to `free_from`.
}

// The board's length is in meters. Returns none if the ring is too short for such a board.
pub fn ThinnedTap.of(sound: Sound, span: Span, length: F64) -> ThinnedTap? {
  step = try thinning_step(sound.rate, span, length)
  free_delay = sound.rate * contact_micros / 1_000_000 + filter_reach * step
  free_from = lead_in + free_delay / step
  offset = offset_of(sound.samples[span.start..span.end])
  samples = thin(sound.samples, span.start + free_delay - free_from * step, span.end, step, offset)
  if samples.size < free_from { return none }
  ThinnedTap { samples, free_from, recorded_rate: sound.rate, step, free_delay }
}

pub fn ThinnedTap.sample_rate(self) -> F64 { F64(@recorded_rate) / F64(@step) }

pub fn ThinnedTap.samples_in(self, micros: Int) -> Int {
  @recorded_rate * micros / (1_000_000 * @step)
}

// The hammer has left by here, though the filter smears its hit on to `free_from`.
pub fn ThinnedTap.released_at(self) -> Int { @free_from - filter_reach }

// Returns the position that's this long into the span, or `free_from` if that's later.
pub fn ThinnedTap.free_after(self, micros: Int) -> Int {
  @free_from + max(@recorded_rate * micros / 1_000_000 - @free_delay, 0) / @step
}

// The part of the free ring that Prony's method is given.
pub fn ThinnedTap.fitted(self) -> [F64] { @samples[@free_from..].first_items(fitted_samples) }

// The samples from the hit to the free ring. A span may begin with quiet, so the hit is taken to be
// where the sound reaches half its peak.
pub fn ThinnedTap.attack(self) -> [F64] {
  opening = @samples[lead_in..@free_from]
  loud = peak(opening, 0, opening.size) / 2.0
  hit = opening.find_where(sample => sample.abs() >= loud) else panic("the peak itself is loud")
  opening[hit..]
}

// Returns how many samples to merge into one, or none if the ring is too short for such a board.
fn thinning_step(rate: Int, span: Span, length: F64) -> Int? {
  ideal = F64(rate) / (samples_per_cycle * lengthwise.highest_overtone(length))
  step = try max(ideal, 1.0).to_int()
  if step <= (span.end - span.start) / prony.min_samples { step } else { none }
}

// Filters the samples, less their offset, and keeps the one at `first` and each `step` after it.
// Nothing is read from `end` on. The filter changes the strength of a decaying tone, but not its
// frequency or its decay.
fn thin(samples: [F64], first: Int, end: Int, step: Int, offset: F64) -> List<F64> {
  weights = low_pass(step)
  start = first - filter_reach * step

  // Before the recording begins, the sound is taken to be at rest.
  var padded = List.filled(max(-start, 0), samples[0]) + samples[min(max(start, 0), end)..end]
  for edit sample in padded { sample -= offset }

  var thinned = List<F64>()
  for at in 0..=padded.size - weights.size by step {
    thinned.push(math.dot(weights, padded[at..at + weights.size]))
  }

  thinned
}

// A sinc in a Blackman window, which cuts off at half the thinned sample rate.
fn low_pass(step: Int) -> List<F64> {
  reach = filter_reach * step
  List.filled_by(2 * reach + 1, at => {
    angle = pi * F64(at - reach) / F64(step)
    sinc = if at == reach { 1.0 } else { angle.sin() / angle }
    turn = angle / F64(filter_reach)
    sinc * (0.42 + 0.5 * turn.cos() + 0.08 * (2.0 * turn).cos()) / F64(step)
  })
}
