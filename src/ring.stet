// Measures the frequency of the lengthwise vibration in each tap of a recording.
import math { pi }
import ./bounce
import ./lengthwise
import ./magnitudes { peak }
import ./offset { offset_of }
import ./prony { Predictor }
import ./taps { Span }
import ./wav { Sound }

// What came of one tap. It's unclear if it was cleanly hit, but has no lengthwise vibration that
// can be identified.
pub type Reading = hertz(F64) | clipped | double_hit | unclear

// Returns a reading for each tap on a board of this length, in meters.
pub fn readings(sound: Sound, length: F64) -> List<Reading> {
  taps.isolate(sound).map(tap => match tap {
    :ring(span) => measure(sound, span, length)
    :clipped => :clipped
    :double_hit => :double_hit
  })
}

// By this long after the start of its span, the hammer has left and the board rings freely.
const contact_micros = 1_500

// A soft mallet can go on pushing for about this long.
const rebound_micros = 4_000

// Most of a dull bounce's push is within this long of its middle. On a long board, the blur needs
// this many thinned samples to leave out the overtones.
const blur_micros = 350
const min_blur_reach = 7

// After thinning, this is some 60 cycles of a usual board, by when little of the ring is left.
const fitted_samples = 768

fn measure(sound: Sound, span: Span, length: F64) -> Reading {
  step = thinning_step(sound.rate, span, length) else return :unclear
  free_from = span.start + sound.rate * contact_micros / 1_000_000 + filter_reach * step

  // The fit leaves out the hit itself, but the search for a second hit starts before it.
  before_span = prony.order + filter_reach
  lead_in = before_span + (free_from - span.start) / step
  offset = offset_of(sound.samples[span.start..span.end])
  thinned = thin(sound.samples, free_from - lead_in * step, span.end, step, offset)
  if thinned.size < lead_in { return :unclear }

  signal = thinned[lead_in..].first_items(fitted_samples)
  predictor = Predictor.fit(signal) else return :unclear

  // A short board's fit covers only some 17 ms, and its ring can hide a second hit for far longer.
  double_hit_samples = sound.rate * taps.double_hit_millis / (1_000 * step)
  searched = thinned.first_items(lead_in + max(signal.size, double_hit_samples))
  rebound_from = span.start + sound.rate * rebound_micros / 1_000_000
  sample_rate = F64(sound.rate) / F64(step)
  marks = bounce.Marks {
    released_at: lead_in - filter_reach,
    free_from: lead_in,
    rebound_from: lead_in + max(rebound_from - free_from, 0) / step,
    fitted_to: lead_in + signal.size,
    blur_reach: max(sound.rate * blur_micros / (1_000_000 * step), min_blur_reach),
    sample_rate,
  }

  if bounce.is_in(searched, marks, predictor) { return :double_hit }

  attack = from_hit(thinned[before_span..lead_in])
  tones = predictor.tones(attack, signal, sample_rate) else return :unclear
  :hertz(lengthwise.fundamental(tones, length) else return :unclear)
}

// Leaves out the quiet that a span may begin with, up to where the sound reaches half its peak.
fn from_hit(samples: [F64]) -> [F64] {
  loud = peak(samples, 0, samples.size) / 2.0
  hit = samples.find_where(sample => sample.abs() >= loud) else panic("the peak itself is loud")
  samples[hit..]
}

// Prony's roots spread over all the frequencies that a sample rate can carry. To keep them among
// the board's tones, the ring is thinned to about this many samples for a cycle of the highest.
const samples_per_cycle = 2.6

// The low-pass filter looks this many thinned samples to each side.
const filter_reach = 12

// Returns how many samples to merge into one, or none if the ring is too short for such a board.
fn thinning_step(rate: Int, span: Span, length: F64) -> Int? {
  ideal = F64(rate) / (samples_per_cycle * lengthwise.highest_overtone(length))
  step = try max(ideal, 1.0).to_int()
  if step <= (span.end - span.start) / prony.min_samples { step } else { none }
}

// Filters the samples, less their offset, and keeps the one at `first` and each `step` after it.
// Nothing is read from `end` on. The filter changes the strength of a decaying tone, but not its
// frequency or its decay.
fn thin(samples: [F64], first: Int, end: Int, step: Int, offset: F64) -> List<F64> {
  weights = low_pass(step)
  start = first - filter_reach * step

  // Before the recording begins, the sound is taken to be at rest.
  var padded = List.filled(max(-start, 0), samples[0]) + samples[min(max(start, 0), end)..end]
  for edit sample in padded { sample -= offset }

  var thinned = List<F64>()
  for at in 0..=padded.size - weights.size by step {
    thinned.push(math.dot(weights, padded[at..at + weights.size]))
  }

  thinned
}

// A sinc in a Blackman window, which cuts off at half the thinned sample rate.
fn low_pass(step: Int) -> List<F64> {
  reach = filter_reach * step
  List.filled_by(2 * reach + 1, at => {
    angle = pi * F64(at - reach) / F64(step)
    sinc = if at == reach { 1.0 } else { angle.sin() / angle }
    turn = angle / F64(filter_reach)
    sinc * (0.42 + 0.5 * turn.cos() + 0.08 * (2.0 * turn).cos()) / F64(step)
  })
}
