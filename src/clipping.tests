import random
import ./synthetic { Blow, hammered, harmonics, recording, through_recorder, wav_of }
import ./taps
import ./wav { Sound }

// Every rate from 44.1 kHz up is searched in the same way.
fn is_clipped(samples: [F64]) -> Bool {
  (some(bottom), some(top)) = (samples.min(), samples.max()) else panic("there are samples")
  is_in(samples, 44_100, bottom, top)
}

test "one sample at full scale is clipping, on either side" {
  side = each(1.0, -1.0)
  expect is_clipped([0.0, 0.99 * side, 0.0])
  expect not is_clipped([0.0, 0.98 * side, 0.0])
}

test "three equal samples after a corner are clipping" {
  top = each(0.5, -0.5)
  expect is_clipped([0.0, top, top, top])
  expect not is_clipped([0.0, top, top, 0.0])
}

test "a quiet, rounded peak isn't clipping" {
  expect not is_clipped([96.0, 99.0, 100.0, 100.0, 100.0, 99.0].map(step => step / 32_768.0))
}

test "a faint ring on a large offset isn't clipping" {
  expect not is_clipped(recording(1_000.0, [(0.0, 0.01)]).samples.map(sample => sample + 0.5))
}

// Returns a tap on a drawn board, as a drawn recorder that clips at 0.6 would store it. `drive` is
// how many times that ceiling the tap's peak would have reached.
fn filtered_tap(seed: u32, drive: F64) -> List<F64> {
  var rng = random.new(seed)
  frequency = 300.0 * 8.0.pow(rng.float())
  Sound { rate, samples } =
    recording(frequency, [(0.0, 1.0)], [44_100, 48_000, 96_000][rng.below(3)], seed)
  gain = drive * 0.6 / (samples.map(sample => sample.abs()).max() else panic("there are samples"))
  sound = Sound { rate, samples: samples[..rate / 20].map(sample => gain * sample) }
  stored = through_recorder(sound, 0.6, cutoff: 5.0 + 95.0 * rng.float(), poles: 1 + rng.below(2))
  wav.decode(wav_of(stored)).samples
}

test "clipping shows after a high-pass filter" (seed: u32) {
  for drive in [2.0, 4.0] { expect is_clipped(filtered_tap(seed, drive)) }
}

// A few such taps are missed, which is a known limit, so these are the same in every run.
test "light and very heavy clipping both show after a high-pass filter" {
  expect is_clipped(filtered_tap(u32(each(0..50)), each(1.5, 20.0)))
}

// These are the same in every run for that reason too.
test "at any rate, clipping shows behind a filter of up to 150 Hz, and a clean tap has none" {
  rate = each(11_025, 22_050, 44_100, 48_000, 96_000)
  waves = harmonics(each(410.0, 640.0, 1_025.0), [1.0, 0.5, 0.2], 0.01)
  (cutoff, poles) = (each(30.0, 80.0, 120.0, 150.0), each(1, 2))
  for peak in [0.35, 0.8, 1.6] {
    sound = hammered(waves, [Blow { time: 0.02, push: 0.0004, peak }], rate)
    [tap] = taps.isolate(through_recorder(sound, 0.4, cutoff, poles)) else panic("there's one tap")
    expect (tap is :clipped) == (peak > 0.4)
  }
}

fn has_flat_top(samples: [F64]) -> Bool {
  extremes = [samples.min(), samples.max()]
  for at in 2..samples.size {
    is_level = samples[at - 2] == samples[at] and samples[at - 1] == samples[at]
    if is_level and extremes.has(samples[at]) { return true }
  }

  false
}

test "a high-pass filter alone doesn't look like clipping" (seed: u32) {
  for drive in [0.02, 0.3, 0.99] {
    samples = filtered_tap(seed, drive)
    expect not is_clipped(samples) or has_flat_top(samples)
  }
}

test "a top that noise has left flat counts, since light clipping looks the same" {
  expect is_clipped([5_371.0, 5_400.0, 5_400.0, 5_400.0, 5_399.0].map(step => step / 32_768.0))
}
