// Tells whether a tap was clipped, even if the sound was turned down or filtered afterward.
import ./offset { offset_of }

const full_scale = 0.99

// The samples run from the hit to the end of its ring, and lie between `bottom` and `top`.
pub fn is_in(samples: [F64], rate: Int, bottom: F64, top: F64) -> Bool {
  offset = offset_of(samples)
  centered = samples.map(sample => sample - offset)
  [bottom, top].any(extreme => {
    // The offset may have been added before the sound met full scale, or after.
    max(extreme.abs(), (extreme - offset).abs()) >= full_scale
      or is_flat_at(samples, extreme)
      or droops_from(centered, rate, extreme - offset)
  })
}

// A rounded peak can also have three equal samples, but only if it's so gentle that the sample
// before them is within a few 16-bit steps.
const sharp_corner = 8.0 / 32_768.0

// A flat top below full scale means that the sound was clipped and then turned down.
fn is_flat_at(samples: [F64], level: F64) -> Bool {
  for at in 1..samples.size - 2 {
    is_flat = samples[at..at + 3].all(sample => sample == level)
    if is_flat and (samples[at - 1] - level).abs() > sharp_corner { return true }
  }

  false
}

// A high-pass filter makes a flat top droop by a fraction of its height in each sample. These steps
// reach 3.2%, which at `droop_rate` is a cutoff of 150 Hz or more. At a lower rate, they're
// stretched to reach the same cutoff.
const droop_step = 0.0004
const droop_steps = 80
const droop_rate = 44_100.0

// Undoing the wrong filter can bend the crests into any shape, but moves them further than this.
const max_shift = 0.6

// Whether the crests were flat before a recorder's high-pass filter tilted them. The filter isn't
// known, so this tries undoing each one that it could be.
fn droops_from(samples: [F64], rate: Int, extreme: F64) -> Bool {
  crests = first_crests(samples, extreme)
  stretch = max(droop_rate / F64(rate), 1.0)
  for step in 0..=droop_steps {
    droop = F64(step) * droop_step * stretch
    for slope in Slope.all {
      if crests.any(sample => sample.loss(droop, slope).abs() > max_shift) { continue }
      if piles_up(crests.map(sample => sample.level + sample.loss(droop, slope))) { return true }
    }
  }

  false
}

// To undo a filter, add back the sound's running sum, and for a steeper one the sum of that sum.
// Every Butterworth filter of two or more poles gives that second sum the same weight.
table Slope   | second_weight: F64 {
  one_pole    | 0.0
  butterworth | 0.5
}

// A loud sample, with the running sums of all that came before it. The tap's extreme is 1.
data CrestSample { level: F64, sum: F64, sum_of_sums: F64 }

// How much such a filter would have taken from the sample.
fn CrestSample.loss(self, droop: F64, slope: Slope) -> F64 {
  droop * @sum + slope.second_weight * droop * droop * @sum_of_sums
}

// A crest is a run of samples above this fraction of the extreme, and the one that ends it.
const crest_level = 0.7

// The crests before the first to reach this fraction are too far under any ceiling to count.
const first_crest_level = 0.9

// A ring is loudest at its start, and the error of undoing a filter grows from there. So the search
// ends with the crest that reaches either of the first two limits. The third cuts short a crest
// that goes on and on, as a slow drift gives.
const enough_crests = 6
const enough_samples = 48
const max_samples = 512

fn first_crests(samples: [F64], extreme: F64) -> List<CrestSample> {
  if extreme == 0.0 { return [] }

  var found = List<CrestSample>(), crests = 0, sum = 0.0, sum_of_sums = 0.0, previous = 0.0
  for sample in samples {
    level = sample / extreme
    if max(level, previous) > crest_level { found.push(CrestSample { level, sum, sum_of_sums }) }
    if found.size == max_samples { break }
    if level <= crest_level < previous {
      if found.any(each => each.level > first_crest_level) { crests += 1 } else { found.clear() }
      if crests == enough_crests or found.size >= enough_samples { break }
    }

    previous = level
    sum += level
    sum_of_sums += sum
  }

  found
}

// These trade light clipping that's missed against clean taps that are discarded. In made-up sound,
// they discard under one clean tap in a thousand.
const smallest_pile = 8
const gap_over_thickness = 9.0
const min_thickness = 0.002
const max_thickness = 0.04

// If a cycle is nearly a whole number of samples, the top two of each crest can line up by chance.
// So a pile that's no bigger than that needs a wider gap.
const gap_over_small_pile = 13.0

// Whether the highest levels lie together under a ceiling, with next to none just below them. The
// levels of rounded crests that die away thin out toward the top instead.
fn piles_up(take levels: List<F64>) -> Bool {
  levels.sort_by(level => -level)
  for size in smallest_pile..levels.size {
    thickness = max(levels[0] - levels[size - 1], min_thickness)
    if thickness > max_thickness { break }

    // A few samples fall in the gap, on their way to the ceiling and back.
    below = levels[min(size + size / 4, levels.size - 1)]
    margin = if size <= 2 * enough_crests { gap_over_small_pile } else { gap_over_thickness }
    if levels[size - 1] - below > margin * thickness { return true }
  }

  false
}
