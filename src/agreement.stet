// Decides whether a board's taps agree, and what they say about its stiffness if they do.

// Young's modulus along the grain. Whole numbers keep the sorting rules exact, and the limit is
// far above any wood.
pub type Megapascals = Int where 1 <= it <= 1_000_000

pub const taps_needed = 3
const agreement_percent = 2

// Sets of agreeing taps that are further apart than this can't all be right.
const conflict_percent = 10

// An overtone may be 3% out of tune, which is this much in stiffness.
const overtone_percent = 6

// The error of the tape and the scale, which is the same for every tap and so isn't in the spread.
const allowance_percent = 3

// A summary of the taps that agree.
pub data Estimate { taps: Size, lowest: Megapascals, median: Megapascals, highest: Megapascals }

pub type Consensus = agreed(Estimate) | too_few | conflicting | overtones

// The two ends of the uncertainty, in megapascals. Each is rounded outward.
pub fn Estimate.at_least(self) -> Int {
  claim result * 100 <= @lowest * 97 < (result + 1) * 100

  @lowest * (100 - allowance_percent) / 100
}

pub fn Estimate.at_most(self) -> Int {
  claim (result - 1) * 100 < @highest * 103 <= result * 100

  (@highest * (100 + allowance_percent)).ceil_div(100)
}

pub fn Estimate.spread_percent(self) -> F64 { 100.0 * F64(@highest - @lowest) / F64(@lowest) }

// Whether `low` is one of the readings, and at least three lie between it and 2% above it.
pub spec fn three_agree_from(readings: [Megapascals], low: Megapascals) -> Bool {
  readings.has(low) and readings.count(other => low <= other and other * 100 <= low * 102) >= 3
}

// Whether `reading` is one of any three readings that are all within 2% of their lowest.
pub spec fn agrees(readings: [Megapascals], reading: Megapascals) -> Bool {
  readings.has(reading) and any low in readings {
    three_agree_from(readings, low) and low <= reading and reading * 100 <= low * 102
  }
}

// Whether the readings that agree span more than 10%.
pub spec fn conflict(readings: [Megapascals]) -> Bool {
  any low in readings {
    any high in readings {
      agrees(readings, low) and agrees(readings, high) and high * 10 > low * 11
    }
  }
}

// Whether a reading that agrees is within 6% of four or nine times another reading.
pub spec fn may_be_overtones(readings: [Megapascals]) -> Bool {
  any high in readings {
    agrees(readings, high) and any low in readings {
      376 * low <= 100 * high <= 424 * low or 846 * low <= 100 * high <= 954 * low
    }
  }
}

// Whether the estimate holds the number of readings that agree, and their lowest, highest and
// median. The median of an even number is the lower middle one.
pub spec fn Estimate.summarizes(self, readings: [Megapascals]) -> Bool {
  kept = readings.filter(reading => agrees(readings, reading))
  @taps == kept.size
    and kept.has(@lowest)
    and kept.has(@median)
    and kept.has(@highest)
    and kept.all(reading => @lowest <= reading <= @highest)
    and 2 * kept.count(reading => reading < @median) < @taps
    and 2 * kept.count(reading => reading > @median) <= @taps
}

fn is_just_above(reading: Megapascals, low: Megapascals) -> Bool {
  low <= reading and reading * 100 <= low * (100 + agreement_percent)
}

// Stiffness goes as the square of the pitch.
fn is_harmonic(reading: Megapascals, harmonic: Int, low: Megapascals) -> Bool {
  expected = harmonic * harmonic * low
  (reading - expected).abs() * 100 <= expected * overtone_percent
}

// Returns each reading that belongs to a set of three or more that all agree with one another.
fn agreeing(readings: [Megapascals]) -> List<Megapascals> {
  claim result == readings.filter(reading => agrees(readings, reading))

  lows = readings.filter(low => readings.count(other => is_just_above(other, low)) >= taps_needed)
  readings.filter(reading => lows.any(low => is_just_above(reading, low)))
}

pub fn consensus(readings: [Megapascals]) -> Consensus {
  // There are too few only if no three taps agree.
  claim if result is :too_few {
    every low in readings { not three_agree_from(readings, low) }
  }

  // They conflict exactly when the taps that agree span more than 10%.
  claim (result is :conflicting) == conflict(readings)

  claim (result is :overtones) == (may_be_overtones(readings) and not conflict(readings))

  // An estimate starts from three taps that agree, and no three agree on anything lower.
  claim if result is :agreed(estimate) {
    three_agree_from(readings, estimate.lowest) and every low in readings {
      if three_agree_from(readings, low) { estimate.lowest <= low }
    }
  }

  claim if result is :agreed(estimate) { estimate.lowest <= estimate.median <= estimate.highest }
  claim if result is :agreed(estimate) { estimate.summarizes(readings) and estimate.taps >= 3 }

  kept = agreeing(readings).sorted()
  if kept.is_empty() { return :too_few }

  (lowest, highest) = (kept[0], kept[kept.size - 1])
  if highest * 100 > lowest * (100 + conflict_percent) { return :conflicting }

  // The supports can muffle the true vibration in most taps, so one that shows it is no stray.
  if kept.any(high => readings.any(low => is_harmonic(high, 2, low) or is_harmonic(high, 3, low))) {
    return :overtones
  }

  middle = (kept.size - 1) / 2
  proof splits_at(kept, middle)

  // The three that agree with the lowest are among those kept.
  prove three_agree_from(readings, lowest)
  prove readings.count(other => lowest <= other and other * 100 <= lowest * 102)
    <= readings.count(reading => agrees(readings, reading))
  :agreed(Estimate { taps: kept.size, lowest, median: kept[middle], highest })
}

proof fn splits_at(rising: [Megapascals], at: Int) {
  require 0 <= at < rising.size
  require every j in 0..rising.size {
    every i in 0..j { rising[i] <= rising[j] }
  }

  claim rising.count(reading => reading < rising[at]) <= at
  claim rising.count(reading => reading > rising[at]) < rising.size - at

  // Nothing lower comes after it.
  prove rising[at..].count(reading => reading < rising[at]) == 0

  // Nothing higher comes before it.
  prove rising[..at + 1].count(reading => reading > rising[at]) == 0
}
