import random
import ./benches { Bench, draw_board, draw_hit, draw_rate, rings_at }
import ./magnitudes { peak }
import ./synthetic {
  Blow, Wave, add_ring, hammered, harmonics, noise, recording, recording_of, rising_harmonics,
  through_recorder, with_offset,
}

fn expect_drawn_board_measured(seed: u32) {
  var rng = random.new(seed)
  (length, frequency) = draw_board(edit rng, (0.6, 6.0), (2_100.0, 6_900.0))
  rate = draw_rate(edit rng)
  hit = (0.02 * rng.float(), 0.1 + rng.float())
  expect rings_at(recording(frequency, [hit], rate, seed), length, frequency)
}

// The energy of a decaying sine, but for a factor that's the same for all.
fn Wave.energy(self) -> F64 { @amplitude * @amplitude / (@frequency * @damping_ratio) }

type Strike = clean | faint | muffled | bounced | scraped | too_loud | clipped_and_filtered

fn Strike.sound(self, frequency: F64, seed: u32) -> Sound {
  clean = recording(frequency, [(0.01, 0.7)], 44_100, seed)
  match self {
    :clean => clean
    :faint => recording(frequency, [(0.01, 0.05)], 44_100, seed)
    :muffled => {
      waves = harmonics(frequency / 2.0, [0.004, 0.03, 0.0, 0.025], 0.008)
      recording_of(waves, [(0.01, 1.0)], seed: seed)
    }
    :bounced => recording(frequency, [(0.01, 0.5), (0.02, 0.3)], 44_100, seed)
    :scraped => {
      var sound = recording(frequency, [(0.01, 0.02)], 44_100, seed)
      for at, hiss in noise(4_000, 0.02, seed +% 1) { sound.samples[441 + at] += hiss }
      sound
    }
    :too_loud => {
      gain = 0.995 / peak(clean.samples, 0, clean.samples.size)
      Sound { rate: clean.rate, samples: clean.samples.map(sample => gain * sample) }
    }
    :clipped_and_filtered => through_recorder(clean, ceiling: 0.15, cutoff: 60.0, poles: 1)
  }
}

test "measures boards of any length and speed to 0.1%" (seed: u32) {
  expect_drawn_board_measured(seed)
}

// A few such taps in 1,000 are lost, which is a known limit, so these are the same in every run.
test "a tap of 0.2 to 0.6 ms is measured on any board, though its high harmonics are loudest" {
  seed = u32(each(0..100))
  var rng = random.new(seed)
  (length, frequency) = draw_board(edit rng, (1.2, 6.1), (2_100.0, 6_000.0))
  blow = draw_hit(edit rng, peak: 0.6)
  rate = [11_025, 44_100, 48_000, 96_000][rng.below(4)]
  sound = hammered(rising_harmonics(frequency, rng.between(4, 16)), [blow], rate, seed)
  expect readings(sound, length) is [:hertz(found)]
    and (found / frequency).powi(2).is_near(1.0, 0.01)
}

test "measures a ring that has no noise at all" (step: u8) {
  frequency = 450.0 + 3.0 * F64(step)
  var samples = List.filled(9_000, 0.0)
  waves = [Wave { frequency, amplitude: 0.3 }, Wave { frequency: 2.0 * frequency, amplitude: 0.5 }]
  add_ring(edit samples, 44_100.0, 500, waves)
  expect rings_at(Sound { rate: 44_100, samples }, 2.4, frequency)
}

test "a ring that fills a tightly trimmed recording isn't taken for a buzz" {
  (frequency, lead_in) = (each(450.0, 700.0, 1_300.0), each(0.012, 0.019, 0.025))
  var sound =
    recording_of(harmonics(frequency, [0.3, 0.15, 0.07], each(0.002, 0.01)), [(lead_in, 1.0)])
  sound.samples.truncate(each(3_000, 4_400))
  expect rings_at(sound, 2.5, frequency)
}

test "the hammer's own high ping doesn't fold down among the board's tones" {
  var sound = recording(1_000.0, [(0.1, 0.3)], 48_000)
  add_ring(edit sound.samples, 48_000.0, 4_800, [
    Wave { frequency: 10_990.0, amplitude: 0.6, damping_ratio: 0.001 },
  ])
  expect rings_at(sound, 2.4, 1_000.0)
}

// A few taps in 1,000 are misjudged behind a filter, which is a known limit, so the benches are the
// same in every run.
test "a clean tap is measured behind any low-cut filter of up to 150 Hz" {
  Bench.drawn(u32(each(0..200))).expect_measured()
}

test "a sharp tap, whose high harmonics are loudest, is measured behind a low-cut filter" {
  var bench = Bench.drawn(u32(each(0..100)))
  bench.waves = rising_harmonics(bench.frequency, 6)

  // This one's tail leaves a thud at a third of its 322 Hz, as a rotten board would.
  if bench.seed == 71 { expect bench.readings([]) == [:unclear] } else { bench.expect_measured() }
}

test "loud even harmonics aren't read an octave high if an odd one has 1% of them" (seed: u32) {
  var rng = random.new(seed)
  (length, frequency) = draw_board(edit rng, (1.2, 4.9), (1_500.0, 3_500.0))
  var amplitudes = [0.0, 0.3, 0.0, 0.15, 0.0, 0.05 * rng.float()]
  amplitudes[2 * rng.below(3)] = 0.01 + 0.04 * rng.float()
  waves = harmonics(frequency, amplitudes, 0.004 + 0.016 * rng.float())
  sound = recording_of(waves, [(0.01, 1.0)], seed: seed)

  // Hiss moves the share that's measured by a few parts in a hundred.
  share = [0, 2, 4].sum(i => waves[i].energy()) / [1, 3, 5].sum(i => waves[i].energy())
  if share >= 0.0105 { expect readings(sound, length) == [:unclear] }
  if share <= 0.0095 { expect rings_at(sound, length, 2.0 * frequency) }
}

test "no overtone is read as the pitch, however the supports damp the rest" (seed: u32) {
  var rng = random.new(seed)
  spared = 2 + rng.below(2)
  (length, frequency) = draw_board(edit rng, (1.2, 4.9), (2_000.0, 7_000.0 / F64(spared)))
  var waves = harmonics(frequency, [0.3, 0.2, 0.12, 0.08, 0.05, 0.05], 0.004 + 0.012 * rng.float())

  // Much past a damping ratio of 0.16, a tone is over before the fit begins.
  muffled = 0.02 + 0.14 * rng.float()
  for i in 0..waves.size {
    if (i + 1) % spared != 0 { waves[i].damping_ratio = muffled }
  }

  [reading] =
    readings(recording_of(waves, [(0.01, 1.0)], seed: seed), length) else panic("there's one tap")
  if reading is :hertz(found) { expect (found / frequency - 1.0).abs() < 0.005 }
}

test "no overtone of a sharp tap is read as the pitch, however faint the rest are" (seed: u32) {
  var rng = random.new(seed)
  spared = 2 + rng.below(2)
  (length, frequency) = draw_board(edit rng, (2.4, 6.1), (2_000.0, 7_000.0 / F64(spared)))
  var waves = rising_harmonics(frequency, 12)

  // Much under this, they're lost in the hiss.
  gain = 0.03.pow(rng.float())
  for i in 0..waves.size {
    if (i + 1) % spared != 0 { waves[i].amplitude *= gain }
  }

  sound = hammered(waves, [Blow { time: 0.02, push: 0.0002 + 0.0004 * rng.float() }], seed: seed)
  [reading] = readings(sound, length) else panic("there's one tap")
  if reading is :hertz(found) { expect (found / frequency).is_near(1.0, 0.005) }
}

test "behind a low-cut filter, no overtone is read as the pitch" {
  var bench = Bench.drawn(u32(each(0..50)))
  (spared, speed) = each((2, 3_200.0), (3, 2_200.0))
  (gain, damping_ratio) = each((0.1, 0.01), (1.0, 0.05), (1.0, 0.12))
  frequency = speed / (2.0 * bench.length)
  bench.waves = harmonics(frequency, [0.3, 0.2, 0.12, 0.08, 0.05, 0.05], 0.01)
  for i, edit wave in bench.waves {
    if (i + 1) % spared != 0 {
      wave = Wave { ..wave, amplitude: gain * wave.amplitude, damping_ratio }
    }
  }

  [reading] = bench.readings([]) else panic("there's one tap")
  if reading is :hertz(found) { expect (found / frequency).is_near(1.0, 0.005) }
}

test "a lone trace is weighed by all its energy, however quickly or slowly it dies" {
  ring = harmonics(1_000.0, [0.3, 0.15, 0.07], 0.008)
  (frequency, damping_ratio) = each(
    (335.0, 0.002),
    (335.0, 0.1),
    (505.0, 0.0015),
    (505.0, 0.008),
    (505.0, 0.05),
    (505.0, 0.15),
    (1_490.0, 0.002),
    (1_490.0, 0.05),
    (2_510.0, 0.008),
    (2_510.0, 0.04),
  )
  (time, share) = (each(0.01, 0.0106), each(0.008, 0.012))
  full = Wave { frequency, amplitude: 1.0, damping_ratio }
  amplitude = (share * ring.sum(wave => wave.energy()) / full.energy()).sqrt()
  sound = recording_of(ring + [Wave { ..full, amplitude }], [(time, 1.0)])
  if share < 0.01 {
    expect rings_at(sound, 2.5, 1_000.0)
  } else {
    expect readings(sound, 2.5) == [:unclear]
  }
}

test "a hum at half or a third of the pitch is ignored" (seed: u32) {
  var rng = random.new(seed)
  (hum, frequency) = each((150.0, 450.0), (180.0, 540.0), (360.0, 1_080.0), (300.0, 600.0))
  level = 0.05 * 0.01.pow(rng.float())
  var sound =
    recording_of(harmonics(frequency, [0.3, 0.15, 0.07], 0.008), [(0.03, 1.0)], seed: seed)
  add_ring(edit sound.samples, 44_100.0, 0, harmonics(hum, [level], 0.0))
  expect rings_at(sound, 2.5, frequency)
}

test "the false tones that an echo leaves aren't taken for odd harmonics" {
  sound = recording(500.0, [(0.01, 1.0), (each(0.015, 0.0155, 0.016), 0.12)], 44_100)
  expect readings(sound, 4.0) is [:hertz(frequency)] and (frequency - 500.0).abs() < 1.0
}

test "a burst of noise is unclear" (seed: u32) {
  var samples = noise(6_000, 0.0005, seed)
  for at, sample in noise(3_000, 0.2, seed +% 1) {
    samples[1_000 + at] += sample * (-F64(at) / 100.0).exp()
  }

  expect readings(Sound { rate: 22_050, samples }, 2.4) == [:unclear]
}

test "a ring that's cut off is unclear" {
  var sound = recording(1_000.0, [(0.1, 1.0)])
  sound.samples.truncate(each(2_210, 2_410))
  expect readings(sound, 2.4) == [:unclear]
}

test "a ring that doesn't suit the length is unclear" {
  expect readings(recording(1_000.0, [(0.1, 1.0)]), each(1e-300, 0.24, 24.0, 1e300)) == [:unclear]
}

test "clicks and steps give no frequency, at any rate or size" (seed: u32) {
  var rng = random.new(seed)
  var samples = List.filled(rng.below(3_000) + 1, 0.0)
  for _ in 0..rng.below(4) {
    start = rng.below(samples.size)
    end = if rng.chance(0.5) { start + 1 } else { samples.size }
    level = [0.5, -0.01, 3e38][rng.below(3)]
    for edit sample in samples[start..end] { sample += level }
  }

  rate = [1, 1_001, 3_000, 8_000, 44_100, 0xffff_ffff][rng.below(6)]
  length = [1e-9, 0.3, 2.4, 12.0][rng.below(4)]
  expect readings(Sound { rate, samples }, length).all(reading => reading is not :hertz(_))
}

test "bad taps give no frequency" {
  sound = recording(1_000.0, [(0.1, 3.0), (0.4, 1.0), (0.5, 1.0)])
  expect readings(sound, 2.4) == [:clipped, :double_hit]
}

test "a steady offset changes the reading of no kind of tap" (seed: u32) {
  var rng = random.new(seed)
  (length, pitch) = draw_board(edit rng, (1.2, 4.9), (4_000.0, 6_800.0))
  sound = each(Strike.all).sound(pitch, seed)
  expected = readings(sound, length)
  for offset in [0.5 * 0.002.pow(rng.float()), -0.5 * rng.float()] {
    found = readings(with_offset(sound, offset), length)
    if (found, expected) is ([:hertz(frequency)], [:hertz(unshifted)]) {
      expect frequency.is_near(unshifted, 1e-3)
    } else {
      expect found == expected
    }
  }
}

test "clipping that's too light to show after a filter doesn't move the pitch" (seed: u32) {
  var rng = random.new(seed)
  (length, frequency) = draw_board(edit rng, (1.2, 4.9), (3_000.0, 6_000.0))
  loud = recording(frequency, [(0.01, 1.1 + 0.5 * rng.float())], 44_100, seed)
  sound = through_recorder(loud, ceiling: 0.6, cutoff: 20.0, poles: 1 + rng.below(2))
  expect readings(sound, length) == [:clipped] or rings_at(sound, length, frequency)
}

test "a deep ring isn't clipped, though undoing a strong filter would flatten its crest" {
  expect_drawn_board_measured(7)
}

test "two loud hits aren't clipped, though undoing a filter would open a gap between them" {
  waves = harmonics(1_376.64, [0.3, 0.15, 0.07], 0.01314)
  sound = recording_of(waves, [(0.01, 1.0), (0.067012, 0.8407)], 96_000, 65)
  expect readings(sound, 2.2327) == [:double_hit]
}

test "a slowly dying ring isn't clipped, though its cycle is nearly a whole number of samples" {
  waves = harmonics(1_921.891, [0.3, 0.15, 0.07], 0.0021053)
  expect rings_at(recording_of(waves, [(0.01, 1.0)], 48_000, 270322428), 0.69, 1_921.891)
}
