import random
import ./magnitudes { peak }
import ./synthetic {
  Blow, Wave, add_ring, hammered, harmonics, noise, recording, recording_of, rising_harmonics,
  through_recorder, with_offset,
}

fn rings_at(sound: Sound, length: F64, expected: F64) -> Bool {
  readings(sound, length) is [:hertz(frequency)] and (frequency / expected - 1.0).abs() < 0.001
}

fn expect_drawn_board_measured(seed: u32) {
  var rng = random.new(seed)
  length = 0.6 + 5.4 * rng.float()
  frequency = (2_100.0 + 4_800.0 * rng.float()) / (2.0 * length)
  rate = [44_100, 48_000, 96_000][rng.below(3)]
  hit = (0.02 * rng.float(), 0.1 + rng.float())
  expect rings_at(recording(frequency, [hit], rate, seed), length, frequency)
}

test "measures boards of any length and speed to 0.1%" (seed: u32) {
  expect_drawn_board_measured(seed)
}

test "a deep ring isn't clipped, though undoing a strong filter would flatten its crest" {
  expect_drawn_board_measured(7)
}

// A few such taps in 1,000 are lost, which is a known limit, so these are the same in every run.
test "a tap of 0.2 to 0.6 ms is measured on any board, though its high harmonics are loudest" {
  seed = u32(each(0..100))
  var rng = random.new(seed)
  length = 1.2 + 4.9 * rng.float()
  frequency = (2_100.0 + 3_900.0 * rng.float()) / (2.0 * length)
  blow = Blow { time: 0.02 + 0.001 * rng.float(), push: 0.0002 + 0.0004 * rng.float() }
  rate = [11_025, 44_100, 48_000, 96_000][rng.below(4)]
  sound = hammered(rising_harmonics(frequency, rng.between(4, 16)), [blow], rate, seed)
  expect readings(sound, length) is [:hertz(found)]
    and (found / frequency).powi(2).is_near(1.0, 0.01)
}

test "the hammer's own high ping doesn't fold down among the board's tones" {
  var sound = recording(1_000.0, [(0.1, 0.3)], 48_000)
  add_ring(edit sound.samples, 48_000.0, 4_800, [
    Wave { frequency: 10_990.0, amplitude: 0.6, damping_ratio: 0.001 },
  ])
  expect rings_at(sound, 2.4, 1_000.0)
}

// The energy of a decaying sine, but for a factor that's the same for all.
fn Wave.energy(self) -> F64 { @amplitude * @amplitude / (@frequency * @damping_ratio) }

test "loud even harmonics aren't read an octave high if an odd one has 1% of them" (seed: u32) {
  var rng = random.new(seed)
  length = 1.2 + 3.7 * rng.float()
  frequency = (1_500.0 + 2_000.0 * rng.float()) / (2.0 * length)
  var amplitudes = [0.0, 0.3, 0.0, 0.15, 0.0, 0.05 * rng.float()]
  amplitudes[2 * rng.below(3)] = 0.01 + 0.04 * rng.float()
  waves = harmonics(frequency, amplitudes, 0.004 + 0.016 * rng.float())
  sound = recording_of(waves, [(0.01, 1.0)], seed: seed)

  // Hiss moves the share that's measured by a few parts in a hundred.
  share = [0, 2, 4].sum(i => waves[i].energy()) / [1, 3, 5].sum(i => waves[i].energy())
  if share >= 0.0105 { expect readings(sound, length) == [:unclear] }
  if share <= 0.0095 { expect rings_at(sound, length, 2.0 * frequency) }
}

test "no overtone is read as the pitch, however the supports damp the rest" (seed: u32) {
  var rng = random.new(seed)
  spared = 2 + rng.below(2)
  length = 1.2 + 3.7 * rng.float()
  frequency = (2_000.0 + (7_000.0 / F64(spared) - 2_000.0) * rng.float()) / (2.0 * length)
  var waves = harmonics(frequency, [0.3, 0.2, 0.12, 0.08, 0.05, 0.05], 0.004 + 0.012 * rng.float())

  // Much past a damping ratio of 0.16, a tone is over before the fit begins.
  muffled = 0.02 + 0.14 * rng.float()
  for i in 0..waves.size {
    if (i + 1) % spared != 0 { waves[i].damping_ratio = muffled }
  }

  [reading] =
    readings(recording_of(waves, [(0.01, 1.0)], seed: seed), length) else panic("there's one tap")
  if reading is :hertz(found) { expect (found / frequency - 1.0).abs() < 0.005 }
}

test "no overtone of a sharp tap is read as the pitch, however faint the rest are" (seed: u32) {
  var rng = random.new(seed)
  spared = 2 + rng.below(2)
  length = 2.4 + 3.7 * rng.float()
  frequency = (2_000.0 + (7_000.0 / F64(spared) - 2_000.0) * rng.float()) / (2.0 * length)
  var waves = rising_harmonics(frequency, 12)

  // Much under this, they're lost in the hiss.
  gain = 0.03.pow(rng.float())
  for i in 0..waves.size {
    if (i + 1) % spared != 0 { waves[i].amplitude *= gain }
  }

  sound = hammered(waves, [Blow { time: 0.02, push: 0.0002 + 0.0004 * rng.float() }], seed: seed)
  [reading] = readings(sound, length) else panic("there's one tap")
  if reading is :hertz(found) { expect (found / frequency).is_near(1.0, 0.005) }
}

test "a lone trace is weighed by all its energy, however quickly or slowly it dies" {
  ring = harmonics(1_000.0, [0.3, 0.15, 0.07], 0.008)
  (frequency, damping_ratio) = each(
    (335.0, 0.002),
    (335.0, 0.1),
    (505.0, 0.0015),
    (505.0, 0.008),
    (505.0, 0.05),
    (505.0, 0.15),
    (1_490.0, 0.002),
    (1_490.0, 0.05),
    (2_510.0, 0.008),
    (2_510.0, 0.04),
  )
  (time, share) = (each(0.01, 0.0106), each(0.008, 0.012))
  full = Wave { frequency, amplitude: 1.0, damping_ratio }
  amplitude = (share * ring.sum(wave => wave.energy()) / full.energy()).sqrt()
  sound = recording_of(ring + [Wave { ..full, amplitude }], [(time, 1.0)])
  if share < 0.01 {
    expect rings_at(sound, 2.5, 1_000.0)
  } else {
    expect readings(sound, 2.5) == [:unclear]
  }
}

test "a hum at half or a third of the pitch is ignored" (seed: u32) {
  var rng = random.new(seed)
  (hum, frequency) = each((150.0, 450.0), (180.0, 540.0), (360.0, 1_080.0), (300.0, 600.0))
  level = 0.05 * 0.01.pow(rng.float())
  var sound =
    recording_of(harmonics(frequency, [0.3, 0.15, 0.07], 0.008), [(0.03, 1.0)], seed: seed)
  add_ring(edit sound.samples, 44_100.0, 0, harmonics(hum, [level], 0.0))
  expect rings_at(sound, 2.5, frequency)
}

type Strike = clean | faint | muffled | bounced | scraped | too_loud | clipped_and_filtered

fn Strike.sound(self, frequency: F64, seed: u32) -> Sound {
  clean = recording(frequency, [(0.01, 0.7)], 44_100, seed)
  match self {
    :clean => clean
    :faint => recording(frequency, [(0.01, 0.05)], 44_100, seed)
    :muffled => {
      waves = harmonics(frequency / 2.0, [0.004, 0.03, 0.0, 0.025], 0.008)
      recording_of(waves, [(0.01, 1.0)], seed: seed)
    }
    :bounced => recording(frequency, [(0.01, 0.5), (0.02, 0.3)], 44_100, seed)
    :scraped => {
      var sound = recording(frequency, [(0.01, 0.02)], 44_100, seed)
      for at, hiss in noise(4_000, 0.02, seed +% 1) { sound.samples[441 + at] += hiss }
      sound
    }
    :too_loud => {
      gain = 0.995 / peak(clean.samples, 0, clean.samples.size)
      Sound { rate: clean.rate, samples: clean.samples.map(sample => gain * sample) }
    }
    :clipped_and_filtered => through_recorder(clean, ceiling: 0.15, cutoff: 60.0, poles: 1)
  }
}

test "a steady offset changes the reading of no kind of tap" (seed: u32) {
  var rng = random.new(seed)
  length = 1.2 + 3.7 * rng.float()
  sound = each(Strike.all).sound((4_000.0 + 2_800.0 * rng.float()) / (2.0 * length), seed)
  expected = readings(sound, length)
  for offset in [0.5 * 0.002.pow(rng.float()), -0.5 * rng.float()] {
    found = readings(with_offset(sound, offset), length)
    if (found, expected) is ([:hertz(frequency)], [:hertz(unshifted)]) {
      expect frequency.is_near(unshifted, 1e-3)
    } else {
      expect found == expected
    }
  }
}

test "a burst of noise is unclear" (seed: u32) {
  var samples = noise(6_000, 0.0005, seed)
  for at, sample in noise(3_000, 0.2, seed +% 1) {
    samples[1_000 + at] += sample * (-F64(at) / 100.0).exp()
  }

  expect readings(Sound { rate: 22_050, samples }, 2.4) == [:unclear]
}

test "a ring that's cut off is unclear" {
  var sound = recording(1_000.0, [(0.1, 1.0)])
  sound.samples.truncate(each(2_210, 2_410))
  expect readings(sound, 2.4) == [:unclear]
}

test "a ring that fills a tightly trimmed recording isn't taken for a buzz" {
  (frequency, lead_in) = (each(450.0, 700.0, 1_300.0), each(0.012, 0.019, 0.025))
  var sound =
    recording_of(harmonics(frequency, [0.3, 0.15, 0.07], each(0.002, 0.01)), [(lead_in, 1.0)])
  sound.samples.truncate(each(3_000, 4_400))
  expect rings_at(sound, 2.5, frequency)
}

test "a ring that doesn't suit the length is unclear" {
  expect readings(recording(1_000.0, [(0.1, 1.0)]), each(1e-300, 0.24, 24.0, 1e300)) == [:unclear]
}

test "bad taps give no frequency" {
  sound = recording(1_000.0, [(0.1, 3.0), (0.4, 1.0), (0.5, 1.0)])
  expect readings(sound, 2.4) == [:clipped, :double_hit]
}

test "clipping that's too light to show after a filter doesn't move the pitch" (seed: u32) {
  var rng = random.new(seed)
  length = 1.2 + 3.7 * rng.float()
  frequency = (3_000.0 + 3_000.0 * rng.float()) / (2.0 * length)
  loud = recording(frequency, [(0.01, 1.1 + 0.5 * rng.float())], 44_100, seed)
  sound = through_recorder(loud, ceiling: 0.6, cutoff: 20.0, poles: 1 + rng.below(2))
  expect readings(sound, length) == [:clipped] or rings_at(sound, length, frequency)
}

test "a bounce is caught while the first ring still hides it" (seed: u32) {
  var rng = random.new(seed)
  length = 1.2 + 3.7 * rng.float()
  frequency = (3_000.0 + 3_000.0 * rng.float()) / (2.0 * length)
  bounce = (0.016 + 0.04 * rng.float(), 0.3 + 0.4 * rng.float())
  expect readings(recording(frequency, [(0.01, 0.7), bounce], 44_100, seed), length)
    == [:double_hit]
}

test "a quick bounce on a long board is caught inside the first hit's burst" {
  sound = recording(544.898, [(0.01, 0.7), (0.016602, 0.6359)], 44_100, 1991760891)
  expect readings(sound, 4.8991) == [:double_hit]
}

test "a short board's second hit is caught after the part of the ring that's fitted" {
  waves = harmonics(2_000.0, [0.3, 0.15, 0.07], 0.004)
  hits = [(0.1, 1.0), (0.1 + each(0.0203, 0.0303), 0.5)]
  expect readings(recording_of(waves, hits), 1.2) == [:double_hit]
}

test "a second hit from 5 to 150 ms is caught, however long the board rings" (seed: u32) {
  var rng = random.new(seed)
  length = 0.6 * 10.0.pow(rng.float())
  frequency = (2_500.0 + 4_000.0 * rng.float()) / (2.0 * length)
  waves = harmonics(frequency, [0.3, 0.15, 0.07], 0.002 * 10.0.pow(rng.float()))
  rate = [44_100, 48_000, 96_000][rng.below(3)]
  second = (0.01 + 0.005 * 30.0.pow(rng.float()), 0.3 + 0.6 * rng.float())
  expect readings(recording_of(waves, [(0.01, 1.0), second], rate, seed), length) == [:double_hit]
}

// A few in 1,000 of the faintest are missed, which is a known limit, so these are the same in every
// run.
test "a bounce of 30% is caught from 6 ms on, though it pushes twice as long as its hit" {
  seed = u32(each(0..100))
  var rng = random.new(seed)
  length = 0.6 + 5.5 * rng.float()
  frequency = (3_000.0 + 3_000.0 * rng.float()) / (2.0 * length)
  waves = if rng.chance(0.5) {
    harmonics(frequency, [1.0, 0.5, 0.2], 0.004 + 0.011 * rng.float())
  } else {
    rising_harmonics(frequency, 6)
  }

  rate = [44_100, 48_000, 96_000][rng.below(3)]
  hit = Blow { time: 0.02 + 0.001 * rng.float(), push: 0.0002 + 0.0004 * rng.float(), peak: 0.5 }
  time = hit.time + 0.006 * 24.0.pow(rng.float())
  for (share, dullness) in [(0.3, 2.0), (0.3 + 0.6 * rng.float(), 1.0 + rng.float())] {
    second = Blow { time, push: dullness * hit.push, peak: share * hit.peak }
    expect readings(hammered(waves, [hit, second], rate, seed), length) == [:double_hit]
  }

  echo = Blow { ..hit, time, peak: 0.05 * hit.peak }
  expect readings(hammered(waves, [hit, echo], rate, seed), length) is [:hertz(_) | :unclear]
}

// A drawn board, a clean hit on it, and a recorder whose low-cut filter is on.
data Bench {
  length: F64,
  frequency: F64,
  waves: List<Wave>,
  hit: Blow,
  rate: Int,
  cutoff: F64,
  poles: Int,
  seed: u32,
}

fn Bench.drawn(seed: u32) -> Bench {
  var rng = random.new(seed)
  length = 1.2 + 4.9 * rng.float()
  frequency = (3_000.0 + 3_000.0 * rng.float()) / (2.0 * length)
  Bench {
    length,
    frequency,
    waves: harmonics(frequency, [1.0, 0.5, 0.2], 0.004 + 0.011 * rng.float()),
    hit: Blow { time: 0.02 + 0.001 * rng.float(), push: 0.0002 + 0.0004 * rng.float(), peak: 0.4 },
    rate: [44_100, 48_000, 96_000][rng.below(3)],
    cutoff: if rng.chance(0.3) { 150.0 } else { 20.0 + 130.0 * rng.float() },
    poles: 1 + rng.below(2),
    seed,
  }
}

// Returns the readings of the hit, when these blows follow it.
fn Bench.readings(self, later: [Blow]) -> List<Reading> {
  sound = hammered(@waves, [@hit] + later, @rate, @seed)
  readings(through_recorder(sound, 1.0, @cutoff, @poles), @length)
}

fn Bench.expect_measured(self) {
  expect @readings([]) is [:hertz(found)] and (found / @frequency).is_near(1.0, 0.002)
}

// A few taps in 1,000 are misjudged behind a filter, which is a known limit, so the benches are the
// same in every run.
test "a clean tap is measured behind any low-cut filter of up to 150 Hz" {
  Bench.drawn(u32(each(0..200))).expect_measured()
}

test "a sharp tap, whose high harmonics are loudest, is measured behind a low-cut filter" {
  var bench = Bench.drawn(u32(each(0..100)))
  bench.waves = rising_harmonics(bench.frequency, 6)

  // This one's tail leaves a thud at a third of its 322 Hz, as a rotten board would.
  if bench.seed == 71 { expect bench.readings([]) == [:unclear] } else { bench.expect_measured() }
}

test "behind a low-cut filter, no overtone is read as the pitch" {
  var bench = Bench.drawn(u32(each(0..50)))
  (spared, speed) = each((2, 3_200.0), (3, 2_200.0))
  (gain, damping_ratio) = each((0.1, 0.01), (1.0, 0.05), (1.0, 0.12))
  frequency = speed / (2.0 * bench.length)
  bench.waves = harmonics(frequency, [0.3, 0.2, 0.12, 0.08, 0.05, 0.05], 0.01)
  for i, edit wave in bench.waves {
    if (i + 1) % spared != 0 {
      wave = Wave { ..wave, amplitude: gain * wave.amplitude, damping_ratio }
    }
  }

  [reading] = bench.readings([]) else panic("there's one tap")
  if reading is :hertz(found) { expect (found / frequency).is_near(1.0, 0.005) }
}

test "behind a low-cut filter, a bounce is a double hit and a faint echo isn't" {
  bench = Bench.drawn(u32(each(0..100)))
  hit = bench.hit
  var rng = random.new(bench.seed +% 1_000)
  time = hit.time + 0.006 * 24.0.pow(rng.float())
  for (share, dullness) in [(0.3, 2.0), (0.3 + 0.6 * rng.float(), 1.0 + rng.float())] {
    second = Blow { time, push: dullness * hit.push, peak: share * hit.peak }
    expect bench.readings([second]) == [:double_hit]
  }

  expect bench.readings([Blow { ..hit, time, peak: 0.05 * hit.peak }]) is [:hertz(_) | :unclear]
}

test "a bounce that lands in a low-cut filter's tail isn't taken for part of it" {
  bench = Bench.drawn(u32(each(0..50)))
  hit = bench.hit
  time = hit.time + each(0.0045, 0.0055, 0.007)
  expect bench.readings([Blow { time, push: 1.5 * hit.push, peak: 0.5 * hit.peak }])
    == [:double_hit]
}

test "no delay hides a dull bounce on a long board, behind any filter" {
  frequency = each(440.0, 500.0, 558.0)
  (cutoff, poles) = each((150.0, 2), (120.0, 2), (80.0, 1))
  hit = Blow { time: 0.02, push: 0.0004, peak: 0.4 }
  second = Blow { time: hit.time + F64(each(6..30)) / 1_000.0, push: 0.0008, peak: 0.12 }
  sound = hammered(harmonics(frequency, [1.0, 0.5, 0.2], 0.01), [hit, second])
  expect readings(through_recorder(sound, 1.0, cutoff, poles), 4.88) == [:double_hit]
}

test "a light hit just before a firm one is a double hit" {
  (frequency, light) =
    each((667.0, (0.0416, 0.39)), (578.0, (0.0398, 0.37)), (687.0, (0.0238, 0.3)))
  waves = harmonics(frequency, [0.3, 0.15, 0.07], 0.005)
  expect readings(recording_of(waves, [light, (0.0506, 1.0)]), 4.0) == [:double_hit]
}

// About one in 1,000 of the lightest is missed, which is a known limit, so these are the same in
// every run.
test "on any board, a light hit from 6 to 145 ms before a firm one is a double hit" {
  seed = u32(each(0..60))
  var rng = random.new(seed)
  length = 0.6 * 10.0.pow(rng.float())
  frequency = (2_500.0 + 4_000.0 * rng.float()) / (2.0 * length)
  waves = harmonics(frequency, [0.3, 0.15, 0.07], 0.002 * 10.0.pow(rng.float()))
  rate = [44_100, 48_000, 96_000][rng.below(3)]
  time = 0.25 - 0.006 * 24.0.pow(rng.float())
  for strength in [0.3, 0.3 + 0.6 * rng.float()] {
    sound = recording_of(waves, [(time, strength), (0.25, 1.0)], rate, seed)
    expect readings(sound, length) == [:double_hit]
  }
}

test "a hit that the ring hides is a double hit for 150 ms, and no longer" {
  waves = harmonics(500.0, [0.3, 0.15, 0.07], 0.002)
  expect readings(recording_of(waves, [(0.1, 1.0), (0.25, 0.3)]), 4.0) == [:double_hit]
  expect rings_at(recording_of(waves, [(0.1, 1.0), (0.26, 0.3)]), 4.0, 500.0)
}

test "two loud hits aren't clipped, though undoing a filter would open a gap between them" {
  waves = harmonics(1_376.64, [0.3, 0.15, 0.07], 0.01314)
  sound = recording_of(waves, [(0.01, 1.0), (0.067012, 0.8407)], 96_000, 65)
  expect readings(sound, 2.2327) == [:double_hit]
}

test "a slowly dying ring isn't clipped, though its cycle is nearly a whole number of samples" {
  waves = harmonics(1_921.891, [0.3, 0.15, 0.07], 0.0021053)
  expect rings_at(recording_of(waves, [(0.01, 1.0)], 48_000, 270322428), 0.69, 1_921.891)
}

test "loud hiss isn't a bounce" {
  var sound = recording(1_000.0, [(0.1, 1.0)], 44_100)
  for at, hiss in noise(sound.samples.size, 0.03, seed: 2) { sound.samples[at] += hiss }
  expect readings(sound, 1.2) is [:hertz(frequency)] and (frequency - 1_000.0).abs() < 5.0
}

test "an echo from the floor isn't a bounce" {
  sound = recording(1_000.0, [(0.1, 1.0), (each(0.103, 0.108), 0.12)])

  // The echo is part of what's fitted, so it does move the pitch a little.
  expect readings(sound, 2.4) is [:hertz(frequency)] and (frequency - 1_000.0).abs() < 2.0
}

test "at any delay, a faint echo leaves a tap measured, and a bounce doesn't" {
  (length, frequency) = each((1.2, 1_900.0), (2.5, 1_000.0), (3.7, 560.0), (4.9, 540.0))
  waves = harmonics(frequency, [0.3, 0.15, 0.07], 0.008)
  millis = each(1..150)
  later = 0.01 + F64(millis) / 1_000.0
  echoed = recording_of(waves, [(0.01, 1.0), (later, 0.03)])
  expect readings(echoed, length) is [:hertz(found)] and (found / frequency).is_near(1.0, 0.003)

  // A bounce that's any sooner can merge with the first hit.
  if millis >= 5 {
    expect readings(recording_of(waves, [(0.01, 1.0), (later, 0.3)]), length) == [:double_hit]
  }
}

test "an echo at the end of the fit doesn't hide a bounce" {
  waves = harmonics(1_000.0, [0.3, 0.15, 0.07], 0.008)
  hits = [(0.01, 1.0), (each(0.015, 0.018, 0.04, 0.1), 0.3), (F64(each(74..83)) / 1_000.0, 0.03)]
  expect readings(recording_of(waves, hits), 2.5) == [:double_hit]
}

test "the false tones that an echo leaves aren't taken for odd harmonics" {
  sound = recording(500.0, [(0.01, 1.0), (each(0.015, 0.0155, 0.016), 0.12)], 44_100)
  expect readings(sound, 4.0) is [:hertz(frequency)] and (frequency - 500.0).abs() < 1.0
}

test "a deep ring that takes some milliseconds to build up is one hit" {
  expect rings_at(recording(206.6087, [(0.019786, 0.1419)], 96_000, 1010734970), 5.6573, 206.6087)
}

test "measures a ring that has no noise at all" (step: u8) {
  frequency = 450.0 + 3.0 * F64(step)
  var samples = List.filled(9_000, 0.0)
  waves = [Wave { frequency, amplitude: 0.3 }, Wave { frequency: 2.0 * frequency, amplitude: 0.5 }]
  add_ring(edit samples, 44_100.0, 500, waves)
  expect rings_at(Sound { rate: 44_100, samples }, 2.4, frequency)
}

test "clicks and steps give no frequency, at any rate or size" (seed: u32) {
  var rng = random.new(seed)
  var samples = List.filled(rng.below(3_000) + 1, 0.0)
  for _ in 0..rng.below(4) {
    start = rng.below(samples.size)
    end = if rng.chance(0.5) { start + 1 } else { samples.size }
    level = [0.5, -0.01, 3e38][rng.below(3)]
    for edit sample in samples[start..end] { sample += level }
  }

  rate = [1, 1_001, 3_000, 8_000, 44_100, 0xffff_ffff][rng.below(6)]
  length = [1e-9, 0.3, 2.4, 12.0][rng.below(4)]
  expect readings(Sound { rate, samples }, length).all(reading => reading is not :hertz(_))
}
