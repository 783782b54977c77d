// These read whole recordings, since taps.stet catches the double hits that are plainly louder.
import random
import ./benches { Bench, draw_board, draw_hit, draw_lasting_ring, draw_rate, rings_at }
import ./ring { readings }
import ./synthetic {
  Blow, hammered, harmonics, noise, recording, recording_of, rising_harmonics, through_recorder,
}

test "a bounce is caught while the first ring still hides it" (seed: u32) {
  var rng = random.new(seed)
  (length, frequency) = draw_board(edit rng, (1.2, 4.9), (3_000.0, 6_000.0))
  bounce = (0.016 + 0.04 * rng.float(), 0.3 + 0.4 * rng.float())
  expect readings(recording(frequency, [(0.01, 0.7), bounce], 44_100, seed), length)
    == [:double_hit]
}

test "a quick bounce on a long board is caught inside the first hit's burst" {
  sound = recording(544.898, [(0.01, 0.7), (0.016602, 0.6359)], 44_100, 1991760891)
  expect readings(sound, 4.8991) == [:double_hit]
}

test "a short board's second hit is caught after the part of the ring that's fitted" {
  waves = harmonics(2_000.0, [0.3, 0.15, 0.07], 0.004)
  hits = [(0.1, 1.0), (0.1 + each(0.0203, 0.0303), 0.5)]
  expect readings(recording_of(waves, hits), 1.2) == [:double_hit]
}

test "a second hit from 5 to 150 ms is caught, however long the board rings" (seed: u32) {
  var rng = random.new(seed)
  (length, waves) = draw_lasting_ring(edit rng)
  rate = draw_rate(edit rng)
  second = (0.01 + 0.005 * 30.0.pow(rng.float()), 0.3 + 0.6 * rng.float())
  expect readings(recording_of(waves, [(0.01, 1.0), second], rate, seed), length) == [:double_hit]
}

// A few in 1,000 of the faintest are missed, which is a known limit, so these are the same in every
// run.
test "a bounce of 30% is caught from 6 ms on, though it pushes twice as long as its hit" {
  seed = u32(each(0..100))
  var rng = random.new(seed)
  (length, frequency) = draw_board(edit rng, (0.6, 6.1), (3_000.0, 6_000.0))
  waves = if rng.chance(0.5) {
    harmonics(frequency, [1.0, 0.5, 0.2], 0.004 + 0.011 * rng.float())
  } else {
    rising_harmonics(frequency, 6)
  }

  rate = draw_rate(edit rng)
  hit = draw_hit(edit rng, peak: 0.5)
  bench = Bench { length, frequency, waves, hit, rate, low_cut: none, seed }
  bench.expect_bounces_told_from_echo(edit rng)
}

test "a light hit just before a firm one is a double hit" {
  (frequency, light) =
    each((667.0, (0.0416, 0.39)), (578.0, (0.0398, 0.37)), (687.0, (0.0238, 0.3)))
  waves = harmonics(frequency, [0.3, 0.15, 0.07], 0.005)
  expect readings(recording_of(waves, [light, (0.0506, 1.0)]), 4.0) == [:double_hit]
}

// About one in 1,000 of the lightest is missed, which is a known limit, so these are the same in
// every run.
test "on any board, a light hit from 6 to 145 ms before a firm one is a double hit" {
  seed = u32(each(0..60))
  var rng = random.new(seed)
  (length, waves) = draw_lasting_ring(edit rng)
  rate = draw_rate(edit rng)
  time = 0.25 - 0.006 * 24.0.pow(rng.float())
  for strength in [0.3, 0.3 + 0.6 * rng.float()] {
    sound = recording_of(waves, [(time, strength), (0.25, 1.0)], rate, seed)
    expect readings(sound, length) == [:double_hit]
  }
}

test "a hit that the ring hides is a double hit for 150 ms, and no longer" {
  waves = harmonics(500.0, [0.3, 0.15, 0.07], 0.002)
  expect readings(recording_of(waves, [(0.1, 1.0), (0.25, 0.3)]), 4.0) == [:double_hit]
  expect rings_at(recording_of(waves, [(0.1, 1.0), (0.26, 0.3)]), 4.0, 500.0)
}

test "loud hiss isn't a bounce" {
  var sound = recording(1_000.0, [(0.1, 1.0)], 44_100)
  for at, hiss in noise(sound.samples.size, 0.03, seed: 2) { sound.samples[at] += hiss }
  expect readings(sound, 1.2) is [:hertz(frequency)] and (frequency - 1_000.0).abs() < 5.0
}

test "a deep ring that takes some milliseconds to build up is one hit" {
  expect rings_at(recording(206.6087, [(0.019786, 0.1419)], 96_000, 1010734970), 5.6573, 206.6087)
}

test "an echo from the floor isn't a bounce" {
  sound = recording(1_000.0, [(0.1, 1.0), (each(0.103, 0.108), 0.12)])

  // The echo is part of what's fitted, so it does move the pitch a little.
  expect readings(sound, 2.4) is [:hertz(frequency)] and (frequency - 1_000.0).abs() < 2.0
}

test "at any delay, a faint echo leaves a tap measured, and a bounce doesn't" {
  (length, frequency) = each((1.2, 1_900.0), (2.5, 1_000.0), (3.7, 560.0), (4.9, 540.0))
  waves = harmonics(frequency, [0.3, 0.15, 0.07], 0.008)
  millis = each(1..150)
  later = 0.01 + F64(millis) / 1_000.0
  echoed = recording_of(waves, [(0.01, 1.0), (later, 0.03)])
  expect readings(echoed, length) is [:hertz(found)] and (found / frequency).is_near(1.0, 0.003)

  // A bounce that's any sooner can merge with the first hit.
  if millis >= 5 {
    expect readings(recording_of(waves, [(0.01, 1.0), (later, 0.3)]), length) == [:double_hit]
  }
}

test "an echo at the end of the fit doesn't hide a bounce" {
  waves = harmonics(1_000.0, [0.3, 0.15, 0.07], 0.008)
  hits = [(0.01, 1.0), (each(0.015, 0.018, 0.04, 0.1), 0.3), (F64(each(74..83)) / 1_000.0, 0.03)]
  expect readings(recording_of(waves, hits), 2.5) == [:double_hit]
}

// A few bounces in 1,000 are missed behind a filter too, so the benches are the same in every run.
test "behind a low-cut filter, a bounce is a double hit and a faint echo isn't" {
  bench = Bench.drawn(u32(each(0..100)))
  var rng = random.new(bench.seed +% 1_000)
  bench.expect_bounces_told_from_echo(edit rng)
}

test "a bounce that lands in a low-cut filter's tail isn't taken for part of it" {
  bench = Bench.drawn(u32(each(0..50)))
  hit = bench.hit
  time = hit.time + each(0.0045, 0.0055, 0.007)
  expect bench.readings([Blow { time, push: 1.5 * hit.push, peak: 0.5 * hit.peak }])
    == [:double_hit]
}

test "no delay hides a dull bounce on a long board, behind any filter" {
  frequency = each(440.0, 500.0, 558.0)
  (cutoff, poles) = each((150.0, 2), (120.0, 2), (80.0, 1))
  hit = Blow { time: 0.02, push: 0.0004, peak: 0.4 }
  second = Blow { time: hit.time + F64(each(6..30)) / 1_000.0, push: 0.0008, peak: 0.12 }
  sound = hammered(harmonics(frequency, [1.0, 0.5, 0.2], 0.01), [hit, second])
  expect readings(through_recorder(sound, 1.0, cutoff, poles), 4.88) == [:double_hit]
}
