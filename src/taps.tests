import math { tau }
import ./synthetic { Wave, add_ring, noise, recording }

fn kinds(sound: Sound) -> Text {
  isolate(sound)
    .map(tap => match tap {
      :ring(_) => "ring"
      :clipped => "clipped"
      :double_hit => "double"
    })
    .join(" ")
}

test "silence and noise have no taps" {
  expect kinds(Sound { rate: 8_000, samples: [] }) == ""
  expect kinds(Sound { rate: 8_000, samples: noise(8_000, each(0.0, 0.1)) }) == ""
}

test "each ring runs from its hit to the next" {
  [:ring(first), :ring(second)] = isolate(recording(1_000.0, [(0.0, 1.0), (0.2005, 0.3)], 20_000))
    else panic("there are two rings")
  expect first == Span { start: 0, end: 4_000 }
  expect second == Span { start: 4_000, end: 9_000 }
}

test "bad taps are marked, and leave their neighbors alone" {
  hits = [(0.1, 1.0), (0.4, 3.0), (0.7, 1.0), (1.0, 1.0), (1.06, 0.4), (1.3, 0.5)]
  expect kinds(recording(1_000.0, hits)) == "ring clipped ring double ring"
}

expect kinds(recording(1_000.0, [(0.1, 0.3), (0.11, 1.0)])) == "double"
expect kinds(recording(1_000.0, [(0.1, 1.0), (0.2, 0.6), (0.3, 0.4)])) == "double"
expect kinds(recording(1_000.0, [(0.1, 3.0), (0.2, 1.0)])) == "clipped"

test "a faint echo isn't a second hit" {
  expect kinds(recording(1_000.0, [(0.1, 1.0), (0.2, 0.1)])) == "ring"
}

// A second of steady buzz, with a click of each level in the given millisecond.
fn clicks(buzz: F64, hits: [(Int, F64)]) -> Sound {
  var levels = List.filled(1_000, buzz)
  for (at, level) in hits { levels[at] = level }
  Sound { rate: 4_000, samples: levels.flat_map(level => [0.0, level, -level, 0.0]) }
}

test "a tap reaches -60 dB, and four times the background" {
  expect kinds(clicks(0.0, [(100, 0.00105)])) == "ring"
  expect kinds(clicks(0.0, [(100, 0.00095)])) == ""
  expect kinds(clicks(0.01, [(100, 0.041)])) == "ring"
  expect kinds(clicks(0.01, [(100, 0.039)])) == ""
}

test "a double hit's weaker half is a fifth of the stronger, and within 150 ms of it" {
  (inside, outside) = each((150, 149), (450, 451))
  expect kinds(clicks(0.0, [(300, 0.5), (inside, 0.101)])) == "double"
  expect kinds(clicks(0.0, [(300, 0.5), (inside, 0.099)])) == "ring"
  expect kinds(clicks(0.0, [(300, 0.5), (outside, 0.101)])) == "ring ring"
}

test "an echo is under a fifth as loud as its tap, and starts within 500 ms of it" {
  at = each(250, 251, 400, 600)
  expect kinds(clicks(0.0, [(100, 0.5), (at, 0.099)])) == "ring"
  expect kinds(clicks(0.0, [(100, 0.5), (at + 1, 0.101)])) == "ring ring"
  expect kinds(clicks(0.0, [(100, 0.5), (601, 0.099)])) == "ring ring"
}

test "an echo's 150 to 500 ms are true milliseconds at any sample rate" {
  (rate, start) = (each(8_000, 11_025, 22_050, 44_100, 48_000), each(0.1, 0.1004, 0.1008))
  for delay in [0.15, 0.153, 0.16, 0.17, 0.5] {
    expect kinds(recording(1_000.0, [(start, 1.0), (start + delay, 0.1)], rate)) == "ring"
  }

  expect kinds(recording(1_000.0, [(start, 1.0), (start + 0.503, 0.1)], rate)) == "ring ring"
}

test "the echo of a clipped tap or a double hit isn't counted" {
  delay = each(0.16, 0.3, 0.49)
  expect kinds(recording(1_000.0, [(0.1, 3.0), (0.1 + delay, 0.3)])) == "clipped"

  hits = each([(0.1, 1.0), (0.2, 0.4)], [(0.1, 0.4), (0.2, 1.0)])
  echoes = hits.map(((time, strength)) => (time + delay, 0.15 * strength))
  expect kinds(recording(1_000.0, hits + echoes)) == "double"
}

test "an echo can come after another tap, but never before its own or from an echo" {
  expect kinds(clicks(0.0, [(100, 0.5), (300, 0.15), (550, 0.09)])) == "ring ring"
  expect kinds(clicks(0.0, [(100, 0.05), (400, 0.5)])) == "ring ring"
  expect kinds(clicks(0.0, [(100, 0.5), (500, 0.09), (900, 0.01)])) == "ring ring"
}

test "an echo doesn't spoil the soft tap after it, but a soft tap's bounce isn't an echo" {
  expect kinds(clicks(0.0, [(100, 0.5), (400, 0.09), (500, 0.2)])) == "ring ring"
  expect kinds(clicks(0.0, [(100, 0.5), (400, 0.2), (500, 0.09)])) == "ring double"
}

test "a ring ends where its echo starts" {
  expect isolate(clicks(0.0, [(100, 0.5), (300, 0.05)])) == [:ring(Span { start: 400, end: 1_200 })]
}

test "clipping shows even if the sound was turned down afterward" {
  var sound = recording(1_000.0, [(0.1, 3.0), (0.4, 1.0)])
  for edit sample in sound.samples { sample *= 0.5 }
  expect kinds(sound) == "clipped ring"
}

test "an offset and a hum don't hide a tap" {
  var sound = recording(1_000.0, [(0.1, 0.3)])
  for at in 0..sound.samples.size {
    sound.samples[at] += 0.3 + 0.1 * (tau * 60.0 * F64(at) / F64(sound.rate)).sin()
  }

  expect kinds(sound) == "ring"
}

// Adds the sawtooth that a dimmer or a ground loop leaves on a recording.
fn add_buzz(edit sound: Sound, frequency: F64, level: F64) {
  for at in 0..sound.samples.size {
    sound.samples[at] += level * (frequency * F64(at) / F64(sound.rate) % 1.0 - 0.5)
  }
}

test "a faint buzz between the taps isn't a double hit" {
  var sound = recording(1_000.0, [(0.5, 1.0), (1.5, 1.0)])
  add_buzz(edit sound, 60.0, 0.02)
  expect kinds(sound) == "ring ring"
}

test "no steady buzz under a tenth of the taps changes what's counted" {
  var sound = recording(1_000.0, [(0.3, 1.0), (0.8, 1.0), (0.86, 0.5), (1.4, 3.0)])
  add_buzz(edit sound, each(50.0, 59.9, 60.0, 83.0, 100.0, 120.0), each(0.003, 0.01, 0.03, 0.08))
  expect kinds(sound) == "ring double clipped"
}

test "a board's slow bending isn't another tap" {
  var sound = recording(1_000.0, [(0.1, 0.5), (1.5, 0.5)])
  bending = [Wave { frequency: 9.0, amplitude: 0.2 }, Wave { frequency: 25.0, amplitude: 0.1 }]
  add_ring(edit sound.samples, 22_050.0, 2_205, bending)
  expect kinds(sound) == "ring ring"
}
