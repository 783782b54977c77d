import random
import ./synthetic { Wave, add_ring, noise }

const rate = 12_000.0

fn tones_of(waves: [Wave], noise_level: F64, seed: u32 = 1) -> List<Tone> {
  var signal = noise(600, noise_level, seed)
  add_ring(edit signal, rate, 0, waves)
  predictor = Predictor.fit(signal) else panic("the signal isn't silent")
  predictor.tones([], signal, rate) else panic("the fit succeeds")
}

expect Predictor.fit(List.filled(600, 0.0)) is none
expect Predictor.fit(noise(min_samples - 1, 0.1)) is none

test "recovers a clean tone's frequency, decay and energy" {
  tones = tones_of([Wave { frequency: 1_000.0, amplitude: 0.5, damping_ratio: 0.02 }], 0.0)
  [tone] = tones.filter(each => each.energy > 1e-6) else panic("there's one tone")
  expect (tone.frequency - 1_000.0).abs() < 1e-4
  expect (tone.damping_ratio() - 0.02).abs() < 1e-7
  expect (tone.energy - 0.25 * rate / (4.0 * tone.decay)).abs() < 0.01
}

test "a tone's whole energy takes in what came before the fit, and what comes after" {
  wave = Wave { frequency: 500.0, amplitude: 0.5, damping_ratio: each(0.001, 0.02, 0.15) }
  var sound = noise(30_000, 1e-5)
  add_ring(edit sound, rate, 0, [wave])
  (attack, signal) = (sound[..30], sound[30..600])
  predictor = Predictor.fit(signal) else panic("the signal isn't silent")
  expect predictor.tones(attack, signal, rate) is some([tone])
    and (tone.whole_energy / math.dot(sound, sound)).is_near(1.0, 0.001)
}

test "separates three tones in noise, and invents none" (seed: u32) {
  waves = [
    Wave { frequency: 840.0, amplitude: 0.1 },
    Wave { frequency: 1_030.0, amplitude: 0.5 },
    Wave { frequency: 2_055.0, amplitude: 0.2 },
  ]
  tones = tones_of(waves, 0.003, seed)
  expect tones.size == 3
  for i, wave in waves {
    expect (tones[i].frequency / wave.frequency - 1.0).abs() < 0.002
  }
}

test "what's left of an offset doesn't hide a faint tone" {
  var signal = noise(600, 0.0005).map(sample => sample + 0.005)
  add_ring(edit signal, rate, 0, [
    Wave { frequency: 640.0, amplitude: 0.004 },
    Wave { frequency: 1_280.0, amplitude: 0.03 },
  ])
  predictor = Predictor.fit(signal) else panic("the signal isn't silent")
  expect predictor.tones([], signal, rate) is some([faint, _])
    and faint.frequency.is_near(640.0, 3.0)
}

test "a loud drift, such as a low-cut filter leaves, doesn't hide a faint tone" (seed: u32) {
  var rng = random.new(seed)
  (level, decay) = (rng.float() - 0.5, tau * (5.0 + 145.0 * rng.float()))
  var signal = noise(600, 0.0005, seed +% 1)
  for at in 0..signal.size { signal[at] += level * (-decay * F64(at) / rate).exp() }

  frequency = 400.0 + 1_000.0 * rng.float()
  add_ring(edit signal, rate, 0, [
    Wave { frequency, amplitude: 0.01 },
    Wave { frequency: 2.0 * frequency, amplitude: 0.3 },
  ])
  predictor = Predictor.fit(signal) else panic("the signal isn't silent")
  tones = predictor.tones([], signal, rate) else panic("the fit succeeds")
  expect tones.any(tone => (tone.frequency / frequency).is_near(1.0, 0.005))
}

test "noise is refused" (seed: u32) { expect Predictor.fit(noise(600, 0.1, seed)) is none }
