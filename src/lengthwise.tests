import math { tau }

fn tone(frequency: F64, energy: F64, damping_ratio: F64 = 0.01) -> Tone {
  Tone { frequency, energy, whole_energy: energy, decay: damping_ratio * tau * frequency }
}

// A board of 2.5 m can ring at 400 to 1,400 Hz.
fn pitch(tones: [Tone]) -> F64? { fundamental(tones, 2.5) }

expect pitch([]) is none

test "a tone needs an overtone" {
  expect pitch([tone(1_000.0, 1.0)]) is none
  expect pitch([tone(1_000.0, 1.0), tone(2_100.0, 0.1)]) is none
  expect pitch([tone(1_000.0, 1.0), tone(1_960.0, 0.1)]) == 1_000.0
  expect pitch([tone(1_000.0, 1.0), tone(3_020.0, 0.1)]) == 1_000.0
}

test "a loud overtone isn't taken for the fundamental" {
  tones = [tone(650.0, 0.2), tone(1_300.0, 1.0), tone(1_950.0, 0.3), tone(2_600.0, 0.1)]
  expect pitch(tones) == 650.0
}

test "loud even harmonics don't pass for a series of their own" {
  faint: List<Tone> = [tone(400.0, 1.0), tone(800.0, 1.0), tone(1_200.0, 1.0)]
  expect pitch(faint + [tone(1_600.0, 6.0), tone(2_400.0, 1.0)]) is none
}

test "the overtones give a fundamental that wasn't heard" {
  expect pitch([tone(1_300.0, 1.0), tone(1_950.0, 0.3)]) == 650.0
}

// Its energy is 1, and sound wood could ring at half or a third of its pitch.
const high_ring: List<Tone> = [tone(1_200.0, 0.75), tone(2_400.0, 0.25)]
const halves: List<F64> = [600.0, 1_800.0, 3_000.0]
const thirds: List<F64> = [400.0, 800.0, 1_600.0, 2_000.0, 2_800.0, 3_200.0]

test "a lone trace leaves a doubt from 1% of the ring's energy up, whatever its damping" {
  (frequency, damping_ratio) = (each(halves + thirds), each(0.0011, 0.01, 0.079))
  expect pitch(high_ring + [tone(frequency, each(0.01, 0.2), damping_ratio)]) is none
  expect pitch(high_ring + [tone(frequency, each(1e-6, 0.0099), damping_ratio)]) == 1_200.0
}

test "a thud with 1% under the pitch leaves a doubt, though little of it is left to fit" {
  thud = tone(each(400.0, 600.0, 800.0), 1e-4, 0.15)
  expect pitch(high_ring + [Tone { ..thud, whole_energy: 0.01 }]) is none
  expect pitch(high_ring + [Tone { ..thud, whole_energy: 0.0099 }]) == 1_200.0
}

test "a thud above the pitch leaves no doubt" {
  expect pitch(high_ring + [tone(each(1_600.0, 1_800.0), 0.2, 0.15)]) == 1_200.0
}

test "two traces of one lower vibration leave a doubt, however faint" {
  (places, energy) = (each(halves, thirds), each(1e-9, 0.004))
  for i, upper in places {
    for lower in places[..i] {
      expect pitch(high_ring + [tone(lower, energy), tone(upper, energy)]) is none
    }
  }
}

test "a half and a third are each a lone trace" {
  expect pitch(high_ring + [tone(each(halves), 0.004), tone(each(thirds), 0.004)]) == 1_200.0
}

test "a faint tone that's steady, or is no such harmonic, leaves no doubt" {
  other = each(tone(600.0, 0.02, 0.0), tone(620.0, 0.02), tone(1_740.0, 0.02))
  expect pitch([other, tone(1_200.0, 1.0), tone(2_400.0, 0.2)]) == 1_200.0
}

test "a second trace that dies fast leaves a doubt unless it's as faint as an echo's" {
  ring = high_ring + [tone(3_000.0, 0.001)]
  expect pitch(ring + [tone(600.0, 0.0011, 0.05)]) is none
  expect pitch(ring + [tone(600.0, 0.0009, 0.05)]) == 1_200.0
}

test "a tone with 1% at a third of the pitch leaves a doubt, however slow the wood would be" {
  found = each(420.0, 750.0, 1_140.0, 1_200.0)
  ring: List<Tone> = [tone(found, 0.75), tone(2.0 * found, 0.25)]
  third = found / 3.0 * each(0.971, 1.0, 1.029)
  expect pitch(ring + [tone(third, 0.01, each(0.0011, 0.01, 0.15, 0.99))]) is none

  for ignored in [tone(third, 0.0099), tone(third, 5.0, 0.0009), tone(found / 3.0 * 1.031, 0.02)] {
    expect pitch(ring + [ignored]) == found
  }
}

test "thirds above 1/3 of the pitch leave no doubt if sound wood couldn't ring that low" {
  other = tone(380.0 * each(2.0, 4.0, 5.0, 7.0, 8.0), 0.02)
  expect pitch([other, tone(1_140.0, 1.0), tone(2_280.0, 0.2)]) == 1_140.0
}

test "loud bending below the band is ignored, though two of its tones are an octave apart" {
  tones = [tone(93.0, 9.0), tone(183.0, 9.0), tone(1_000.0, 1.0), tone(2_000.0, 0.2)]
  expect pitch(tones) == 1_000.0
}

test "a tap that mostly bends the board has no answer" {
  tones = [tone(452.0, 1.0), tone(840.0, 1.0), tone(1_000.0, 0.1), tone(2_000.0, 0.1)]
  expect pitch(tones) is none
}

test "a motor's steady whine is ignored" {
  whine: List<Tone> = [tone(1_200.0, 5.0, 0.0), tone(2_400.0, 2.0, 0.0)]
  expect pitch(whine) is none
  expect pitch(whine + [tone(900.0, 1.0), tone(1_800.0, 0.2)]) == 900.0
}

test "a board that's too slow or too fast for sound wood has no answer" {
  expect pitch([tone(350.0, 1.0), tone(700.0, 0.5), tone(1_400.0, 0.2)]) is none
  expect pitch([tone(1_500.0, 1.0), tone(3_000.0, 0.5)]) is none
}

test "sound runs at 2,000 to 7,000 m/s" {
  frequency = each(399.0, 400.0, 1_400.0, 1_401.0)
  found = pitch([tone(frequency, 1.0), tone(2.0 * frequency, 0.5)])
  expect (found is not none) == (400.0 <= frequency <= 1_400.0)
}

// Whichever is loudest, and even where the answer is a doubt.
test "no mix of the first six harmonics gives an overtone" (levels: [u8; 6], step: u8) {
  frequency = 400.0 + F64(step)
  tones = List.filled_by(6, i => tone(frequency * F64(i + 1), 1.0 + F64(levels[i])))
  found = pitch(tones)
  expect found is none or found == frequency
}

test "faint or missing harmonics give an overtone only if a stiffer board would sound the same" {
  frequency = each(400.0, 460.0, 650.0)
  energies = [0.0, 1e-4, 0.1, 1.0]
  for mix in 0..4.pow(6) {
    all = List.filled_by(6, i => tone(frequency * F64(i + 1), energies[mix / 4.pow(i) % 4]))
    heard = all.filter(harmonic => harmonic.energy > 0.0)
    found = pitch(heard) else continue

    // A stiffer board would sound just the same, but for at most one tone of under 1% of its ring.
    ring = heard.filter(harmonic => [found, 2.0 * found, 3.0 * found].has(harmonic.frequency))
    traces = heard.filter(harmonic => harmonic.frequency % found != 0.0)
    expect found >= frequency and traces.size <= 1
    expect traces.all(each => each.energy < 0.01 * ring.sum(harmonic => harmonic.energy))
  }
}

test "no one stray tone lifts the pitch 1.5% past what two harmonics agree on" {
  harmonics_heard: List<F64> = each([1.0, 2.0, 3.0], [1.0, 2.0], [1.0, 3.0], [2.0, 3.0])
  ring = harmonics_heard.map(harmonic => tone(1_000.0 * harmonic, 1.0 / harmonic))
  energy = each(0.001, 0.4, 0.6, 1.1, 10.0)
  for stray in 300..3_500 by 3 {
    if pitch(ring + [tone(F64(stray), energy)]) is some(found) { expect found <= 1_015.0 }
  }
}

test "an odd harmonic under either of two pitches leaves a doubt" {
  ring: List<Tone> = [tone(1_300.0, 1.0), tone(2_540.0, 0.5), tone(3_810.0, 0.2)]
  expect pitch(ring) == 1_270.0
  expect pitch(ring + [tone(each(620.0, 665.0), 0.02)]) is none
}

test "a bright ring's higher overtones leave no doubt" {
  expect pitch(List.filled_by(6, i => tone(600.0 * F64(i + 1), 1.0 - 0.1 * F64(i)))) == 600.0
}

// These harmonics of a sharp tap, each of which is louder than the last.
fn rising(frequency: F64, heard: [F64]) -> List<Tone> {
  heard.map(harmonic => tone(frequency * harmonic, harmonic * harmonic))
}

const first_six: List<F64> = [1.0, 2.0, 3.0, 4.0, 5.0, 6.0]

test "a bright ring has a pitch though its overtones are loudest, even without the fundamental" {
  expect pitch(rising(600.0, first_six[each(0, 1)..each(5, 6)])) == 600.0
}

test "a bright ring's harmonics may drift flat" {
  expect pitch(rising(500.0, [1.0, 2.0, 2.98, 3.94, 4.87, 5.76, 6.6, 7.4])) == 500.0
}

test "a bright ring's harmonics need ten times the energy of the other tones in range" {
  ring = rising(600.0, first_six)
  expect pitch(ring + [tone(700.0, 9.0)]) == 600.0
  expect pitch(ring + [tone(700.0, 9.2)]) is none
}

test "even one faint trace leaves a doubt about a bright ring" {
  faint = tone(each(halves + thirds) / 2.0, each(1e-6, 0.1))
  expect pitch(rising(600.0, first_six) + [faint]) is none
}

test "two tones between a bright ring's high harmonics leave a doubt" {
  ring = rising(600.0, first_six) + [tone(each(2_000.0, 2_100.0), 0.01)]
  expect pitch(ring) == 600.0
  expect pitch(ring + [tone(each(2_700.0, 3_300.0), 0.01)]) is none
}

test "a rotten board's bright ring has no answer" {
  heard = List.filled_by(each(4..=16), i => F64(i + 1))
  expect pitch(rising(each(250.0, 300.0, 350.0, 399.0), heard)) is none
}
