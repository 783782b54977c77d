// Makes up sounds whose tones are known, for the other tests.
import math { pi, tau }
import random
import ./wav { Sound }

pub data Wave { frequency: F64, amplitude: F64, damping_ratio: F64 = 0.01 }

// Adds a ring that begins at the sample `start`.
pub fn add_ring(edit samples: [F64], rate: F64, start: Int, waves: [Wave]) {
  for wave in waves {
    for at in start..samples.size {
      phase = tau * wave.frequency * F64(at - start) / rate
      level = wave.amplitude * (-wave.damping_ratio * phase).exp()
      if level.abs() < 1e-6 { break }
      samples[at] += level * phase.sin()
    }
  }
}

pub fn noise(size: Size, level: F64, seed: u32 = 1) -> List<F64> {
  var rng = random.new(seed)
  List.filled_by(size, _ => level * rng.normal())
}

pub fn chunk(name: Str, body: [u8]) -> List<u8> {
  concat([name, u32(body.size).le_bytes(), body, List.filled(body.size % 2, u8(0))])
}

pub fn format_fields(tag: u16, bits: u16, channels: u16 = 1, rate: u32 = 8_000) -> List<u8> {
  frame_size = channels * bits / 8
  var fields = List<u8>()
  fields.put_le16(tag)
  fields.put_le16(channels)
  fields.put_le32(rate)
  fields.put_le32(rate * u32(frame_size))
  fields.put_le16(frame_size)
  fields.put_le16(bits)
  fields
}

// The file has a chunk of odd size to skip, as those from real recorders often do.
pub fn wav_file(format: [u8], frames: [u8]) -> List<u8> {
  chunk("RIFF", concat([
    "WAVE",
    chunk("fmt ", format),
    chunk("LIST", "odd"),
    chunk("data", frames),
  ]))
}

// Returns a recording of a board that rings at `frequency`, with two overtones and some bending.
// Each hit is its time in seconds and its strength, and one of strength 3 is clipped.
pub fn recording(frequency: F64, hits: [(F64, F64)], rate: Int = 22_050, seed: u32 = 1) -> Sound {
  waves = [
    Wave { frequency, amplitude: 0.4 },
    Wave { frequency: 1.99 * frequency, amplitude: 0.2 },
    Wave { frequency: 2.97 * frequency, amplitude: 0.08 },
    Wave { frequency: 0.18 * frequency, amplitude: 0.04, damping_ratio: 0.02 },
    Wave { frequency: 0.82 * frequency, amplitude: 0.04 },
  ]
  recording_of(waves, hits, rate, seed)
}

// Returns a wave for each amplitude, at one, two, three and more times `frequency`.
pub fn harmonics(frequency: F64, amplitudes: [F64], damping_ratio: F64) -> List<Wave> {
  List.filled_by(amplitudes.size, i => {
    Wave { frequency: frequency * F64(i + 1), amplitude: amplitudes[i], damping_ratio }
  })
}

// Returns a recording in which each hit sets off these waves, over faint noise.
pub fn recording_of(waves: [Wave], hits: [(F64, F64)], rate: Int = 44_100, seed: u32 = 1) -> Sound {
  last_hit = hits.map(((time, _)) => time).max() else 0.0
  var samples = noise(sample_at(last_hit + 0.3, rate), 0.0005, seed)
  for (time, strength) in hits {
    struck = waves.map(wave => Wave { ..wave, amplitude: wave.amplitude * strength })
    add_ring(edit samples, F64(rate), sample_at(time, rate), struck)
  }

  Sound { rate, samples: samples.map(sample => sample.clamp(-1.0, 1.0)) }
}

// Returns the harmonics of a board's acceleration, which grow with their pitch and die together.
pub fn rising_harmonics(frequency: F64, count: Size) -> List<Wave> {
  List.filled_by(count, i => {
    pitch = frequency * F64(i + 1)
    Wave { frequency: pitch, amplitude: F64(i + 1), damping_ratio: 45.0 / (tau * pitch) }
  })
}

// A hammer lands at `time`, pushes in a half sine for `push` seconds, and makes a sound this loud.
pub data Blow { time: F64, push: F64, peak: F64 = 0.6 }

// Returns a recording of blows, in order, on a board in which an instant's push sets off `waves`.
pub fn hammered(waves: [Wave], blows: [Blow], rate: Int = 48_000, seed: u32 = 1) -> Sound {
  var ring = List.filled(sample_at(0.2, rate), 0.0)
  add_ring(edit ring, F64(rate), 0, waves.filter(wave => 2.0 * wave.frequency < F64(rate)))

  var samples = noise(sample_at(blows[blows.size - 1].time + 0.3, rate), 0.0005, seed)
  for blow in blows {
    last = sample_at(blow.push, rate)
    force = List.filled_by(last + 1, at => (pi * F64(last - at) / (blow.push * F64(rate))).sin())
    padded = List.filled(last, 0.0) + ring
    heard = List.filled_by(ring.size, at => math.dot(force, padded[at..at + force.size]))
    loudest = heard.map(sample => sample.abs()).max() else panic("the ring isn't empty")
    start = sample_at(blow.time, rate)
    for at, sample in heard { samples[start + at] += blow.peak * sample / loudest }
  }

  Sound { rate, samples }
}

pub fn with_offset(sound: Sound, offset: F64) -> Sound {
  Sound { rate: sound.rate, samples: sound.samples.map(sample => sample + offset) }
}

// Returns the sound as a recorder would store it that clips at `ceiling`, and then has a
// Butterworth high-pass filter of one or two poles.
pub fn through_recorder(sound: Sound, ceiling: F64, cutoff: F64, poles: Int) -> Sound {
  require 1 <= poles <= 2

  k = (pi * cutoff / F64(sound.rate)).tan()
  damping = 2.0.sqrt() * k
  (forward, back) = if poles == 1 {
    ([1.0, -1.0, 0.0], [1.0 + k, k - 1.0, 0.0])
  } else {
    ([1.0, -2.0, 1.0], [1.0 + damping + k * k, 2.0 * (k * k - 1.0), 1.0 - damping + k * k])
  }

  var inputs = [0.0; 3], outputs = [0.0; 2], samples = List<F64>()
  for sample in sound.samples {
    inputs = [sample.clamp(-ceiling, ceiling), inputs[0], inputs[1]]
    outputs = [(math.dot(forward, inputs) - math.dot(back[1..], outputs)) / back[0], outputs[0]]
    samples.push(outputs[0])
  }

  Sound { rate: sound.rate, samples }
}

fn sample_at(seconds: F64, rate: Int) -> Int {
  (seconds * F64(rate)).to_int() else panic("a test's times are finite")
}

pub fn wav_of(sound: Sound) -> List<u8> {
  var frames = List<u8>()
  for sample in sound.samples {
    frames.put_le16(u16.wrap((sample * 32_768.0).round().to_int_clamped(-32_768, 32_767)))
  }

  wav_file(format_fields(1, 16, rate: u32(sound.rate)), frames)
}
