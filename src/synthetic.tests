// Makes up sounds whose tones are known, for the other tests.
import math { tau }
import random

pub data Wave { frequency: F64, amplitude: F64, damping_ratio: F64 = 0.01 }

// Adds a ring that begins at the sample `start`.
pub fn add_ring(edit samples: [F64], rate: F64, start: Int, waves: [Wave]) {
  for wave in waves {
    for at in start..samples.size {
      phase = tau * wave.frequency * F64(at - start) / rate
      level = wave.amplitude * (-wave.damping_ratio * phase).exp()
      if level.abs() < 1e-6 { break }
      samples[at] += level * phase.sin()
    }
  }
}

pub fn noise(size: Size, level: F64, seed: u32 = 1) -> List<F64> {
  var rng = random.new(seed)
  List.filled_by(size, _ => level * rng.normal())
}
