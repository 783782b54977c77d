// Fits decaying sine waves to a signal by Prony's method, in its least-squares form:
// 1. Find the weights that best predict each sample from the ones before it.
// 2. The roots of the polynomial with those weights give each wave's frequency and decay.
// 3. Fit those waves to the signal to learn how strong each is.
import math { tau }
import ./least_squares
import ./polynomial { Complex }

// This is far more than two for each tone that's wanted. The spare roots soak up noise and the
// board's other vibrations, which would otherwise pull the real tones off pitch.
pub const order = 64
pub const min_samples = 3 * order

// If more than this share of a sound's energy can't be predicted, it's a scrape and not a ring.
const max_noise_share = 0.25

// A wave that's fitted to pure noise gets the energy of a few noise samples, and never this many.
const min_energy_in_noise_samples = 50.0

// A root that grows by more than this over the signal is no part of a ring, and could overflow.
const max_growth = 100.0

// A root counts as real if its imaginary part is no larger than this.
const real_tolerance = 1e-6

// The frequency is in hertz, and the amplitude after t seconds has fallen by e^(-decay t).
pub data Tone {
  frequency: F64,
  decay: F64,
  energy: F64,        // The sum of the squares of the tone's samples, over the fitted signal.
  whole_energy: F64,  // The same from the hit until the tone dies, or infinity if it never does.
}

pub fn Tone.damping_ratio(self) -> F64 { @decay / (tau * @frequency) }

// The weights of the `order` samples before the one that's predicted, oldest first.
pub type Predictor { weights: List<F64> }

// Returns none if the signal is silent, is mostly noise, or is too short to fit.
pub fn Predictor.fit(signal: [F64]) -> Predictor? {
  if signal.size < min_samples { return none }
  rows = signal.size - order
  delayed = List.filled_by(order, first => copy signal[first..first + rows])
  target = signal[order..]
  predictor = Predictor { weights: try least_squares.solve(delayed, target) }
  errors = predictor.errors(signal)
  if math.dot(errors, errors) > max_noise_share * math.dot(target, target) { return none }
  predictor
}

// Returns how far off the prediction is for each sample after the first `order`.
pub fn Predictor.errors(self, signal: [F64]) -> List<F64> {
  require signal.size >= order

  List.filled_by(signal.size - order, at => {
    signal[at + order] - math.dot(@weights, signal[at..at + order])
  })
}

// Returns the tones that stand out from the signal's noise, lowest first, or none if the fit fails.
// `attack` holds the samples from the hit up to the signal, in which a thud spends most of itself.
pub fn Predictor.tones(self, attack: [F64], signal: [F64], sample_rate: F64) -> List<Tone>? {
  roots = try polynomial.roots(@weights.reversed().map(weight => -weight))

  // A wave has two conjugate roots, so keep the upper one. A real root is a drift, with no pitch.
  poles = roots.filter(root => {
    root.imaginary > real_tolerance and root.magnitude().powi(signal.size) < max_growth
  })

  dying = roots.filter(root => root.imaginary.abs() <= real_tolerance and 0.0 < root.real < 1.0)
  drifts = dying.map(root => Mode.new(root, signal.size).waves[0])
  candidates = poles.map(pole => Mode.new(pole, signal.size))
  background = try Background.behind(candidates, drifts, signal)
  modes = try significant(candidates, background, signal)
  from_hit = attack + signal
  fitted = try energies(modes, signal)
  heard = try energies(modes.map(mode => Mode.new(mode.pole, from_hit.size)), from_hit)
  tones = List.filled_by(modes.size, i => Tone {
    frequency: modes[i].pole.angle() / tau * sample_rate,
    decay: -modes[i].pole.magnitude().ln() * sample_rate,
    energy: fitted[i],
    whole_energy: heard[i] / modes[i].share_spent_in(from_hit.size),
  })

  tones.sorted_by(tone => tone.frequency)
}

// A root, with the decaying cosine and sine that its powers trace out.
type Mode { pole: Complex, waves: List<List<F64>> }

fn Mode.new(pole: Complex, size: Size) -> Mode {
  var cosine = List<F64>(), sine = List<F64>(), power = Complex { real: 1.0 }
  for _ in 0..size {
    cosine.push(power.real)
    sine.push(power.imaginary)
    power = power * pole
  }

  Mode { pole, waves: [cosine, sine] }
}

fn Mode.energy(self, amplitudes: [F64]) -> F64 {
  var energy = 0.0
  for i, wave in @waves {
    for j, other in @waves {
      energy += amplitudes[i] * amplitudes[j] * math.dot(wave, other)
    }
  }

  energy
}

// Returns the share of all its energy that the mode gives out in its first samples.
fn Mode.share_spent_in(self, samples: Size) -> F64 {
  max(1.0 - @pole.magnitude().powi(2 * samples), 0.0)
}

// Returns how much of the signal's energy this mode can account for alone.
fn Mode.energy_in(self, signal: [F64]) -> F64 {
  @energy(least_squares.solve(@waves, signal) else panic("neither of a pole's waves is zero"))
}

// The last wave is level. Without it, any offset would count as noise, and hide the faint tones.
fn waves_of(modes: [Mode], size: Size) -> List<List<F64>> {
  modes.flat_map(mode => mode.waves) + [List.filled(size, 1.0)]
}

// Returns the energy of each mode, when they're fitted to the signal together.
fn energies(modes: [Mode], signal: [F64]) -> List<F64>? {
  amplitudes = try least_squares.solve(waves_of(modes, signal.size), signal)
  List.filled_by(modes.size, i => modes[i].energy(amplitudes[2 * i..2 * i + 2]))
}

fn unexplained(modes: [Mode], drifts: [List<F64>], signal: [F64]) -> List<F64>? {
  waves = waves_of(modes, signal.size) + drifts
  least_squares.residual(waves, try least_squares.solve(waves, signal), signal)
}

fn min_energy_over(noise: [F64]) -> F64 {
  min_energy_in_noise_samples * math.dot(noise, noise) / F64(noise.size)
}

// What a signal holds besides its tones.
data Background { drifts: List<List<F64>>, noise: List<F64> }

// A low-cut filter of one pole leaves a loud drift, which would hide faint tones if it counted as
// noise. Drifts that were only fitted to noise are dropped, since they can soak up a thud.
fn Background.behind(modes: [Mode], take drifts: List<List<F64>>, signal: [F64]) -> Background? {
  noise = try unexplained(modes, drifts, signal)
  if not drifts.is_empty() {
    drifting = try unexplained(modes, [], signal)
    if math.dot(drifting, drifting) - math.dot(noise, noise) <= min_energy_over(noise) {
      return Background { drifts: [], noise: drifting }
    }
  }

  Background { drifts, noise }
}

// Picks modes one at a time, for as long as the next explains more than noise would. If all were
// fitted together, spare ones could get large amplitudes that cancel, and pass for loud tones.
fn significant(take candidates: List<Mode>, background: Background, signal: [F64]) -> List<Mode>? {
  min_energy = min_energy_over(background.noise)
  var chosen = List<Mode>()
  loop {
    left = try unexplained(chosen, background.drifts, signal)
    best = candidates.find_max_by(mode => mode.energy_in(left)) else return chosen
    if candidates[best].energy_in(left) <= min_energy { return chosen }
    chosen.push(candidates.swap_remove(best))
  }
}
