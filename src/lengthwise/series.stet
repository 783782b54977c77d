// Reads the tones as a fundamental and its overtones, and weighs one such series against another.
//
// A pulse that runs from end to end rings at speed / (2 × length), and at two and three times that.
// The board's bending has no such pattern, so it's the overtones that identify the vibration. The
// loudest tone alone wouldn't do, since that's often an overtone.
part of lengthwise

const harmonics = 3

// Knots and the board's width move an overtone off its whole multiple by up to this fraction.
const tuning_tolerance = 0.03

// A pitch that's high by more than this uses up the 3% that's allowed for in the stiffness.
const close_tuning = 0.015

// A tone that's damped less than this is a motor or a hum, and one that's damped more is a thud.
const min_damping_ratio = 0.001
const max_damping_ratio = 0.08

// The best reading of the tones must have this many times the support of any other.
const winning_margin = 4.0

fn is_damped_like_wood(tone: Tone) -> Bool {
  min_damping_ratio <= tone.damping_ratio() <= max_damping_ratio
}

fn is_in_tune(frequency: F64, pitch: F64) -> Bool {
  claim result == ((frequency - pitch).abs() <= 0.03 * pitch)

  (frequency - pitch).abs() <= tuning_tolerance * pitch
}

// A tone, taken to be this multiple of the fundamental.
data Partial { harmonic: Int, tone: Tone }

fn Partial.near(fundamental: F64, harmonic: Int, tones: [Tone]) -> Partial? {
  in_tune = tones.filter(tone => is_in_tune(tone.frequency, fundamental * F64(harmonic)))
  Partial { harmonic, tone: try in_tune.max_by(tone => tone.energy) }
}

fn Partial.pitch(self) -> F64 { @tone.frequency / F64(@harmonic) }

// One reading of the tones, as a fundamental and its overtones, lowest first. One of them may be
// missing, even the fundamental, which a small microphone can lose.
data Series { partials: List<Partial> } where partials.size >= 2

fn Series.near(fundamental: F64, tones: [Tone]) -> Series? {
  var partials = List<Partial>()
  for harmonic in 1..=harmonics {
    if Partial.near(fundamental, harmonic, tones) is some(partial) { partials.push(partial) }
  }

  if partials.size >= 2 { Series { partials } } else { none }
}

fn every_series(tones: [Tone], anchors: [Tone]) -> List<Series> {
  var found = List<Series>()
  for anchor in anchors {
    for harmonic in 1..=harmonics {
      if Series.near(anchor.frequency / F64(harmonic), tones) is some(series) { found.push(series) }
    }
  }

  found
}

fn Series.fundamental(self) -> F64 { @partials[0].pitch() }
fn Series.energy(self) -> F64 { @partials.sum(partial => partial.tone.energy) }
fn Series.whole_energy(self) -> F64 { @partials.sum(partial => partial.tone.whole_energy) }

// The lowest partial gives the pitch, since knots and width move it least. But bending can take its
// place. So if no overtone bears it out, and two tones point lower, the highest of those is used.
fn Series.pitch(self, tones: [Tone]) -> F64 {
  least = @fundamental() / (1.0 + close_tuning)
  overtones = @partials[1..].map(partial => partial.pitch())
  if overtones.any(pitch => pitch >= least) { return @fundamental() }

  first = @partials[0]
  beside = tones.filter(tone => is_in_tune(tone.frequency, first.tone.frequency))
  others = overtones + beside.map(tone => Partial { ..first, tone }.pitch())
  lower = others.filter(pitch => pitch < least).sorted()
  if lower.size >= 2 { lower[lower.size - 1] } else { @fundamental() }
}

// The evidence for a series lies in its pairs of tones. Multiplying their energies keeps a loud
// tone from winning with the help of a faint one that happens to be in tune.
fn Series.support(self) -> F64 {
  var support = 0.0
  for i, partial in @partials {
    for lower in @partials[..i] { support += partial.tone.energy * lower.tone.energy }
  }

  support
}

// Whether this series is whole, and has the other's fundamental as one of its overtones.
fn Series.lies_beneath(self, other: Series) -> Bool {
  @partials.size == harmonics
    and @partials[1..].any(partial => is_in_tune(partial.tone.frequency, other.fundamental()))
}

fn Series.casts_doubt_on(self, best: Series) -> Bool {
  // The best series' own overtones form a series too, which is no evidence against it.
  if is_in_tune(@fundamental(), best.fundamental()) or best.lies_beneath(self) { return false }

  // The supports can muffle the odd harmonics and leave the even ones loud, so a series that lies
  // beneath counts however faint it is.
  @lies_beneath(best) or @support() * winning_margin > best.support()
}

// Returns the series that stands out by its first three harmonics, if one does.
fn clear_winner(candidates: [Series], in_band: [Tone]) -> Series? {
  best = try candidates.max_by(series => series.support())
  has_rival = candidates.any(other => other.casts_doubt_on(best))

  // A tap on the end puts most of its sound into the lengthwise vibration.
  is_dominant = 2.0 * best.energy() >= in_band.sum(tone => tone.energy)
  if is_dominant and not has_rival { best } else { none }
}
