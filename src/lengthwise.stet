// Picks out a board's lengthwise vibration from among the tones of a ring.
//
// A pulse that runs from end to end rings at speed / (2 × length), and at two and three times that.
// The board's bending has no such pattern, so it's the overtones that identify the vibration. The
// loudest tone alone wouldn't do, since that's often an overtone.
import ./prony { Tone }

// The speed of sound along the grain of any sound wood, in meters a second.
const slowest_sound = 2_000.0
const fastest_sound = 7_000.0

const harmonics = 3

// Knots and the board's width move an overtone off its whole multiple by up to this fraction.
const tuning_tolerance = 0.03

// A pitch that's high by more than this uses up the 3% that's allowed for in the stiffness.
const close_tuning = 0.015

// A tone that's damped less than this is a motor or a hum, and one that's damped more is a thud.
const min_damping_ratio = 0.001
const max_damping_ratio = 0.08

// A thud that's damped this much is over within half a cycle, and so has no pitch to speak of.
const pitchless_damping_ratio = 1.0

// The best reading of the tones must have this many times the support of any other.
const winning_margin = 4.0

// A bright ring's harmonics have at least this many times the energy of the other tones in range.
const bright_margin = 10.0

// If an overtone and its own multiples have more than this share of a bright ring's energy, that
// may be the pitch, and the rest may be bending.
const max_overtone_share = 0.8

// A lone trace of a lower vibration is taken for bending if it has under this share of the ring's
// energy.
const lone_trace_share = 0.01

// The fit turns an early echo into false tones. Most have less than this share of the ring's
// energy, and are also damped more than this.
const echo_share = 0.001
const echo_damping_ratio = 0.025

// The highest frequency that matters for a board of this length, in meters.
pub fn highest_overtone(length: F64) -> F64 { F64(harmonics) * fastest_sound / (2.0 * length) }

fn is_damped_like_wood(tone: Tone) -> Bool {
  min_damping_ratio <= tone.damping_ratio() <= max_damping_ratio
}

// A tone, taken to be this multiple of the fundamental.
data Partial { harmonic: Int, tone: Tone }

fn Partial.near(fundamental: F64, harmonic: Int, tones: [Tone]) -> Partial? {
  in_tune = tones.filter(tone => is_in_tune(tone.frequency, fundamental * F64(harmonic)))
  Partial { harmonic, tone: try in_tune.max_by(tone => tone.energy) }
}

fn Partial.pitch(self) -> F64 { @tone.frequency / F64(@harmonic) }

// One reading of the tones, as a fundamental and its overtones, lowest first. One of them may be
// missing, even the fundamental, which a small microphone can lose.
data Series { partials: List<Partial> } where partials.size >= 2

fn Series.near(fundamental: F64, tones: [Tone]) -> Series? {
  var partials = List<Partial>()
  for harmonic in 1..=harmonics {
    if Partial.near(fundamental, harmonic, tones) is some(partial) { partials.push(partial) }
  }

  if partials.size >= 2 { Series { partials } } else { none }
}

fn is_in_tune(frequency: F64, pitch: F64) -> Bool {
  claim result == ((frequency - pitch).abs() <= 0.03 * pitch)

  (frequency - pitch).abs() <= tuning_tolerance * pitch
}

fn Series.fundamental(self) -> F64 { @partials[0].pitch() }
fn Series.energy(self) -> F64 { @partials.sum(partial => partial.tone.energy) }
fn Series.whole_energy(self) -> F64 { @partials.sum(partial => partial.tone.whole_energy) }

// The lowest partial gives the pitch, since knots and width move it least. But bending can take its
// place. So if no overtone bears it out, and two tones point lower, the highest of those is used.
fn Series.pitch(self, tones: [Tone]) -> F64 {
  least = @fundamental() / (1.0 + close_tuning)
  overtones = @partials[1..].map(partial => partial.pitch())
  if overtones.any(pitch => pitch >= least) { return @fundamental() }

  first = @partials[0]
  beside = tones.filter(tone => is_in_tune(tone.frequency, first.tone.frequency))
  others = overtones + beside.map(tone => Partial { ..first, tone }.pitch())
  lower = others.filter(pitch => pitch < least).sorted()
  if lower.size >= 2 { lower[lower.size - 1] } else { @fundamental() }
}

// The evidence for a series lies in its pairs of tones. Multiplying their energies keeps a loud
// tone from winning with the help of a faint one that happens to be in tune.
fn Series.support(self) -> F64 {
  var support = 0.0
  for i, partial in @partials {
    for lower in @partials[..i] { support += partial.tone.energy * lower.tone.energy }
  }

  support
}

// Whether this series is whole, and has the other's fundamental as one of its overtones.
fn Series.lies_beneath(self, other: Series) -> Bool {
  @partials.size == harmonics
    and @partials[1..].any(partial => is_in_tune(partial.tone.frequency, other.fundamental()))
}

fn Series.casts_doubt_on(self, best: Series) -> Bool {
  // The best series' own overtones form a series too, which is no evidence against it.
  if is_in_tune(@fundamental(), best.fundamental()) or best.lies_beneath(self) { return false }

  // The supports can muffle the odd harmonics and leave the even ones loud, so a series that lies
  // beneath counts however faint it is.
  @lies_beneath(best) or @support() * winning_margin > best.support()
}

fn counts_alone(tone: Tone, series: Series) -> Bool {
  tone.whole_energy >= lone_trace_share * series.whole_energy()
}

fn is_more_than_echo(tone: Tone, series: Series) -> Bool {
  tone.energy >= echo_share * series.energy() or tone.damping_ratio() <= echo_damping_ratio
}

// The supports can muffle a lower vibration's own harmonics, so this many faint traces of them are
// enough to leave a doubt.
const enough_traces = 2

// Counts the traces of a vibration at this frequency. One that's loud is enough alone.
fn Series.traces_at(self, frequency: F64, tones: [Tone]) -> Size {
  claim if has_wood_at(tones, frequency) { result >= 1 }
  claim every tone in tones {
    if is_in_tune(tone.frequency, frequency) and counts_alone(tone, self) { result >= 2 }
  }

  traces = tones.filter(tone => is_in_tune(tone.frequency, frequency))
  if traces.any(tone => counts_alone(tone, self)) { return enough_traces }
  traces.count(tone => is_more_than_echo(tone, self))
}

// Counts the traces of a vibration at half or a third of this pitch, as `multiple` says.
fn Series.traces_under(self, pitch: F64, multiple: Int, tones: [Tone]) -> Int {
  lower = pitch / F64(multiple)
  var traces = 0
  for harmonic in 1..harmonics * multiple {
    if harmonic % multiple != 0 { traces += @traces_at(lower * F64(harmonic), tones) }
  }

  traces
}

// Whether the series, at this pitch, could be every second or third harmonic of a lower vibration.
fn Series.may_be_overtones(self, pitch: F64, multiple: Int, tones: [Tone]) -> Bool {
  @traces_under(pitch, multiple, tones) >= enough_traces
}

// Whether the board may ring at a third of this pitch, however slow its wood would have to be.
fn Series.may_be_rotten(self, pitch: F64, tones: [Tone]) -> Bool {
  tones.any(tone => {
    is_in_tune(tone.frequency, pitch / 3.0)
      and tone.damping_ratio() < pitchless_damping_ratio
      and counts_alone(tone, self)
  })
}

spec fn has_wood_at(tones: [Tone], pitch: F64) -> Bool {
  any tone in tones {
    0.001 <= tone.damping_ratio() <= 0.025 and is_in_tune(tone.frequency, pitch)
  }
}

// Whether a vibration's first and third harmonics are both there, however faintly.
spec fn has_odd_pair(tones: [Tone], pitch: F64) -> Bool {
  has_wood_at(tones, pitch * 1.0) and has_wood_at(tones, pitch * 3.0)
}

// Whether the tones bear out that a ring at this pitch isn't the overtones of a lower vibration.
spec fn Series.is_lowest(self, pitch: F64, tones: [Tone]) -> Bool {
  // No tone at 1/3, 1/2, 3/2 or 5/2 of it has 1% of its energy. Under it, a thud counts too.
  not has_odd_pair(tones, pitch / 2.0) and every tone in tones {
    if tone.whole_energy >= 0.01 * @whole_energy()
        and 0.001 <= tone.damping_ratio()
        and (tone.damping_ratio() <= 0.08 or tone.frequency < pitch) {
      not (is_in_tune(tone.frequency, pitch / 3.0) and tone.damping_ratio() < 1.0)
        and every odd in 1..6 by 2 { not is_in_tune(tone.frequency, pitch / 2.0 * F64(odd)) }
    }
  }
}

// Whether the true vibration could be at half or a third of `pitch`. Sound wood rings no lower than
// `lowest`.
fn Series.may_hide_lower(self, pitch: F64, tones: [Tone], lowest: F64) -> Bool {
  claim result or @is_lowest(pitch, tones)

  // A thud under the pitch may be the true vibration, muffled. Those above it are mostly an echo's.
  suspects = tones.filter(tone => {
    min_damping_ratio <= tone.damping_ratio()
      and (tone.damping_ratio() <= max_damping_ratio or tone.frequency < pitch)
  })

  prove if has_odd_pair(tones, pitch / 2.0) { has_odd_pair(suspects, pitch / 2.0) }
  if @may_be_overtones(pitch, 2, suspects) { return true }
  if @may_be_rotten(pitch, suspects) { return true }

  // Bending falls in tune with the many thirds too easily, so the rest count only where sound wood
  // could ring that low.
  pitch / 3.0 >= lowest * (1.0 - tuning_tolerance) and @may_be_overtones(pitch, 3, suspects)
}

fn every_series(tones: [Tone], anchors: [Tone]) -> List<Series> {
  var found = List<Series>()
  for anchor in anchors {
    for harmonic in 1..=harmonics {
      if Series.near(anchor.frequency / F64(harmonic), tones) is some(series) { found.push(series) }
    }
  }

  found
}

// Returns the series that stands out by its first three harmonics, if one does.
fn clear_winner(candidates: [Series], in_band: [Tone]) -> Series? {
  best = try candidates.max_by(series => series.support())
  has_rival = candidates.any(other => other.casts_doubt_on(best))

  // A tap on the end puts most of its sound into the lengthwise vibration.
  is_dominant = 2.0 * best.energy() >= in_band.sum(tone => tone.energy)
  if is_dominant and not has_rival { best } else { none }
}

// Returns the partials, and the higher harmonics up to the first that's missing. Those drift flat,
// so each is tuned to the one before it.
fn Series.all_harmonics(self, tones: [Tone]) -> List<Partial> {
  var found = @partials
  for harmonic in harmonics + 1..=harmonics + tones.size - @partials.size {
    found.push(Partial.near(found[found.size - 1].pitch(), harmonic, tones) else break)
  }

  found
}

// A sharp tap on a long board gives a bright ring, whose high harmonics are louder than its first
// three. It's known by an unbroken run of harmonics, which share nearly all of the sound.
fn Series.is_bright(self, ringing: [Tone], in_band: [Tone]) -> Bool {
  run = @all_harmonics(ringing)
  energy = run.sum(partial => partial.tone.energy)
  others = in_band.filter(tone => not run.any(partial => partial.tone == tone))
  if run.size <= harmonics or energy < bright_margin * others.sum(tone => tone.energy) {
    return false
  }

  // A muffled lower vibration would be loudest between the high harmonics.
  (low, high) = (@fundamental() * F64(harmonics), run[run.size - 1].tone.frequency)
  between = others.count(tone => low < tone.frequency < high and is_more_than_echo(tone, self))
  if between >= enough_traces { return false }

  run.filter(partial => partial.harmonic > 1).all(overtone => {
    multiples = run.filter(partial => partial.harmonic % overtone.harmonic == 0)
    multiples.sum(partial => partial.tone.energy) <= max_overtone_share * energy
  })
}

// A sharp tap leaves a lower vibration's first harmonics faint even before the supports muffle
// them. So the lone trace that's excused in any other ring rules out a bright one.
fn bright_series(candidates: [Series], tones: [Tone], in_band: [Tone]) -> Series? {
  ringing = tones.filter(is_damped_like_wood)
  bright = try candidates.first_where(series => series.is_bright(ringing, in_band))

  // Here a thud counts as a trace at any pitch, so only hums are left out.
  dying = tones.filter(tone => min_damping_ratio <= tone.damping_ratio())
  traces = [2, 3].sum(multiple => bright.traces_under(bright.fundamental(), multiple, dying))
  if traces == 0 { bright } else { none }
}

// Returns the frequency of the lengthwise vibration, or none if the tones leave it in doubt.
pub fn fundamental(tones: [Tone], length: F64) -> F64? {
  // The answer is never the pitch of a ring that has the traces of a lower vibration.
  claim if result is some(found) {
    identify(tones, length) is some(vibration) and vibration.series.is_lowest(found, tones)
  }

  identify(tones, length)?.frequency
}

// A series that is accepted as the lengthwise vibration, and the pitch that it gives.
data Vibration { frequency: F64, series: Series }

fn identify(tones: [Tone], length: F64) -> Vibration? {
  (lowest, highest) = (slowest_sound / (2.0 * length), fastest_sound / (2.0 * length))
  ringing = tones.filter(is_damped_like_wood)
  in_band = ringing.filter(tone => lowest <= tone.frequency <= highest_overtone(length))

  // A series that's too slow for sound wood still competes. Otherwise a rotten board's overtones
  // would win, and pass for a stiff board's ring.
  candidates = every_series(ringing, anchors: in_band)
  if clear_winner(candidates, in_band) is some(best)
      and best.as_vibration(tones, lowest, highest) is some(vibration) {
    return vibration
  }

  (try bright_series(candidates, tones, in_band)).as_vibration(tones, lowest, highest)
}

// Returns none if the series may be a lower vibration's overtones, or is out of sound wood's range.
fn Series.as_vibration(self, tones: [Tone], lowest: F64, highest: F64) -> Vibration? {
  frequency = @pitch(tones.filter(is_damped_like_wood))

  // If the lowest partial was outvoted, there are two pitches. Either may be the true one, and a
  // trace can be in tune with just one of them.
  if @may_hide_lower(frequency, tones, lowest) { return none }
  if @may_hide_lower(@fundamental(), tones, lowest) { return none }
  if lowest <= frequency <= highest { Vibration { frequency, series: self } } else { none }
}
