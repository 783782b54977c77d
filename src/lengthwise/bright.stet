// Recognizes a bright ring, whose high harmonics are louder than its first three. A sharp tap on a
// long board gives one.
part of lengthwise

// A bright ring's harmonics have at least this many times the energy of the other tones in range.
const bright_margin = 10.0

// If an overtone and its own multiples have more than this share of a bright ring's energy, that
// may be the pitch, and the rest may be bending.
const max_overtone_share = 0.8

// A sharp tap leaves a lower vibration's first harmonics faint even before the supports muffle
// them. So the lone trace that's excused in any other ring rules out a bright one.
fn bright_series(candidates: [Series], tones: [Tone], in_band: [Tone]) -> Series? {
  ringing = tones.filter(is_damped_like_wood)
  bright = try candidates.first_where(series => series.is_bright(ringing, in_band))

  // Here a thud counts as a trace at any pitch, so only hums are left out.
  dying = tones.filter(tone => min_damping_ratio <= tone.damping_ratio())
  traces = [2, 3].sum(multiple => bright.traces_under(bright.fundamental(), multiple, dying))
  if traces == 0 { bright } else { none }
}

// A bright ring has an unbroken run of harmonics, which share nearly all of the sound.
fn Series.is_bright(self, ringing: [Tone], in_band: [Tone]) -> Bool {
  run = @all_harmonics(ringing)
  energy = run.sum(partial => partial.tone.energy)
  others = in_band.filter(tone => not run.any(partial => partial.tone == tone))
  if run.size <= harmonics or energy < bright_margin * others.sum(tone => tone.energy) {
    return false
  }

  // A muffled lower vibration would be loudest between the high harmonics.
  (low, high) = (@fundamental() * F64(harmonics), run[run.size - 1].tone.frequency)
  between = others.count(tone => low < tone.frequency < high and is_more_than_echo(tone, self))
  if between >= enough_traces { return false }

  run.filter(partial => partial.harmonic > 1).all(overtone => {
    multiples = run.filter(partial => partial.harmonic % overtone.harmonic == 0)
    multiples.sum(partial => partial.tone.energy) <= max_overtone_share * energy
  })
}

// Returns the partials, and the higher harmonics up to the first that's missing. Those drift flat,
// so each is tuned to the one before it.
fn Series.all_harmonics(self, tones: [Tone]) -> List<Partial> {
  var found = @partials
  for harmonic in harmonics + 1..=harmonics + tones.size - @partials.size {
    found.push(Partial.near(found[found.size - 1].pitch(), harmonic, tones) else break)
  }

  found
}
