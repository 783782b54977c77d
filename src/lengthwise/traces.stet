// Looks for traces of a lower vibration. If the supports muffle all but every second or third
// harmonic, those that are left form a series, and the board seems four or nine times as stiff.
part of lengthwise

// A lone trace of a lower vibration is taken for bending if it has under this share of the ring's
// energy.
const lone_trace_share = 0.01

// The supports can muffle a lower vibration's own harmonics, so this many faint traces of them are
// enough to leave a doubt.
const enough_traces = 2

// The fit turns an early echo into false tones. Most have less than this share of the ring's
// energy, and are also damped more than this.
const echo_share = 0.001
const echo_damping_ratio = 0.025

// A thud that's damped this much is over within half a cycle, and so has no pitch to speak of.
const pitchless_damping_ratio = 1.0

spec fn has_wood_at(tones: [Tone], pitch: F64) -> Bool {
  any tone in tones {
    0.001 <= tone.damping_ratio() <= 0.025 and is_in_tune(tone.frequency, pitch)
  }
}

// Whether a vibration's first and third harmonics are both there, however faintly.
spec fn has_odd_pair(tones: [Tone], pitch: F64) -> Bool {
  has_wood_at(tones, pitch * 1.0) and has_wood_at(tones, pitch * 3.0)
}

// Whether the tones bear out that a ring at this pitch isn't the overtones of a lower vibration.
spec fn Series.is_lowest(self, pitch: F64, tones: [Tone]) -> Bool {
  // No tone at 1/3, 1/2, 3/2 or 5/2 of it has 1% of its energy. Under it, a thud counts too.
  not has_odd_pair(tones, pitch / 2.0) and every tone in tones {
    if tone.whole_energy >= 0.01 * @whole_energy()
        and 0.001 <= tone.damping_ratio()
        and (tone.damping_ratio() <= 0.08 or tone.frequency < pitch) {
      not (is_in_tune(tone.frequency, pitch / 3.0) and tone.damping_ratio() < 1.0)
        and every odd in 1..6 by 2 { not is_in_tune(tone.frequency, pitch / 2.0 * F64(odd)) }
    }
  }
}

// Whether the true vibration could be at half or a third of `pitch`. Sound wood rings no lower than
// `lowest`.
fn Series.may_hide_lower(self, pitch: F64, tones: [Tone], lowest: F64) -> Bool {
  claim result or @is_lowest(pitch, tones)

  // A thud under the pitch may be the true vibration, muffled. Those above it are mostly an echo's.
  suspects = tones.filter(tone => {
    min_damping_ratio <= tone.damping_ratio()
      and (tone.damping_ratio() <= max_damping_ratio or tone.frequency < pitch)
  })

  prove if has_odd_pair(tones, pitch / 2.0) { has_odd_pair(suspects, pitch / 2.0) }
  if @may_be_overtones(pitch, 2, suspects) { return true }
  if @may_be_rotten(pitch, suspects) { return true }

  // Bending falls in tune with the many thirds too easily, so the rest count only where sound wood
  // could ring that low.
  pitch / 3.0 >= lowest * (1.0 - tuning_tolerance) and @may_be_overtones(pitch, 3, suspects)
}

// Whether the series, at this pitch, could be every second or third harmonic of a lower vibration.
fn Series.may_be_overtones(self, pitch: F64, multiple: Int, tones: [Tone]) -> Bool {
  @traces_under(pitch, multiple, tones) >= enough_traces
}

// Whether the board may ring at a third of this pitch, however slow its wood would have to be.
fn Series.may_be_rotten(self, pitch: F64, tones: [Tone]) -> Bool {
  tones.any(tone => {
    is_in_tune(tone.frequency, pitch / 3.0)
      and tone.damping_ratio() < pitchless_damping_ratio
      and counts_alone(tone, self)
  })
}

// Counts the traces of a vibration at half or a third of this pitch, as `multiple` says.
fn Series.traces_under(self, pitch: F64, multiple: Int, tones: [Tone]) -> Int {
  lower = pitch / F64(multiple)
  var traces = 0
  for harmonic in 1..harmonics * multiple {
    if harmonic % multiple != 0 { traces += @traces_at(lower * F64(harmonic), tones) }
  }

  traces
}

// Counts the traces of a vibration at this frequency. One that's loud is enough alone.
fn Series.traces_at(self, frequency: F64, tones: [Tone]) -> Size {
  claim if has_wood_at(tones, frequency) { result >= 1 }
  claim every tone in tones {
    if is_in_tune(tone.frequency, frequency) and counts_alone(tone, self) { result >= 2 }
  }

  traces = tones.filter(tone => is_in_tune(tone.frequency, frequency))
  if traces.any(tone => counts_alone(tone, self)) { return enough_traces }
  traces.count(tone => is_more_than_echo(tone, self))
}

fn counts_alone(tone: Tone, series: Series) -> Bool {
  tone.whole_energy >= lone_trace_share * series.whole_energy()
}

fn is_more_than_echo(tone: Tone, series: Series) -> Bool {
  tone.energy >= echo_share * series.energy() or tone.damping_ratio() <= echo_damping_ratio
}
