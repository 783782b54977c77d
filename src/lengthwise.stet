// Picks out a board's lengthwise vibration from among the tones of a ring. Each part has one job:
// - series finds the ways to read the tones as a fundamental and its overtones, and the best one.
// - bright recognizes a sharp tap's series, whose first three harmonics are too faint to win.
// - traces looks for signs that a series is only the overtones of a lower vibration.
part lengthwise/series, lengthwise/bright, lengthwise/traces

import ./prony { Tone }

// The speed of sound along the grain of any sound wood, in meters a second.
const slowest_sound = 2_000.0
const fastest_sound = 7_000.0

// The highest frequency that matters for a board of this length, in meters.
pub fn highest_overtone(length: F64) -> F64 { F64(harmonics) * fastest_sound / (2.0 * length) }

// Returns the frequency of the lengthwise vibration, or none if the tones leave it in doubt.
pub fn fundamental(tones: [Tone], length: F64) -> F64? {
  // The answer is never the pitch of a ring that has the traces of a lower vibration.
  claim if result is some(found) {
    identify(tones, length) is some(vibration) and vibration.series.is_lowest(found, tones)
  }

  identify(tones, length)?.frequency
}

// A series that is accepted as the lengthwise vibration, and the pitch that it gives.
data Vibration { frequency: F64, series: Series }

fn identify(tones: [Tone], length: F64) -> Vibration? {
  (lowest, highest) = (slowest_sound / (2.0 * length), fastest_sound / (2.0 * length))
  ringing = tones.filter(is_damped_like_wood)
  in_band = ringing.filter(tone => lowest <= tone.frequency <= highest_overtone(length))

  // A series that's too slow for sound wood still competes. Otherwise a rotten board's overtones
  // would win, and pass for a stiff board's ring.
  candidates = every_series(ringing, anchors: in_band)
  if clear_winner(candidates, in_band) is some(best)
      and best.as_vibration(tones, lowest, highest) is some(vibration) {
    return vibration
  }

  (try bright_series(candidates, tones, in_band)).as_vibration(tones, lowest, highest)
}

// Returns none if the series may be a lower vibration's overtones, or is out of sound wood's range.
fn Series.as_vibration(self, tones: [Tone], lowest: F64, highest: F64) -> Vibration? {
  frequency = @pitch(tones.filter(is_damped_like_wood))

  // If the lowest partial was outvoted, there are two pitches. Either may be the true one, and a
  // trace can be in tune with just one of them.
  if @may_hide_lower(frequency, tones, lowest) { return none }
  if @may_hide_lower(@fundamental(), tones, lowest) { return none }
  if lowest <= frequency <= highest { Vibration { frequency, series: self } } else { none }
}
