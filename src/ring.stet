// Measures the frequency of the lengthwise vibration in each tap of a recording.
import ./bounce
import ./lengthwise
import ./prony { Predictor }
import ./taps { Span }
import ./thinning { ThinnedTap }
import ./wav { Sound }

// What came of one tap. It's unclear if it was cleanly hit, but has no lengthwise vibration that
// can be identified.
pub type Reading = hertz(F64) | clipped | double_hit | unclear

// Returns a reading for each tap on a board of this length, in meters.
pub fn readings(sound: Sound, length: F64) -> List<Reading> {
  taps.isolate(sound).map(tap => match tap {
    :ring(span) => measure(sound, span, length)
    :clipped => :clipped
    :double_hit => :double_hit
  })
}

fn measure(sound: Sound, span: Span, length: F64) -> Reading {
  tap = ThinnedTap.of(sound, span, length) else return :unclear
  predictor = Predictor.fit(tap.fitted()) else return :unclear
  if bounce.is_in(tap, predictor) { return :double_hit }

  tones = predictor.tones(tap.attack(), tap.fitted(), tap.sample_rate()) else return :unclear
  :hertz(lengthwise.fundamental(tones, length) else return :unclear)
}
