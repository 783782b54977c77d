// Picks out the bursts that a sharp or a dull bounce leaves in a predictor's errors.
import math
import ./magnitudes { peak }
import ./taps { hit_rise }
import ./thinning { ThinnedTap }

// A burst has to reach the `faintest` fraction of the first hit's, which an echo doesn't, and
// `over_median` times the median error, which noise doesn't. It builds up within `attack` samples,
// and is compared with the `memory` before those. Most of its push is within `reach` of its middle.
pub table Bounce | faintest: F64 | over_median: F64 | attack: Int | memory: Int | reach: Reach {
  sharp          | 0.15          | 9.0              | 6           | 16          | instant
  dull           | 0.2           | 15.0             | 16          | 48          | long_push
}

// On a long board, the blur needs `min_samples` thinned samples to leave out the overtones.
pub data Reach { micros: Int, min_samples: Size }

const instant = Reach { micros: 0, min_samples: 0 }
const long_push = Reach { micros: 350, min_samples: 7 }

// The errors are mostly a hit's highest pitches, which a bounce that pushes for longer hardly has.
// Blurring leaves the low ones, where it's as strong as it sounds.
pub fn Bounce.blur(self, tap: ThinnedTap, errors: [F64]) -> List<F64> {
  reach = max(tap.samples_in(@reach.micros), @reach.min_samples)
  if reach == 0 { return copy errors }  // The sum below would give the same, more slowly.

  width = 2 * reach + 1
  weights = List.filled_by(width, at => F64((at + 1) * (width - at)))
  silence = List.filled(reach, 0.0)
  padded = silence + errors + silence
  List.filled_by(errors.size, at => math.dot(weights, padded[at..at + width]))
}

// Errors that are blurred for one kind of bounce, and the level that its burst has to pass.
pub data Bursts { bounce: Bounce, errors: List<F64>, threshold: F64 }

// The positions from `from` up to `to`.
pub data Stretch { from: Int, to: Int }

// The first hit lies in `hit`. In `settled`, its burst is over and the predictor was fitted.
pub fn Bounce.bursts(
  self,
  tap: ThinnedTap,
  errors: [F64],
  hit: Stretch,
  settled: Stretch,
) -> Bursts {
  blurred = @blur(tap, errors)
  noise = blurred[settled.from..settled.to].map(error => error.abs()).sorted()
  threshold = max(@faintest * peak(blurred, hit.from, hit.to), @over_median * noise[noise.size / 2])
  Bursts { bounce: self, errors: blurred, threshold }
}

// Whether an error from `from` up to `to` is over the threshold, and well above those before it.
pub fn Bursts.jumps(self, from: Int, to: Int) -> Bool {
  for at in from..to {
    (error, start) = (@errors[at].abs(), at - @bounce.attack)
    if error > @threshold and error > hit_rise * peak(@errors, start - @bounce.memory, start) {
      return true
    }
  }

  false
}
