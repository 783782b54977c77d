// Finds the second hit of a hammer that bounces.
//
// It lands while the board is still loud, so the sound needn't get any louder. But a ring is
// predictable and a hit isn't, so each hit shows as a burst of errors in Prony's predictor.
import math
import ./least_squares
import ./magnitudes { peak }
import ./prony { Predictor, order }
import ./taps { hit_rise }
import ./thinning { ThinnedTap }

// A burst has to reach the `faintest` fraction of the first hit's, which an echo doesn't, and
// `over_median` times the median error, which noise doesn't. It builds up within `attack` samples,
// and is compared with the `memory` before those.
table Bounce | faintest: F64 | over_median: F64 | attack: Int | memory: Int {
  sharp      | 0.15          | 9.0              | 6           | 16
  dull       | 0.2           | 15.0             | 16          | 48
}

// Places in a signal that starts `order` samples before the first hit.
data Marks {
  released_at: Int,   // The hammer has left, though thinning smears its hit further.
  free_from: Int,     // The board rings freely from here on.
  rebound_from: Int,  // Anything sooner may be part of one soft hit.
  fitted_to: Int,     // The predictor was fitted to the free ring up to here.
  blur_reach: Size,   // A dull bounce's burst is gathered from this many samples to each side.
  sample_rate: F64,
} where order <= released_at <= free_from <= rebound_from and free_from + order < fitted_to

// A soft mallet can go on pushing for about this long.
const rebound_micros = 4_000

// Most of a dull bounce's push is within this long of its middle. On a long board, the blur needs
// this many thinned samples to leave out the overtones.
const blur_micros = 350
const min_blur_reach = 7

fn Marks.of(tap: ThinnedTap) -> Marks {
  Marks {
    released_at: tap.released_at(),
    free_from: tap.free_from,
    rebound_from: tap.free_after(rebound_micros),
    fitted_to: tap.free_from + tap.fitted().size,
    blur_reach: max(tap.samples_in(blur_micros), min_blur_reach),
    sample_rate: tap.sample_rate(),
  }
}

pub fn is_in(tap: ThinnedTap, predictor: Predictor) -> Bool {
  marks = Marks.of(tap)

  // A short board's fit covers only some 17 ms, and its ring can hide a second hit for far longer.
  double_hit_to = marks.free_from + tap.samples_in(taps.double_hit_millis * 1_000)
  signal = tap.samples.first_items(max(marks.fitted_to, double_hit_to))
  (shows_forward(signal, marks, predictor) and not is_misled_by_echo(signal, marks))
    or shows_backward(signal, marks)
}

// If the fit ends partway through an echo's burst, nothing keeps the predictor's oldest weights
// small, and they give the first hit's burst a second peak. A fit that stops short of the echo has
// no such peak, but still shows a real bounce.
fn is_misled_by_echo(signal: [F64], marks: Marks) -> Bool {
  end = max(marks.fitted_to - 2 * order, marks.free_from)
  predictor = Predictor.fit(signal[marks.free_from..end]) else return false
  errors = errors_by_sample(signal, predictor)
  before = peak(errors, marks.free_from + order, end)
  ends_in_burst = peak(errors, end, marks.fitted_to + order) > hit_rise * before
  ends_in_burst and not shows_forward(signal, Marks { ..marks, fitted_to: end }, predictor)
}

// The padding lines each error up with its sample.
fn errors_by_sample(signal: [F64], predictor: Predictor) -> List<F64> {
  List.filled(order, 0.0) + predictor.errors(signal)
}

fn shows_forward(signal: [F64], marks: Marks, predictor: Predictor) -> Bool {
  plain_errors = errors_by_sample(signal, predictor)

  // The first hit's own burst lasts for as long as the predictor can look back to it.
  settled_from = marks.free_from + order
  Bounce.all.any(bounce => {
    errors = bounce.bring_out(plain_errors, marks)
    threshold = bounce.threshold(errors[..marks.free_from], errors[settled_from..marks.fitted_to])
    match bounce {
      :sharp => {
        jumps_early = bounce.jumps(errors, marks.free_from, settled_from, threshold)
        (jumps_early and not starts_cleanly(signal, marks))
          or errors[settled_from..].any(error => error.abs() > threshold)
      }
      :dull => {
        // A bounce that comes just after the first hit's burst needn't stand out from that burst.
        settled = bounce.bring_out(plain_errors[settled_from..], marks)
        bounce.jumps(errors, marks.rebound_from, errors.size, threshold)
          or bounce.jumps(settled, 0, settled.size, threshold)
      }
    }
  })
}

// Returns the errors of the ring's start, played backward. They run through the settled part that's
// fitted, then the `order` samples that follow the first hit, and then that hit.
fn backward_errors(signal: [F64], marks: Marks) -> List<F64>? {
  settled_from = marks.free_from + order
  end = min(settled_from + prony.min_samples, marks.fitted_to)
  backward = signal[..end].reversed()
  errors_by_sample(backward, try Predictor.fit(backward[..end - settled_from]))
}

// A sharp hit's pulse comes back once in each cycle, so its own burst is a row of spikes. Unlike a
// bounce, those are gone when the sound is played backward.
fn starts_cleanly(signal: [F64], marks: Marks) -> Bool {
  errors = backward_errors(signal, marks) else return false
  hit = errors.size - marks.free_from
  peak(errors, hit - order, hit) < Bounce.sharp.faintest * peak(errors, hit, errors.size)
}

// A quick bounce can hide in the first hit's burst. With the sound played backward, the bounce
// comes first, and so stands alone.
fn shows_backward(signal: [F64], marks: Marks) -> Bool {
  plain_errors = backward_errors(signal, marks) else return false
  hit = plain_errors.size - marks.free_from
  jumps = Bounce.all.any(bounce => {
    errors = bounce.bring_out(plain_errors, marks)
    threshold = bounce.backward_threshold(errors, marks)
    bounce.jumps(errors, hit - order, errors.size - marks.rebound_from, threshold)
  })

  jumps and not is_filter_tail(plain_errors, marks)
}

// A recorder's low-cut filter answers a hit with one slow swing, its tail. For cutoffs of up to
// 150 Hz, that's close to a parabola times e^(-tail_decay t), after t seconds. A curve with more
// terms would fit a quick bounce too.
const tail_decay = 600.0
const tail_terms = 3

// A faint echo leaves under this fraction of a bounce's threshold beside the tail.
const max_beside_tail = 0.6

// Played backward, a tail swells as a bounce's burst does. But it's smooth all the way to the hit,
// so taking it away leaves next to nothing.
fn is_filter_tail(backward: [F64], marks: Marks) -> Bool {
  errors = backward.reversed()[marks.released_at..marks.free_from + order]
  terms = List.filled_by(tail_terms, power => List.filled_by(errors.size, at => {
    age = tail_decay * F64(at + 1) / marks.sample_rate
    age.powi(power) * (-age).exp()
  }))

  weights = least_squares.solve(terms, errors) else return false
  rest = least_squares.residual(terms, weights, errors)
  Bounce.all.all(bounce => {
    threshold = bounce.backward_threshold(bounce.bring_out(backward, marks), marks)
    peak(bounce.bring_out(rest, marks), 0, rest.size) <= max_beside_tail * threshold
  })
}

// The errors are mostly a hit's highest pitches, which a bounce that pushes for longer hardly has.
// Blurring leaves the low ones, where it's as strong as it sounds.
fn Bounce.bring_out(self, errors: [F64], marks: Marks) -> List<F64> {
  if self is :sharp { return copy errors }

  width = 2 * marks.blur_reach + 1
  weights = List.filled_by(width, at => F64((at + 1) * (width - at)))
  silence = List.filled(marks.blur_reach, 0.0)
  padded = silence + errors + silence
  List.filled_by(errors.size, at => math.dot(weights, padded[at..at + width]))
}

fn Bounce.threshold(self, first_burst: [F64], fitted: [F64]) -> F64 {
  median = fitted.map(error => error.abs()).sorted()[fitted.size / 2]
  max(@faintest * peak(first_burst, 0, first_burst.size), @over_median * median)
}

fn Bounce.backward_threshold(self, errors: [F64], marks: Marks) -> F64 {
  hit = errors.size - marks.free_from
  @threshold(errors[hit..], errors[order..hit - order])
}

// Whether an error from `from` up to `to` is over the threshold, and well above those before it.
fn Bounce.jumps(self, errors: [F64], from: Int, to: Int, threshold: F64) -> Bool {
  for at in from..to {
    error = errors[at].abs()
    if error > threshold and error > hit_rise * peak(errors, at - @attack - @memory, at - @attack) {
      return true
    }
  }

  false
}
