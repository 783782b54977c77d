// Finds the second hit of a hammer that bounces.
//
// It lands while the board is still loud, so the sound needn't get any louder. But a ring is
// predictable and a hit isn't, so each hit shows as a burst of errors in Prony's predictor. A sharp
// hit's burst is a spike.
import ./bursts { Bounce, Bursts, Stretch }
import ./least_squares
import ./magnitudes { peak }
import ./prony { Predictor, order }
import ./taps { double_hit_millis, hit_rise }
import ./thinning { ThinnedTap }

// A bounce is a second burst, with the tap played forward or backward, unless that burst comes from
// the first hit's own pulse, from an echo that misled the fit, or from a low-cut filter.
pub fn is_in(tap: ThinnedTap, predictor: Predictor) -> Bool {
  marks = Marks.of(tap)
  shows_forward = Forward.of(tap, marks, predictor).holds_without_echo_too(forward => {
    forward.has_late_spike()
      or (forward.has_early_spike() and not forward.is_own_pulse())
      or forward.has_dull_burst()
  })

  if shows_forward { return true }

  backward = Backward.of(tap, marks) else return false
  backward.has_quick_burst() and not backward.is_filter_tail()
}

// Positions in a thinned tap.
data Marks {
  free_from: Int,     // The board rings freely from here on.
  rebound_from: Int,  // Anything sooner may be part of one soft hit.
  settled_from: Int,  // The predictor can't look back to the first hit, so its burst is over.
  fitted_to: Int,     // The predictor was fitted to the free ring up to here.
  searched_to: Int,   // A hit that's any later isn't a bounce.
} where order <= free_from <= rebound_from and free_from < settled_from < fitted_to <= searched_to

// A soft mallet can go on pushing for about this long.
const rebound_micros = 4_000

fn Marks.of(tap: ThinnedTap) -> Marks {
  fitted_to = tap.free_from + tap.fitted().size

  // A short board's fit covers only some 17 ms, and its ring can hide a second hit for far longer.
  double_hit_to = tap.free_from + tap.samples_in(double_hit_millis * 1_000)
  Marks {
    free_from: tap.free_from,
    rebound_from: tap.free_after(rebound_micros),
    settled_from: tap.free_from + order,
    fitted_to,
    searched_to: min(max(fitted_to, double_hit_to), tap.samples.size),
  }
}

fn Marks.hit(self) -> Stretch { Stretch { from: 0, to: @free_from } }
fn Marks.settled(self) -> Stretch { Stretch { from: @settled_from, to: @fitted_to } }

// The padding lines each error up with its sample.
fn errors_by_sample(signal: [F64], predictor: Predictor) -> List<F64> {
  List.filled(order, 0.0) + predictor.errors(signal)
}

// One predictor's errors, with the tap played forward.
data Forward { tap: read ThinnedTap, marks: Marks, errors: List<F64>, spikes: Bursts }

fn Forward.of(tap: ThinnedTap, marks: Marks, predictor: Predictor) -> Forward {
  from tap

  errors = errors_by_sample(tap.samples[..marks.searched_to], predictor)
  spikes = Bounce.sharp.bursts(tap, errors, marks.hit(), marks.settled())
  Forward { tap, marks, errors, spikes }
}

// If the fit ends partway through an echo's burst, nothing keeps the predictor's oldest weights
// small, and they give the first hit's burst a second peak. A fit that stops short of the echo has
// no such peak, but still shows a real bounce. So the condition has to hold for both fits.
fn Forward.holds_without_echo_too(self, condition: fn(Forward) -> Bool) -> Bool {
  condition(self) and condition(@short_of_echo() else return true)
}

// Returns none if the fit doesn't end in a burst, or is too short to tell.
fn Forward.short_of_echo(self) -> Forward? {
  end = max(@marks.fitted_to - 2 * order, @marks.free_from)
  predictor = try Predictor.fit(@tap.samples[@marks.free_from..end])
  burst_to = min(@marks.fitted_to + order, @marks.searched_to)
  errors = errors_by_sample(@tap.samples[..burst_to], predictor)
  ends_in_burst = peak(errors, end, burst_to) > hit_rise * peak(errors, @marks.settled_from, end)
  if not ends_in_burst { return none }
  Forward.of(@tap, Marks { ..@marks, fitted_to: end }, predictor)
}

// Once the first hit's burst is over, a spike needn't stand out from what came before it.
fn Forward.has_late_spike(self) -> Bool {
  @spikes.errors[@marks.settled_from..].any(error => error.abs() > @spikes.threshold)
}

fn Forward.has_early_spike(self) -> Bool { @spikes.jumps(@marks.free_from, @marks.settled_from) }

// A sharp hit's pulse comes back once in each cycle, so its own burst is a row of early spikes.
// Unlike a bounce, those are gone when the sound is played backward.
fn Forward.is_own_pulse(self) -> Bool {
  backward = Backward.of(@tap, @marks) else return false
  Backward { errors, settled_to, hit_from, .. } = backward
  peak(errors, settled_to, hit_from) < Bounce.sharp.faintest * peak(errors, hit_from, errors.size)
}

fn Forward.has_dull_burst(self) -> Bool {
  whole = Bounce.dull.bursts(@tap, @errors, @marks.hit(), @marks.settled())
  if whole.jumps(@marks.rebound_from, @errors.size) { return true }

  // A bounce that comes just after the first hit's burst needn't stand out from that burst.
  late = Bursts { ..whole, errors: Bounce.dull.blur(@tap, @errors[@marks.settled_from..]) }
  late.jumps(0, late.errors.size)
}

// The errors of the tap's start, played backward. A quick bounce can hide in the first hit's burst,
// but here it comes first, and so stands alone. The positions are the marks, in reverse.
data Backward {
  tap: read ThinnedTap,
  errors: List<F64>,
  settled_to: Int,  // Its own predictor is fitted up to here.
  rebound_to: Int,
  hit_from: Int,
}

fn Backward.of(tap: ThinnedTap, marks: Marks) -> Backward? {
  end = min(marks.settled_from + prony.min_samples, marks.fitted_to)
  signal = tap.samples[..end].reversed()
  settled_to = end - marks.settled_from
  Backward {
    tap,
    errors: errors_by_sample(signal, try Predictor.fit(signal[..settled_to])),
    settled_to,
    rebound_to: end - marks.rebound_from,
    hit_from: end - marks.free_from,
  }
}

fn Backward.bursts(self, bounce: Bounce) -> Bursts {
  hit = Stretch { from: @hit_from, to: @errors.size }
  bounce.bursts(@tap, @errors, hit, settled: Stretch { from: order, to: @settled_to })
}

fn Backward.has_quick_burst(self) -> Bool {
  Bounce.all.any(bounce => @bursts(bounce).jumps(@settled_to, @rebound_to))
}

// A recorder's low-cut filter answers a hit with one slow swing, its tail. For cutoffs of up to
// 150 Hz, that's close to a parabola times e^(-tail_decay t), after t seconds. A curve with more
// terms would fit a quick bounce too.
const tail_decay = 600.0
const tail_terms = 3

// A faint echo leaves under this fraction of a bounce's threshold beside the tail.
const max_beside_tail = 0.6

// Played backward, a tail swells as a bounce's burst does. But it's smooth all the way to the hit,
// so taking it away leaves next to nothing.
fn Backward.is_filter_tail(self) -> Bool {
  errors = @errors[@settled_to..].reversed()[@tap.released_at()..]
  sample_rate = @tap.sample_rate()
  terms = List.filled_by(tail_terms, power => List.filled_by(errors.size, at => {
    age = tail_decay * F64(at + 1) / sample_rate
    age.powi(power) * (-age).exp()
  }))

  weights = least_squares.solve(terms, errors) else return false
  rest = least_squares.residual(terms, weights, errors)
  Bounce.all.all(bounce => {
    peak(bounce.blur(@tap, rest), 0, rest.size) <= max_beside_tail * @bursts(bounce).threshold
  })
}
