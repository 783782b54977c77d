// Decides from a board's taps whether it goes in a bin or on the retest list.
import ./agreement { Estimate, Megapascals, three_agree_from }
import ./bins { Bin, bin_for }
import ./board { Board }
import ./ring { Reading }

pub data Placement { bin: Bin, estimate: Estimate, board: Board }

pub type Reason =
  | bad_input(Text)
  | odd_density(F64)
  | too_few_taps
  | unclear_taps
  | taps_disagree
  | taps_conflict
  | overtones

pub type Verdict = sorted(Placement) | retest(Reason)

pub data Tally { measured: Size = 0, clipped: Size = 0, double_hits: Size = 0, unclear: Size = 0 }

pub fn Tally.of(readings: [Reading]) -> Tally {
  // Every tap is counted once, as what it is.
  claim result.measured + result.clipped + result.double_hits + result.unclear == readings.size
  claim result.clipped == readings.count(reading => reading is :clipped)
  claim result.double_hits == readings.count(reading => reading is :double_hit)
  claim result.unclear == readings.count(reading => reading is :unclear)

  Tally {
    measured: readings.count(reading => reading is :hertz(_)),
    clipped: readings.count(reading => reading is :clipped),
    double_hits: readings.count(reading => reading is :double_hit),
    unclear: readings.count(reading => reading is :unclear),
  }
}

pub fn Tally.total(self) -> Int { @measured + @clipped + @double_hits + @unclear }

pub fn stiffnesses(board: Board, readings: [Reading]) -> List<Megapascals> {
  // A discarded tap has no say, and each measured one gives its own stiffness.
  claim result.size == readings.count(reading => reading is :hertz(_))
  claim every i, reading in readings.filter(each => each is :hertz(_)) {
    reading is :hertz(frequency) and result[i] == board.stiffness_at(frequency)
  }

  var found = List<Megapascals>()
  for at, reading in readings {
    invariant found.size == readings[..at].count(each => each is :hertz(_))

    if reading is :hertz(frequency) { found.push(board.stiffness_at(frequency)) }
  }

  found
}

spec fn are_enough_to_sort(taps: [Megapascals]) -> Bool {
  taps.any(low => three_agree_from(taps, low))
    and not agreement.conflict(taps)
    and not agreement.may_be_overtones(taps)
}

// Whether this is the placement that the sorting rules give for a board's measured taps.
spec fn Placement.follows_from(self, taps: [Megapascals], shop: [Bin]) -> Bool {
  // The bin never promises more than any three agreeing taps show, less 3%.
  is_safe = every low in taps {
    if three_agree_from(taps, low) { @bin.floor * 100 <= low * 97 }
  }

  // Any better bin of the shop's would promise too much.
  is_best = every other in shop {
    if other.floor > @bin.floor { other.floor * 100 > @estimate.lowest * 97 }
  }

  three_agree_from(taps, @estimate.lowest)
    and @estimate.summarizes(taps)
    and (shop.has(@bin) or @bin == bins.bottom_bin)
    and is_safe
    and is_best
}

// Whether the verdict keeps every sorting rule, for a board whose measured taps are these.
pub spec fn Verdict.is_right_for(self, board: Board, taps: [Megapascals], shop: [Bin]) -> Bool {
  match self {
    :sorted(placement) => are_enough_to_sort(taps)
      and placement.follows_from(taps, shop)
      and identical(placement.board, board)
    :retest(_) => not are_enough_to_sort(taps)
  }
}

pub fn judge(board: Board, readings: [Reading], shop: [Bin]) -> Verdict {
  claim if 80.0 <= board.density <= 1_400.0 {
    result.is_right_for(board, stiffnesses(board, readings), shop)
  } else {
    result is :retest(:odd_density(_))
  }

  if not board.has_density_of_wood() { return :retest(:odd_density(board.density)) }
  match agreement.consensus(stiffnesses(board, readings)) {
    :agreed(estimate) => :sorted(Placement { bin: bin_for(shop, estimate), estimate, board })
    :conflicting => :retest(:taps_conflict)
    :overtones => :retest(:overtones)
    :too_few => :retest(why_too_few(Tally.of(readings)))
  }
}

// `judge`'s claim rules out these harms. They're worded without the rules for agreeing taps, so
// that a slip in those would show here.
pub proof fn does_no_harm(placement: Placement, board: Board, readings: [Reading], shop: [Bin]) {
  spec taps = stiffnesses(board, readings)
  spec is_sorted = Verdict.sorted(placement).is_right_for(board, taps, shop)

  // A sorted board had three taps that weren't clipped or double hits.
  claim if is_sorted { readings.count(reading => reading is :hertz(_)) >= 3 }

  // No board is sold at about four or nine times what one of its taps says, as an overtone gives.
  claim if is_sorted {
    every tap in taps {
      not (38 * tap <= 10 * placement.estimate.lowest <= 42 * tap)
        and not (85 * tap <= 10 * placement.estimate.lowest <= 95 * tap)
    }
  }
}

fn why_too_few(tally: Tally) -> Reason {
  if tally.measured >= agreement.taps_needed { return :taps_disagree }
  if tally.measured + tally.unclear >= agreement.taps_needed {
    :unclear_taps
  } else {
    :too_few_taps
  }
}
