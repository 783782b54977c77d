// Decides from a board's taps whether it goes in a bin or on the retest list.
import ./agreement { Estimate, Megapascals, three_agree_from }
import ./bins { Bin, bin_for }
import ./board { Board }
import ./ring { Reading }

pub data Placement { bin: Bin, estimate: Estimate, board: Board }

pub type Reason =
  | bad_input(Text)
  | odd_density(F64)
  | too_few_taps
  | unclear_taps
  | taps_disagree
  | taps_conflict

pub type Verdict = sorted(Placement) | retest(Reason)

pub data Tally { measured: Size = 0, clipped: Size = 0, double_hits: Size = 0, unclear: Size = 0 }

pub fn Tally.of(readings: [Reading]) -> Tally {
  // Every tap is counted once.
  claim result.measured + result.clipped + result.double_hits + result.unclear == readings.size

  Tally {
    measured: readings.count(reading => reading is :hertz(_)),
    clipped: readings.count(reading => reading is :clipped),
    double_hits: readings.count(reading => reading is :double_hit),
    unclear: readings.count(reading => reading is :unclear),
  }
}

pub fn Tally.total(self) -> Int { @measured + @clipped + @double_hits + @unclear }

pub fn stiffnesses(board: Board, readings: [Reading]) -> List<Megapascals> {
  // A discarded tap has no say.
  claim result.size == readings.count(reading => reading is :hertz(_))

  readings.filter_map(reading => {
    if reading is :hertz(frequency) { some(board.stiffness_at(frequency)) } else { none }
  })
}

pub fn judge(board: Board, readings: [Reading], shop: [Bin]) -> Verdict {
  // A board is sorted only when three taps agree, none of them clipped or a double hit.
  claim if result is :sorted(placement) {
    three_agree_from(stiffnesses(board, readings), placement.estimate.lowest)
      and readings.count(reading => reading is :hertz(_)) >= 3
  }

  // Its bin never promises more than any three agreeing taps show, less 3%.
  claim if result is :sorted(placement) {
    every low in stiffnesses(board, readings) {
      if three_agree_from(stiffnesses(board, readings), low) {
        placement.bin.floor * 100 <= low * 97
      }
    }
  }

  // A board isn't retested without cause.
  claim if board.has_density_of_wood()
      and agreement.consensus(stiffnesses(board, readings)) is :agreed(_) {
    result is :sorted(_)
  }

  claim if result is :sorted(placement) { placement.bin == bin_for(shop, placement.estimate) }

  if not board.has_density_of_wood() { return :retest(:odd_density(board.density())) }
  match agreement.consensus(stiffnesses(board, readings)) {
    :agreed(estimate) => :sorted(Placement { bin: bin_for(shop, estimate), estimate, board })
    :conflicting => :retest(:taps_conflict)
    :too_few => :retest(why_too_few(Tally.of(readings)))
  }
}

fn why_too_few(tally: Tally) -> Reason {
  if tally.measured >= agreement.taps_needed { return :taps_disagree }
  if tally.measured + tally.unclear >= agreement.taps_needed {
    :unclear_taps
  } else {
    :too_few_taps
  }
}
