import ./studs { judged, light_stud, measured, taps_at }

fn verdict_for(readings: [Reading]) -> Verdict { judged("A", light_stud, readings).verdict }

test "three good taps sort a board" {
  :sorted(placement) = verdict_for(taps_at([1_000.0, 999.0, 1_001.0])) else panic("it's sorted")
  expect placement.bin.name == "stiff"
  expect placement.estimate == Estimate { taps: 3, lowest: 11_976, median: 12_000, highest: 12_024 }
}

test "each reason for a retest" {
  two = taps_at([1_000.0, 1_000.0])
  expect verdict_for([]) == :retest(:too_few_taps)
  expect verdict_for(two + [:clipped, :double_hit]) == :retest(:too_few_taps)
  expect verdict_for(two + [:unclear]) == :retest(:unclear_taps)
  expect verdict_for(two + taps_at([1_011.0])) == :retest(:taps_disagree)
  expect verdict_for(two + taps_at([1_000.0, 900.0, 900.0, 900.0])) == :retest(:taps_conflict)
}

test "a slipped decimal point doesn't make a board stiff" {
  board = Board { ..measured(light_stud), density: each(4_800.0, 48.0, F64.infinity(), F64.nan()) }
  expect judge(board, taps_at([1e3, 1e3, 1e3]), bins.shop_bins) is :retest(:odd_density(_))
}

test "discarded taps are counted, and change nothing else" {
  good = taps_at([1_000.0, 999.0, 1_001.0])
  mixed = good + [:clipped, :double_hit, :clipped]
  expect verdict_for(mixed) == verdict_for(good)
  expect Tally.of(mixed) == Tally { measured: 3, clipped: 2, double_hits: 1 }
}
