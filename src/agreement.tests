expect consensus([]) == :too_few
expect consensus([10_000, 10_000]) == :too_few
expect consensus([8_000, 10_000, 12_000]) == :too_few

test "three taps agree within 2%, and no further" {
  expect consensus([10_200, 10_000, 10_100])
    == :agreed(Estimate { taps: 3, lowest: 10_000, median: 10_100, highest: 10_200 })
  expect consensus([10_201, 10_000, 10_100]) == :too_few
}

test "stray taps are left out" {
  expect consensus([40_000, 10_000, 3_000, 10_010, 40_000, 10_020])
    == :agreed(Estimate { taps: 3, lowest: 10_000, median: 10_010, highest: 10_020 })
}

test "a stray tap isn't left out if it's a quarter or a ninth as stiff, within 6%" {
  expect consensus([10_000, 10_000, 10_000, each(2_359, 2_500, 2_659, 1_049, 1_182)]) == :overtones
  expect consensus([10_000, 10_000, 10_000, each(2_358, 2_660, 1_048, 1_183)]) is :agreed(_)
}

test "two sets of agreeing taps both count, unless they're far apart" {
  expect consensus([11_000, 11_000, 11_000, 10_000, 10_000, 10_000])
    == :agreed(Estimate { taps: 6, lowest: 10_000, median: 10_000, highest: 11_000 })
  expect consensus([11_001, 11_001, 11_001, 11_001, 10_000, 10_000, 10_000]) == :conflicting
}

test "the uncertainty reaches 3% past the taps" {
  estimate = Estimate { taps: 3, lowest: 10_000, median: 10_100, highest: 10_150 }
  expect (estimate.at_least(), estimate.at_most()) == (9_700, 10_455)
  expect estimate.spread_percent() == 1.5
}

// The readings that are in some agreeing trio, found by trying every trio.
fn in_a_trio(readings: [Megapascals]) -> List<Megapascals> {
  var places = Set<Int>()
  for i in 0..readings.size {
    for j in 0..i {
      for k in 0..j {
        trio = [readings[i], readings[j], readings[k]].sorted()
        if (trio[2] - trio[0]) * 50 <= trio[0] { places.extend([i, j, k]) }
      }
    }
  }

  places.map(place => readings[place]).sorted()
}

test "matches a search of every trio" (steps: List<u8>) {
  readings: List<Megapascals> = steps.first_items(12).map(step => 10_000 + 50 * (Int(step) % 25))
  trios = in_a_trio(readings)
  match consensus(readings) {
    :too_few => expect trios.is_empty()
    :conflicting => expect (trios[trios.size - 1] - trios[0]) * 10 > trios[0]
    :overtones => panic("these readings are all within 12%")
    :agreed(estimate) => {
      expect estimate.taps == trios.size and estimate.spread_percent() <= 10.0
      expect trios.first() == estimate.lowest and trios.last() == estimate.highest
      expect estimate.median == trios.reversed()[trios.size / 2]
    }
  }
}
