fn taps_between(lowest: Megapascals, highest: Megapascals) -> Estimate {
  Estimate { taps: 3, lowest, median: highest, highest }
}

expect bin_for(shop_bins, taps_between(20_000, 20_100)).name == "select"
expect bin_for(shop_bins, taps_between(9_000, 9_100)).name == "standard"
expect bin_for(shop_bins, taps_between(1, 1)).name == "utility"
expect bin_for([], taps_between(20_000, 20_100)).name == "utility"

test "a board that straddles two bins goes in the lower" {
  expect bin_for(shop_bins, taps_between(13_900, 14_100)).name == "stiff"
  expect bin_for(shop_bins, taps_between(14_432, 14_600)).name == "stiff"
  expect bin_for(shop_bins, taps_between(14_433, 14_600)).name == "select"
}

test "the usual bins start at 14, 11 and 8 GPa" {
  (enough, name, below) =
    each((14_433, "select", "stiff"), (11_341, "stiff", "standard"), (8_248, "standard", "utility"))
  expect bin_for(shop_bins, taps_between(enough, enough)).name == name
  expect bin_for(shop_bins, taps_between(enough - 1, enough)).name == below
}

test "the order of the bins doesn't matter" (stiffness: Megapascals) {
  estimate = taps_between(stiffness, stiffness)
  expect bin_for(shop_bins.reversed(), estimate) == bin_for(shop_bins, estimate)
}
