// The shop's sorting bins.
import ./agreement { Estimate, Megapascals }

// A bin promises that its boards are at least as stiff as its floor, which is in megapascals.
pub data Bin { name: Text, floor: Int }

pub const shop_bins: List<Bin> = [
  Bin { name: "select", floor: 14_000 },
  Bin { name: "stiff", floor: 11_000 },
  Bin { name: "standard", floor: 8_000 },
]

// This takes the boards that reach no other bin.
pub const bottom_bin = Bin { name: "utility", floor: 0 }

// Returns the best bin whose floor is cleared by the whole of the estimate's uncertainty.
pub fn bin_for(bins: [Bin], estimate: Estimate) -> Bin {
  claim bins.has(result) or result == bottom_bin

  // The bin's promise holds even if the lowest tap reads 3% high.
  claim result.floor * 100 <= estimate.lowest * 97

  // A board goes no lower than its uncertainty calls for.
  claim every bin in bins {
    if bin.floor * 100 <= estimate.lowest * 97 { bin.floor <= result.floor }
  }

  bins.filter(bin => bin.floor <= estimate.at_least()).max_by(bin => bin.floor) else bottom_bin
}
