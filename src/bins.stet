// The shop's sorting bins.
import ./agreement { Estimate, Megapascals }

// A bin promises that its boards are at least as stiff as its floor, which is in megapascals.
pub data Bin { name: Text, floor: Int }

// These are used unless the command line gives others.
pub const shop_bins: List<Bin> = [
  Bin { name: "select", floor: 14_000 },
  Bin { name: "stiff", floor: 11_000 },
  Bin { name: "standard", floor: 8_000 },
]

// This takes the boards that reach no other bin.
pub const bottom_bin = Bin { name: "utility", floor: 0 }

// Stiffness as people type and read it.
pub type Gigapascals = Decimal(2)

pub fn gigapascals(megapascals: Int, rounding: Round) -> Gigapascals {
  Gigapascals.units(megapascals).div(10, rounding)
}

// The low end of the uncertainty, as it's printed.
pub fn sure_stiffness(estimate: Estimate) -> Gigapascals {
  claim result.units * 1_000 <= estimate.lowest * 97 < (result.units + 1) * 1_000

  gigapascals(estimate.at_least(), :down)
}

pub Bin is Shown {
  fn text(self) -> Text { "{@name}={gigapascals(@floor, :down)}" }
}

pub Bin is FromText {
  misfit = "must be a name and a stiffness above 0 in GPa, such as boat=12.5"

  fn read(text: Str) -> Bin? {
    (name, number) = text.cut('=')
    floor = try Gigapascals.read(try number)
    if name.is_blank() or floor <= 0 { return none }
    Bin { name: name.trim(), floor: try floor.units.checked_mul(10) }
  }
}

// Whether each bin has a name and a floor of its own.
pub fn are_distinct(bins: [Bin]) -> Bool {
  bins.all(bin => {
    bin.name != bottom_bin.name
      and bins.count(other => other.name == bin.name or other.floor == bin.floor) == 1
  })
}

// Returns the best bin whose floor is cleared by the whole of the estimate's uncertainty.
pub fn bin_for(bins: [Bin], estimate: Estimate) -> Bin {
  claim bins.has(result) or result == bottom_bin

  // The bin's promise holds even if the lowest tap reads 3% high.
  claim result.floor * 100 <= estimate.lowest * 97

  // A board goes no lower than its uncertainty calls for.
  claim every bin in bins {
    if bin.floor * 100 <= estimate.lowest * 97 { bin.floor <= result.floor }
  }

  bins.filter(bin => bin.floor <= estimate.at_least()).max_by(bin => bin.floor) else bottom_bin
}
