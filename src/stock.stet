// The sorted boards that are for sale, and which orders each one suits.
import ./bins { Gigapascals }
import ./dimensions { Dimensions }
import ./fraction { Fraction }
import ./orders { Order, Shelf }
import ./report { Outcome }

pub data SortedBoard { label: Text, bin: Text, sure: Gigapascals, size: Dimensions }

// Returns the sorted boards by highest sure stiffness, with ties in the sheet's order.
pub fn for_sale(outcomes: [Outcome]) -> List<SortedBoard> {
  outcomes.filter_map(outcome => sorted_board(outcome)).sorted_by(board => -board.sure.units)
}

fn sorted_board(outcome: Outcome) -> SortedBoard? {
  :sorted(placement) = outcome.verdict else return none
  SortedBoard {
    label: outcome.label,
    bin: placement.bin.name,
    sure: bins.sure_stiffness(placement.estimate),
    size: outcome.size else panic("a sorted board has three sizes and a label of its own"),
  }
}

pub fn SortedBoard.suits(self, order: Order) -> Bool {
  if @sure < order.stiffness or not @size.rounded().fits(order.size.rounded()) { return false }
  shelf = order.shelf else return true
  @sag(shelf).is_at_most(shelf.span.over(Fraction(600)))
}

// In meters.
pub fn SortedBoard.sag(self, shelf: Shelf) -> Fraction {
  pascals = Fraction(u64(@sure.units) * 10_000_000)
  bending = Fraction(5 * 981, 100).times(shelf.load).times(shelf.span.cubed())
  bending.over(Fraction(32).times(pascals).times(@size.width).times(@size.thickness.cubed()))
}

// Returns the labels on the retest list that are the right size for the order.
pub fn worth_retesting(outcomes: [Outcome], order: Order) -> List<Text> {
  ordered = order.size.rounded()
  var labels = List<Text>()
  for outcome in outcomes {
    if outcome.verdict is :retest(_)
        and outcome.size is some(size)
        and size.rounded().fits(ordered) {
      labels.push(outcome.label)
    }
  }

  labels
}
