// The sorted boards that are for sale, and which orders each one suits.
import big { Nat }
import ./bins { Gigapascals }
import ./dimensions { Dimensions }
import ./fraction { Fraction }
import ./orders { Order, Shelf }
import ./outcome { Outcome }

pub data SortedBoard { label: Text, bin: Text, sure: Gigapascals, size: Dimensions }

pub spec fn SortedBoard.stands_for(self, outcome: Outcome) -> Bool {
  outcome.verdict is :sorted(placement)
    and @label == outcome.label
    and @bin == placement.bin.name
    and @size == placement.board.size
    and @sure.units == placement.estimate.lowest * 97 / 1_000
}

// Returns the sorted boards by highest sure stiffness, with ties in the sheet's order.
pub fn for_sale(outcomes: [Outcome]) -> List<SortedBoard> {
  // Each sorted board is for sale once, as itself, and no other is.
  claim every label: Text {
    result.count(board => board.label == label)
      == outcomes.count(outcome => outcome.label == label and outcome.verdict is :sorted(_))
  }

  claim every board in result {
    any outcome in outcomes { board.stands_for(outcome) }
  }

  outcomes.filter_map(outcome => sorted_board(outcome)).sorted_by(board => -board.sure.units)
}

fn sorted_board(outcome: Outcome) -> SortedBoard? {
  :sorted(placement) = outcome.verdict else return none
  SortedBoard {
    label: outcome.label,
    bin: placement.bin.name,
    sure: bins.sure_stiffness(placement.estimate),
    size: placement.board.size,
  }
}

spec fn cube(n: Nat) -> Int { n.value() * n.value() * n.value() }

// The sag is 5 × 9.81 × load × span³ / (32 × stiffness × width × thickness³). These are its top and
// bottom as whole numbers.
spec fn sag_top(size: Dimensions, shelf: Shelf) -> Int {
  5 * 981 * shelf.load.top.value() * cube(shelf.span.top) * size.width.bottom.value()
    * cube(size.thickness.bottom)
}

spec fn sag_bottom(size: Dimensions, shelf: Shelf, sure: Gigapascals) -> Int {
  pascals = sure.units * 10_000_000
  32 * pascals * size.width.top.value() * cube(size.thickness.top) * 100 * shelf.load.bottom.value()
    * cube(shelf.span.bottom)
}

// Whether the sag is at most span/600.
spec fn SortedBoard.bears(self, shelf: Shelf) -> Bool {
  sag_top(@size, shelf) * (shelf.span.bottom.value() * 600)
    <= shelf.span.top.value() * sag_bottom(@size, shelf, @sure)
}

pub spec fn SortedBoard.meets(self, order: Order) -> Bool {
  @size.is_right_for(order.size)
    and @sure >= order.stiffness
    and if order.shelf is some(shelf) { @bears(shelf) }
}

pub fn SortedBoard.suits(self, order: Order) -> Bool {
  claim result == @meets(order)

  if @sure < order.stiffness or not @size.fits(order.size) { return false }
  @can_carry(order.shelf else return true)
}

fn SortedBoard.can_carry(self, shelf: Shelf) -> Bool {
  claim result == @bears(shelf)

  @sag(shelf).is_at_most(shelf.span.over(Fraction(600)))
}

// In meters.
pub fn SortedBoard.sag(self, shelf: Shelf) -> Fraction {
  claim result.top.value() == sag_top(@size, shelf)
  claim result.bottom.value() == sag_bottom(@size, shelf, @sure)

  pascals = Fraction(u64(@sure.units) * 10_000_000)
  bending = Fraction(5 * 981, 100).times(shelf.load).times(shelf.span.cubed())
  bending.over(Fraction(32).times(pascals).times(@size.width).times(@size.thickness.cubed()))
}

// No customer is promised more stiffness than the lowest agreeing tap shows, less 3%.
pub proof fn is_never_oversold(board: SortedBoard, outcome: Outcome, order: Order) {
  claim if board.stands_for(outcome) and board.suits(order) {
    outcome.verdict is :sorted(placement)
      and order.stiffness.units * 10 * 100 <= placement.estimate.lowest * 97
  }
}

// Returns the labels on the retest list that are the right size for the order.
pub fn worth_retesting(outcomes: [Outcome], order: Order) -> List<Text> {
  var labels = List<Text>()
  for outcome in outcomes {
    if outcome.verdict is :retest(_) and outcome.size is some(size) and size.fits(order.size) {
      labels.push(outcome.label)
    }
  }

  labels
}
