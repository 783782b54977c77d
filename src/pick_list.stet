// Picks the boards for the orders, and lays out what was picked and what's unfilled.
import ./fraction { Fraction }
import ./orders { Order }
import ./outcome { Outcome }
import ./report { Column, Row, section }
import ./reservations { Reservations }
import ./sharing { Holder, Request, Sharing, held }
import ./stock { SortedBoard }

pub fn render(orders: [Order], outcomes: [Outcome]) -> Text {
  claim before pick(wanted, offered) { wanted == orders and offered == stock.for_sale(outcomes) }

  boards = stock.for_sale(outcomes)
  Sharing { holders, available } = pick(orders, boards)
  var picked = List<Row>(), unfilled = List<Row>()
  for number, order in orders {
    for at, board in boards {
      if holders[at] == number { picked.push(picked_row(order, board)) }
    }

    if available[number] < order.count {
      unfilled.push(unfilled_row(order, available[number], outcomes))
    }
  }

  section("PICKED", "Order", picked_columns, picked)
    + section("UNFILLED", "Order", unfilled_columns, unfilled)
    + "{orders.size.with_noun("order", "orders")}: "
    + "{(orders.size - unfilled.size).with_commas()} filled, "
    + "{unfilled.size.with_commas()} unfilled\n"
}

// Whether the board meets this order's needs, and no other order has reserved it.
spec fn may_have(orders: [Order], number: Int, board: SortedBoard) -> Bool {
  0 <= number < orders.size
    and board.meets(orders[number])
    and every other, order in orders { other == number or not order.reserved.has(board.label) }
}

// Whether each board goes to no order, or to one that it suits.
spec fn is_sharing_of(holders: [Holder], boards: [SortedBoard], orders: [Order]) -> Bool {
  holders.size == boards.size and every at, holder in holders {
    if holder is some(number) { may_have(orders, number, boards[at]) }
  }
}

spec fn fills(holders: [Holder], orders: [Order], number: Int) -> Bool {
  0 <= number < orders.size and held(holders, number) == orders[number].count
}

fn pick(orders: [Order], boards: [SortedBoard]) -> Sharing {
  claim is_sharing_of(result.holders, boards, orders)

  // A board that's reserved for one order never goes to another.
  claim every at, board in boards {
    every number, order in orders {
      if order.reserved.has(board.label) and result.holders[at] is some(owner) { owner == number }
    }
  }

  // An order gets a board that it didn't reserve only if it gets all the suitable ones that it did.
  claim every number, order in orders {
    every at, board in boards {
      every other_at, other in boards {
        if order.reserved.has(board.label)
            and may_have(orders, number, board)
            and result.holders[other_at] == number
            and not order.reserved.has(other.label) {
          result.holders[at] == number
        }
      }
    }
  }

  // An order gets exactly its count, unless fewer were available, and then it gets nothing.
  claim result.available.size == orders.size
  claim every number, order in orders {
    held(result.holders, number)
      == if result.available[number] < order.count { 0 } else { order.count }
  }

  // An order is filled if any sharing fills it along with the earlier filled ones.
  claim every other: List<Holder> {
    every number in 0..orders.size {
      if is_sharing_of(other, boards, orders)
          and fills(other, orders, number)
          and (every earlier in 0..number {
            if fills(result.holders, orders, earlier) { fills(other, orders, earlier) }
          }) {
        fills(result.holders, orders, number)
      }
    }
  }

  reserved = Reservations(orders)
  requests = List.filled_by(orders.size, number => request_for(orders, number, boards, reserved))

  sharing.share(requests, boards.size)
}

// The order's own reserved boards come first. No other order asks for them, so it gets those first.
fn request_for(
  orders: [Order],
  number: Int,
  boards: [SortedBoard],
  reserved: Reservations,
) -> Request {
  proved require 0 <= number < orders.size and reserved.are_those_of(orders)

  claim result.count == orders[number].count
  claim every at, board in boards { result.suitable.has(at) == may_have(orders, number, board) }
  claim every at in result.suitable { 0 <= at < boards.size }
  claim every rank, at in result.suitable {
    if orders[number].reserved.has(boards[at].label) {
      every better in result.suitable[..rank] { orders[number].reserved.has(boards[better].label) }
    }
  }

  order = orders[number]
  var own = List<Int>(), free = List<Int>()
  for at, board in boards {
    invariant every done in own { 0 <= done < at and order.reserved.has(boards[done].label) }
    invariant every done in free {
      0 <= done < at and not order.reserved.has(boards[done].label)
    }

    invariant every done in 0..at {
      (own.has(done) or free.has(done)) == may_have(orders, number, boards[done])
    }

    if reserved.keep_from(number, board.label) or not board.suits(order) { continue }
    if order.reserved.has(board.label) { own.push(at) } else { free.push(at) }
  }

  Request { count: order.count, suitable: own + free }
}

const picked_columns: List<Column> = [
  Column { heading: "Board", align: :left },
  Column { heading: "Bin", align: :left },
  Column { heading: "Sure" },
  Column { heading: "Sag" },
]

fn picked_row(order: Order, board: SortedBoard) -> Row {
  sag = if order.shelf is some(shelf) { millimeters_up(board.sag(shelf)) } else { "-" }
  Row { label: order.name, cells: [board.label, board.bin, "{board.sure}", sag] }
}

fn millimeters_up(meters: Fraction) -> Text {
  tenths = meters.times(Fraction(10_000)).round(:up).decimal().pad_start(2, '0')
  "{tenths[..tenths.size - 1]}.{tenths.last_bytes(1)}"
}

const unfilled_columns: List<Column> = [
  Column { heading: "Wanted" },
  Column { heading: "Available" },
  Column { heading: "Retest", align: :left },
]

fn unfilled_row(order: Order, available: Int, outcomes: [Outcome]) -> Row {
  labels = stock.worth_retesting(outcomes, order)
  retest = if labels.is_empty() { "-" } else { labels.join(", ") }
  Row { label: order.name, cells: ["{order.count}", "{available}", retest] }
}

test millimeters_up {
  Fraction(1, 1_000_000_000)         => "0.1"
  Fraction(11, 10_000)               => "1.1"
  Fraction(1_100_001, 1_000_000_000) => "1.2"
  Fraction(1, 100)                   => "10.0"
}
