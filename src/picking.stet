// Picks the boards for the orders. Both are known here by their positions.
import ./orders { Order }
import ./outcome { Outcome }
import ./reservations { Reservations }
import ./sharing { Holder, Request, Sharing, held }
import ./stock { SortedBoard }

// The orders, the boards that were for sale, and how those were shared.
pub type Picks {
  pub readonly orders: List<Order>,
  pub readonly boards: List<SortedBoard>,
  sharing: Sharing,
}

pub fn Picks.new(orders: [Order], outcomes: [Outcome]) -> Picks {
  claim before pick(wanted, offered) { wanted == orders and offered == stock.for_sale(outcomes) }

  boards = stock.for_sale(outcomes)
  Picks { sharing: pick(orders, boards), orders, boards }
}

pub fn Picks.gives(self, number: Int, board: Int) -> Bool { @sharing.holders[board] == number }
pub fn Picks.available_to(self, number: Int) -> Int { @sharing.available[number] }
pub fn Picks.fills(self, number: Int) -> Bool { @available_to(number) >= @orders[number].count }

// Whether the board meets this order's needs, and no other order has reserved it.
spec fn may_have(orders: [Order], number: Int, board: SortedBoard) -> Bool {
  0 <= number < orders.size
    and board.meets(orders[number])
    and every other, order in orders { other == number or not order.reserved.has(board.label) }
}

// Whether each board goes to no order, or to one that it suits.
spec fn is_sharing_of(holders: [Holder], boards: [SortedBoard], orders: [Order]) -> Bool {
  holders.size == boards.size and every at, holder in holders {
    if holder is some(number) { may_have(orders, number, boards[at]) }
  }
}

spec fn fills(holders: [Holder], orders: [Order], number: Int) -> Bool {
  0 <= number < orders.size and held(holders, number) == orders[number].count
}

fn pick(orders: [Order], boards: [SortedBoard]) -> Sharing {
  claim is_sharing_of(result.holders, boards, orders)

  // A board that's reserved for one order never goes to another.
  claim every at, board in boards {
    every number, order in orders {
      if order.reserved.has(board.label) and result.holders[at] is some(owner) { owner == number }
    }
  }

  // An order gets a board that it didn't reserve only if it gets all the suitable ones that it did.
  claim every number, order in orders {
    every at, board in boards {
      every other_at, other in boards {
        if order.reserved.has(board.label)
            and may_have(orders, number, board)
            and result.holders[other_at] == number
            and not order.reserved.has(other.label) {
          result.holders[at] == number
        }
      }
    }
  }

  // An order gets exactly its count, unless fewer were available, and then it gets nothing.
  claim result.available.size == orders.size
  claim every number, order in orders {
    held(result.holders, number)
      == if result.available[number] < order.count { 0 } else { order.count }
  }

  // An order is filled if any sharing fills it along with the earlier filled ones.
  claim every other: List<Holder> {
    every number in 0..orders.size {
      if is_sharing_of(other, boards, orders)
          and fills(other, orders, number)
          and (every earlier in 0..number {
            if fills(result.holders, orders, earlier) { fills(other, orders, earlier) }
          }) {
        fills(result.holders, orders, number)
      }
    }
  }

  reserved = Reservations(orders)
  requests = List.filled_by(orders.size, number => request_for(orders, number, boards, reserved))

  sharing.share(requests, boards.size)
}

pub type Obstacle = reserved_by_another | unsuitable

// Returns what keeps this board from the order, however the others are shared.
pub fn obstacle(
  order: Order,
  number: Int,
  board: SortedBoard,
  reserved: Reservations,
) -> Obstacle? {
  if reserved.keep_from(number, board.label) { return :reserved_by_another }
  if board.suits(order) { none } else { :unsuitable }
}

// The order's own reserved boards come first. No other order asks for them, so it gets those first.
fn request_for(
  orders: [Order],
  number: Int,
  boards: [SortedBoard],
  reserved: Reservations,
) -> Request {
  proved require 0 <= number < orders.size and reserved.are_those_of(orders)

  claim result.count == orders[number].count
  claim every at, board in boards { result.suitable.has(at) == may_have(orders, number, board) }
  claim every at in result.suitable { 0 <= at < boards.size }
  claim every rank, at in result.suitable {
    if orders[number].reserved.has(boards[at].label) {
      every better in result.suitable[..rank] { orders[number].reserved.has(boards[better].label) }
    }
  }

  order = orders[number]
  var own = List<Int>(), free = List<Int>()
  for at, board in boards {
    invariant every done in own { 0 <= done < at and order.reserved.has(boards[done].label) }
    invariant every done in free {
      0 <= done < at and not order.reserved.has(boards[done].label)
    }

    invariant every done in 0..at {
      (own.has(done) or free.has(done)) == may_have(orders, number, boards[done])
    }

    if obstacle(order, number, board, reserved) is not none { continue }
    if order.reserved.has(board.label) { own.push(at) } else { free.push(at) }
  }

  Request { count: order.count, suitable: own + free }
}
