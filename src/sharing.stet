// Shares boards among orders. Both are known here only by their positions.

// How many boards an order needs, and those that suit it, best first.
pub data Request { count: Int, suitable: List<Int> } where count >= 1

// The order that a board goes to, if any.
pub type Holder = Int?

pub data Sharing {
  holders: List<Holder>,  // One for each board.
  available: List<Int>,   // The most that each order could have had, up to its count.
}

pub fn share(requests: [Request], board_count: Size) -> Sharing {
  var holders: List<Holder> = List.filled(board_count, none)
  available = fill_in_turn(edit holders, requests)
  choose_in_turn(edit holders, requests)
  Sharing { holders, available }
}

// Decides which orders are filled, and returns how many boards each could get.
fn fill_in_turn(edit holders: [Holder], requests: [Request]) -> List<Int> {
  var available = List<Int>()
  for order, request in requests {
    taken = take_boards(edit holders, requests, order, settled: 0)
    if taken < request.count { release(edit holders, order) }
    available.push(taken)
  }

  available
}

// Each filled order trades its boards for the best that the later ones can spare.
fn choose_in_turn(edit holders: [Holder], requests: [Request]) {
  for order in 0..requests.size {
    if not holders.has(order) { continue }
    release(edit holders, order)
    _ = take_boards(edit holders, requests, order, settled: order)
  }
}

fn release(edit holders: [Holder], order: Int) {
  for edit holder in holders {
    if holder == order { holder = none }
  }
}

// An order with no boards goes down its list until it has its count. It takes each board that's
// free, or whose holder can find another, and returns how many it took. The orders before `settled`
// give up none.
fn take_boards(edit holders: [Holder], requests: [Request], order: Int, settled: Int) -> Int {
  // An order that finds no other board never will in this turn, since none comes free.
  var is_stuck = List.filled_by(requests.size, other => other < settled or other == order)
  var taken = 0
  for board in requests[order].suitable {
    if taken == requests[order].count { break }
    if holders[board] is some(holder) {
      if is_stuck[holder] { continue }
      var was_asked = copy is_stuck
      if not find_another(edit holders, requests, holder, edit was_asked) {
        is_stuck = was_asked
        continue
      }
    }

    holders[board] = order
    taken += 1
  }

  taken
}

// Gets the order one more board, if there's a free one or one whose holder can in turn find
// another. That's an augmenting path. No order is asked twice.
fn find_another(
  edit holders: [Holder],
  requests: [Request],
  order: Int,
  edit was_asked: [Bool],
) -> Bool {
  was_asked[order] = true

  // The worst boards are tried first, since they're the least likely to be asked for again.
  suitable = requests[order].suitable
  if suitable.find_last_where(board => holders[board] is none) is some(at) {
    holders[suitable[at]] = order
    return true
  }

  for board in reverse suitable {
    if holders[board] is some(holder)
        and not was_asked[holder]
        and find_another(edit holders, requests, holder, edit was_asked) {
      holders[board] = order
      return true
    }
  }

  false
}
