// Shares boards among orders. Both are known here only by their positions.
part proofs/sharing

// How many boards an order needs, and those that suit it, starting with the one that it wants most.
pub data Request { count: Int, suitable: List<Int> } where count >= 1

// The order that a board goes to, if any.
pub type Holder = Int?

pub data Sharing {
  holders: List<Holder>,  // One for each board.
  available: List<Int>,   // The most that each order could have had, up to its count.
}

pub spec fn held(holders: [Holder], order: Int) -> Int {
  holders.count(holder => holder is some(owner) and owner == order)
}

// Whether each board that goes to an order suits it.
pub spec fn is_suitable(holders: [Holder], requests: [Request]) -> Bool {
  every board, holder in holders {
    if holder is some(order) {
      0 <= order < requests.size and requests[order].suitable.has(board)
    }
  }
}

// Whether the holders fill each order before this one that had its whole count available.
pub spec fn fills_earlier(
  holders: [Holder],
  requests: [Request],
  available: [Int],
  order: Int,
) -> Bool {
  order <= requests.size and order <= available.size and every earlier in 0..order {
    if available[earlier] == requests[earlier].count {
      held(holders, earlier) == available[earlier]
    }
  }
}

// An order gets its count or nothing.
pub spec fn due(count: Int, available: Int) -> Int {
  if available == count { count } else { 0 }
}

// Whether a board that no other order asks for is passed over only for those listed before it.
pub spec fn gets_own_boards(holders: [Holder], requests: [Request], order: Int) -> Bool {
  0 <= order < requests.size and every rank, own in requests[order].suitable {
    if 0 <= own < holders.size and is_only_for(requests, order, own) and holders[own] != order {
      every board, holder in holders {
        if holder == order { requests[order].suitable[..rank].has(board) }
      }
    }
  }
}

pub spec fn is_only_for(requests: [Request], order: Int, board: Int) -> Bool {
  every other, request in requests { other == order or not request.suitable.has(board) }
}

pub fn share(requests: [Request], board_count: Size) -> Sharing {
  claim result.holders.size == board_count and result.available.size == requests.size
  claim is_suitable(result.holders, requests)
  claim every order in 0..requests.size { gets_own_boards(result.holders, requests, order) }
  claim every order, most in result.available {
    most <= requests[order].count
      and held(result.holders, order) == due(requests[order].count, most)
  }

  // No sharing that fills the earlier filled orders gives an unfilled one more than was available.
  claim every other: List<Holder> {
    every order, most in result.available {
      if other.size == board_count
          and is_suitable(other, requests)
          and fills_earlier(other, requests, result.available, order)
          and most < requests[order].count {
        held(other, order) <= most
      }
    }
  }

  var holders: List<Holder> = List.filled(board_count, none)
  available = fill_in_turn(edit holders, requests)
  choose_in_turn(edit holders, requests)
  Sharing { holders, available }
}

// Decides which orders are filled, and returns how many boards each could get.
fn fill_in_turn(edit holders: [Holder], requests: [Request]) -> List<Int> {
  proved require every holder in holders { holder is none }

  claim result.size == requests.size and is_suitable(holders, requests)
  claim every order, most in result {
    most <= requests[order].count and held(holders, order) == due(requests[order].count, most)
  }

  claim every other: List<Holder> {
    every order, most in result {
      if other.size == holders.size
          and is_suitable(other, requests)
          and fills_earlier(other, requests, result, order)
          and most < requests[order].count {
        held(other, order) <= most
      }
    }
  }

  var available = List<Int>()
  for order, request in requests {
    invariant every later in order..requests.size { held(holders, later) == 0 }

    taken = take_boards(edit holders, requests, order, settled: 0)
    if taken < request.count { release(edit holders, order) }
    available.push(taken)
  }

  available
}

// Each filled order trades its boards for the best that the later ones can spare.
fn choose_in_turn(edit holders: [Holder], requests: [Request]) {
  proved require is_suitable(holders, requests)
  proved require every order, request in requests {
    held(holders, order) == 0 or held(holders, order) == request.count
  }

  claim is_suitable(holders, requests)
  claim every order in 0..requests.size { held(holders, order) == held(old holders, order) }
  claim every order in 0..requests.size { gets_own_boards(holders, requests, order) }

  for order in 0..requests.size {
    if not holders.has(order) { continue }
    spec before = holders
    release(edit holders, order)

    // The boards that it has just let go show that it can be filled again.
    prove is_alternative(before, holders, requests, order)
    _ = take_boards(edit holders, requests, order, settled: order)
  }
}

fn release(edit holders: [Holder], order: Int) {
  claim every board, holder in holders {
    holder == if (old holders)[board] == order { none } else { (old holders)[board] }
  }

  claim every each: Int {
    held(holders, each) == if each == order { 0 } else { held(old holders, each) }
  }

  for edit holder in holders {
    if holder == order { holder = none }
  }
}

// Whether `other` serves every order as well as `holders` does, with no new board for a settled
// one.
spec fn is_alternative(
  other: [Holder],
  holders: [Holder],
  requests: [Request],
  settled: Int,
) -> Bool {
  other.size == holders.size
    and is_suitable(other, requests)
    and (every order in 0..requests.size { held(other, order) >= held(holders, order) })
    and keeps_settled(other, holders, settled)
}

spec fn keeps_settled(before: [Holder], after: [Holder], settled: Int) -> Bool {
  before.size == after.size and every board, holder in before {
    if holder is some(order) and order < settled { after[board] == holder }
  }
}

// An order with no boards goes down its list until it has its count. It takes each board that's
// free, or whose holder can find another, and returns how many it took. The orders before `settled`
// give up none.
fn take_boards(edit holders: [Holder], requests: [Request], order: Int, settled: Int) -> Int {
  proved require 0 <= order < requests.size and is_suitable(holders, requests)
  proved require held(holders, order) == 0 and settled <= order

  claim is_suitable(holders, requests) and result <= requests[order].count
  claim every each in 0..requests.size {
    held(holders, each) == if each == order { result } else { held(old holders, each) }
  }

  claim gets_own_boards(holders, requests, order)
  claim keeps_settled(old holders, holders, settled)
    and keeps_settled(holders, old holders, settled)

  // If it falls short, no way of moving the unsettled orders would get it more.
  claim every other: List<Holder> {
    if result < requests[order].count and is_alternative(other, old holders, requests, settled) {
      held(other, order) <= result
    }
  }

  // An order that finds no other board never will in this turn, since none comes free.
  var is_stuck = List.filled_by(requests.size, other => other < settled or other == order)
  var taken = 0
  for at, board in requests[order].suitable {
    invariant keeps_settled(old holders, holders, settled)
    invariant keeps_settled(holders, old holders, settled)
    invariant every each in 0..requests.size {
      held(holders, each) == if each == order { taken } else { held(old holders, each) }
    }

    invariant every each in 0..requests.size {
      if each < settled or each == order { is_stuck[each] }
    }

    // Its boards are among those so far, and include each of them that no other order asks for.
    invariant every each, holder in holders {
      if holder == order { requests[order].suitable[..at].has(each) }
    }

    invariant every own in requests[order].suitable[..at] {
      if is_only_for(requests, order, own) { holders[own] == order }
    }

    // Stuck orders hold the boards so far, and all that suit an order that failed to move.
    invariant are_held_by(is_stuck, holders, requests[order].suitable[..at])
    invariant every each in 0..requests.size {
      if is_stuck[each] and each >= settled and each != order {
        are_held_by(is_stuck, holders, requests[each].suitable)
      }
    }

    if taken == requests[order].count { return taken }
    if holders[board] is some(holder) {
      if is_stuck[holder] { continue }
      var was_asked = copy is_stuck
      if not find_another(edit holders, requests, holder, edit was_asked) {
        is_stuck = was_asked
        continue
      }
    }

    holders[board] = order
    taken += 1
  }

  // The stuck orders hold every board that they could use, so one's gain would be another's loss.
  prove every other: List<Holder> {
    if is_alternative(other, old holders, requests, settled) { held(other, order) <= taken }
  } by {
    no_more_to_share(is_stuck, holders, other, order)
  }

  taken
}

spec fn is_among(group: [Bool], holder: Holder) -> Bool {
  holder is some(order) and 0 <= order < group.size and group[order]
}

spec fn are_held_by(group: [Bool], holders: [Holder], boards: [Int]) -> Bool {
  every board in boards {
    0 <= board < holders.size and is_among(group, holders[board])
  }
}

// Gets the order one more board, if there's a free one or one whose holder can in turn find
// another. That's an augmenting path. No order is asked twice.
fn find_another(
  edit holders: [Holder],
  requests: [Request],
  order: Int,
  edit was_asked: [Bool],
) -> Bool {
  proved require 0 <= order < requests.size and was_asked.size == requests.size
  proved require not was_asked[order] and is_suitable(holders, requests)

  claim is_suitable(holders, requests)
  claim every each in 0..requests.size {
    held(holders, each) == held(old holders, each) + Int(result and each == order)
  }

  claim every board, holder in old holders {
    if is_among(old was_asked, holder) or holder == order { holders[board] == holder }
  }

  claim every board, holder in holders {
    if is_among(old was_asked, holder) { (old holders)[board] == holder }
  }

  claim every each in 0..requests.size {
    if (old was_asked)[each] or each == order { was_asked[each] }
  }

  // If it fails, the orders that were asked hold every board that the newly asked ones could use.
  claim if not result { holders == old holders }
  claim every each in 0..requests.size {
    if not result and was_asked[each] and not (old was_asked)[each] {
      are_held_by(was_asked, holders, requests[each].suitable)
    }
  }

  was_asked[order] = true

  // The end of its list is tried first, since those are the least likely to be asked for again.
  suitable = requests[order].suitable
  if suitable.find_last_where(board => holders[board] is none) is some(at) {
    holders[suitable[at]] = order
    return true
  }

  for at, board in reverse suitable {
    invariant are_held_by(was_asked, holders, suitable[at..])
    invariant every each in 0..requests.size {
      if (old was_asked)[each] or each == order { was_asked[each] }
    }

    invariant every each in 0..requests.size {
      if each != order and was_asked[each] and not (old was_asked)[each] {
        are_held_by(was_asked, holders, requests[each].suitable)
      }
    }

    if holders[board] is some(holder)
        and not was_asked[holder]
        and find_another(edit holders, requests, holder, edit was_asked) {
      holders[board] = order
      return true
    }
  }

  false
}
