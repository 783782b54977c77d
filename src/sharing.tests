import random

// Whether some sharing of these boards gives each order what it needs. It tries them all.
fn can_meet(needs: [Int], requests: [Request], boards: [Int]) -> Bool {
  if needs.sum() > boards.size { return false }
  board = boards.first() else return true
  for order, request in requests {
    if needs[order] == 0 or not request.suitable.has(board) { continue }
    var rest = copy needs
    rest[order] -= 1
    if can_meet(rest, requests, boards[1..]) { return true }
  }

  can_meet(needs, requests, boards[1..])
}

// The rules for filling and choosing, followed word for word.
fn slow_share(requests: [Request], board_count: Size) -> Sharing {
  var left = List.filled_by(board_count, board => Int(board))
  var needs = List.filled(requests.size, 0), available = List<Int>()
  for order, request in requests {
    needs[order] = request.count
    while not can_meet(needs, requests, left) { needs[order] -= 1 }
    available.push(needs[order])
    if needs[order] < request.count { needs[order] = 0 }
  }

  var holders: List<Holder> = List.filled(board_count, none)
  for order, request in requests {
    var wanted = replace(edit needs[order], 0)
    for board in request.suitable {
      others = left.filter(other => other != board)
      if wanted > 0 and left.has(board) and can_meet(needs, requests, others) {
        holders[board] = order
        left = others
        wanted -= 1
      }
    }
  }

  Sharing { holders, available }
}

test "an early order leaves the best board for a later one that needs it" {
  requests = [Request { count: 2, suitable: [0, 1, 2, 3] }, Request { count: 1, suitable: [0] }]
  expect share(requests, 4) == Sharing { holders: [1, 0, 0, none], available: [2, 1] }
}

test "an order that can't be filled keeps no board from a later one" {
  requests = [
    Request { count: Int.max_value(), suitable: [0, 1] },
    Request { count: 1, suitable: [0, 1] },
  ]
  expect share(requests, 2) == Sharing { holders: [1, none], available: [2, 1] }
}

test "agrees with the slow model for every three orders of one or two, from four boards" {
  for code in 0..1 << 15 {
    requests = List.filled_by(3, order => {
      bits = code >> (5 * order)
      Request {
        count: 1 + ((bits >> 4) & 1),
        suitable: [0, 1, 2, 3].filter(board => ((bits >> board) & 1) == 1),
      }
    })

    expect share(requests, 4) == slow_share(requests, 4)
  }
}

test "agrees with the slow model on larger yards" (seed: u32) {
  var rng = random.new(seed)
  for _ in 0..10 {
    boards = List.filled_by(rng.below(12), board => Int(board))
    requests = List.filled_by(rng.below(9), _ => {
      odds = rng.float()
      Request { count: 1 + rng.below(3), suitable: boards.filter(_ => rng.chance(odds)) }
    })

    expect share(requests, boards.size) == slow_share(requests, boards.size)
  }
}

test "the last of 200 orders can move every other one along" {
  chain = List.filled_by(199, order => Request { count: 1, suitable: [order, order + 1] })
  sharing = share(chain + [Request { count: 1, suitable: [0] }], 200)
  expect sharing.holders == List.filled_by(200, board => some((board + 199) % 200))
}
