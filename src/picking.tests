import random
import ./bins { Gigapascals }

// Returns every way of giving each board to an order that it suits, or to none.
fn all_sharings(wanted: [Order], boards: [SortedBoard]) -> List<List<Holder>> {
  var sharings: List<List<Holder>> = [[]]
  for board in boards {
    var choices: List<Holder> = [none]
    for number, order in wanted {
      is_taken = wanted.any(other => other.name != order.name and other.reserved.has(board.label))
      if board.suits(order) and not is_taken { choices.push(number) }
    }

    sharings = sharings.flat_map(start => choices.map(choice => start + [choice]))
  }

  sharings
}

fn times_given(holders: [Holder], number: Int) -> Int { holders.count(holder => holder == number) }

// The rules for reserving, filling and choosing, each of which rules out some of the sharings.
fn slow_pick(wanted: [Order], boards: [SortedBoard]) -> Sharing {
  var sharings = all_sharings(wanted, boards), available = List<Int>()
  for number, order in wanted {
    most = sharings.map(holders => times_given(holders, number)).max() else panic("one is left")
    available.push(min(most, order.count))
    due = if most < order.count { 0 } else { order.count }
    sharings.retain(holders => times_given(holders, number) == due)
  }

  // The reserved boards are handed out before any order chooses.
  for is_reserved in [true, false] {
    for number, order in wanted {
      for at, board in boards {
        if order.reserved.has(board.label) == is_reserved
            and sharings.any(holders => holders[at] == number) {
          sharings.retain(holders => holders[at] == number)
        }
      }
    }
  }

  expect sharings.size == 1
  Sharing { holders: sharings[0], available }
}

test "agrees with the slow model, whatever is reserved" (seed: u32) {
  var rng = random.new(seed)
  plain = orders.parse("order,count,length,width,thickness\na,1,2m,9cm,4cm", [], Set())[0]
  boards = List.filled_by(rng.below(7), at => SortedBoard {
    label: "B{at}",
    bin: "utility",
    sure: Gigapascals.units(10 - at),
    size: plain.size,
  })

  // The last label is that of a board on the retest list.
  labels = List.filled_by(boards.size + 1, at => "B{at}")
  for odds in [0.0, 0.1, 0.2, 0.3, 0.5] {
    wanted = List.filled_by(1 + rng.below(4), number => Order {
      ..plain,
      name: "{number}",
      count: 1 + rng.below(3),
      stiffness: Gigapascals.units(rng.below(10)),
      reserved: Set.of(labels.filter(_ => rng.chance(odds))),
    })

    expect pick(wanted, boards) == slow_pick(wanted, boards)
  }
}
