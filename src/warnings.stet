// Warns of each reserved board that its order can't have, even if the order is filled. The clerk
// has promised that board, and the pick list doesn't show that it's missing.
import ./orders { Order }
import ./outcome { Outcome }
import ./picking { Picks }
import ./reservations { Reservations }

pub fn about(picks: Picks, outcomes: [Outcome]) -> List<Text> {
  reserved = Reservations(picks.orders)
  var lines = List<Text>()
  for number, order in picks.orders {
    if order.reserved.is_empty() { continue }

    for at, board in picks.boards {
      if not order.reserved.has(board.label) or picks.gives(number, at) { continue }
      reason = match picking.obstacle(order, number, board, reserved) {
        some(:reserved_by_another) => "another order reserves it too"
        some(:unsuitable) => "its size, stiffness or sag doesn't suit the order"
        none if picks.fills(number) => "the order reserves more than its count"
        none => continue  // An unfilled order's board is still kept for it.
      }

      lines.push(warning(order, board.label, reason))
    }

    for outcome in outcomes {
      if outcome.verdict is :retest(_) and order.reserved.has(outcome.label) {
        lines.push(warning(order, outcome.label, "it's on the retest list"))
      }
    }
  }

  lines
}

fn warning(order: Order, label: Str, reason: Str) -> Text {
  "{order.name} can't have its reserved board {label}: {reason}"
}
