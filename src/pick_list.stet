// Lays out what was picked for the orders, and which of them are unfilled.
import ./fraction { Fraction }
import ./orders { Order }
import ./outcome { Outcome }
import ./picking { Picks }
import ./report { Column, Row, section }
import ./stock { SortedBoard }

pub fn render(picks: Picks, outcomes: [Outcome]) -> Text {
  Picks { orders, boards, .. } = picks
  var picked = List<Row>(), unfilled = List<Row>()
  for number, order in orders {
    for at, board in boards {
      if picks.gives(number, at) { picked.push(picked_row(order, board)) }
    }

    if not picks.fills(number) {
      unfilled.push(unfilled_row(order, picks.available_to(number), outcomes))
    }
  }

  section("PICKED", "Order", picked_columns, picked)
    + section("UNFILLED", "Order", unfilled_columns, unfilled)
    + "{orders.size.with_noun("order", "orders")}: "
    + "{(orders.size - unfilled.size).with_commas()} filled, "
    + "{unfilled.size.with_commas()} unfilled\n"
}

const picked_columns: List<Column> = [
  Column { heading: "Board", align: :left },
  Column { heading: "Bin", align: :left },
  Column { heading: "Sure" },
  Column { heading: "Sag" },
]

fn picked_row(order: Order, board: SortedBoard) -> Row {
  sag = if order.shelf is some(shelf) { millimeters_up(board.sag(shelf)) } else { "-" }
  Row { label: order.name, cells: [board.label, board.bin, "{board.sure}", sag] }
}

fn millimeters_up(meters: Fraction) -> Text {
  tenths = meters.times(Fraction(10_000)).round(:up).decimal().pad_start(2, '0')
  "{tenths[..tenths.size - 1]}.{tenths.last_bytes(1)}"
}

const unfilled_columns: List<Column> = [
  Column { heading: "Wanted" },
  Column { heading: "Available" },
  Column { heading: "Retest", align: :left },
]

fn unfilled_row(order: Order, available: Int, outcomes: [Outcome]) -> Row {
  labels = stock.worth_retesting(outcomes, order)
  retest = if labels.is_empty() { "-" } else { labels.join(", ") }
  Row { label: order.name, cells: ["{order.count}", "{available}", retest] }
}

test millimeters_up {
  Fraction(1, 1_000_000_000)         => "0.1"
  Fraction(11, 10_000)               => "1.1"
  Fraction(1_100_001, 1_000_000_000) => "1.2"
  Fraction(1, 100)                   => "10.0"
}
