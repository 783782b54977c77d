// Which orders have reserved each board. An order is known here by its position in the file.
import ./orders { Order }

pub type Reservations { by_label: Map<Text, List<Int>> }

pub fn Reservations.new(orders: [Order]) -> Reservations {
  var by_label = Map<Text, List<Int>>()
  for number, order in orders {
    for label in order.reserved { by_label.get_or_insert(label, []).push(number) }
  }

  Reservations { by_label }
}

// Whether another order has reserved the board. One that two have reserved is kept from both.
pub fn Reservations.keep_from(self, number: Int, label: Text) -> Bool {
  @by_label.get(label) is some(numbers) and numbers.any(other => other != number)
}
