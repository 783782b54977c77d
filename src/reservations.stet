// Which orders have reserved each board. An order is known here by its position in the file.
import ./orders { Order }

pub type Reservations { by_label: Map<Text, List<Int>> }

spec fn lists(by_label: Map<Text, List<Int>>, label: Text, number: Int) -> Bool {
  by_label.get(label) is some(numbers) and numbers.has(number)
}

spec fn reserves(orders: [Order], number: Int, label: Text) -> Bool {
  0 <= number < orders.size and orders[number].reserved.has(label)
}

pub spec fn Reservations.are_those_of(self, orders: [Order]) -> Bool {
  every label: Text {
    every number: Int {
      lists(@by_label, label, number) == reserves(orders, number, label)
    }
  }
}

pub fn Reservations.new(orders: [Order]) -> Reservations {
  claim result.are_those_of(orders)

  var by_label = Map<Text, List<Int>>()
  for number, order in orders {
    invariant every each: Text {
      every other: Int {
        lists(by_label, each, other) == (other < number and reserves(orders, other, each))
      }
    }

    for label in order.reserved {
      invariant every each: Text {
        every other: Int {
          lists(by_label, each, other)
            == (reserves(orders, other, each)
              and (other < number or (other == number and not _rest.has(each))))
        }
      }

      by_label.get_or_insert(label, []).push(number)
    }
  }

  Reservations { by_label }
}

// Whether another order has reserved the board. One that two have reserved is kept from both.
pub fn Reservations.keep_from(self, number: Int, label: Text) -> Bool {
  claim every orders: List<Order> {
    if @are_those_of(orders) {
      result == any other, order in orders { other != number and order.reserved.has(label) }
    }
  }

  @by_label.get(label) is some(numbers) and numbers.any(other => other != number)
}
