// Reads the customers' orders, which are a CSV file with a row for each.
import ./bins { Bin, Gigapascals }
import ./dimensions { Dimensions, Sides }
import ./fraction { Fraction }
import ./quantity { lengths, read_quantity, weights }
import ./spreadsheet { BadCell, Cells, OptionalColumn, Unreadable }

pub type Count = Int where it >= 1

// The span is in meters, and the load is in kilograms.
pub data Shelf { span: Fraction, load: Fraction }

pub data Order {
  name: Text,
  count: Count,
  size: Dimensions,
  stiffness: Gigapascals,
  shelf: Shelf?,
  reserved: Set<Text>,  // The labels of the boards that the customer has chosen.
}

const required_columns: List<Text> = ["order", "count", "length", "width", "thickness"]

const optional_columns: List<OptionalColumn> = [
  OptionalColumn { name: "stiffness", stem: "stif" },
  OptionalColumn { name: "span", stem: "span" },
  OptionalColumn { name: "load", stem: "load" },
  OptionalColumn { name: "reserved", stem: "reserv" },
]

// The labels are those on the sheet of boards.
pub fn parse(text: Str, shop: [Bin], labels: Set<Text>) -> List<Order> {
  var orders = List<Order>(), lines = Map<Text, Int>()
  spreadsheet.each_row(text, required_columns, optional_columns, (line, cells) => {
    order = read_order(cells, shop, labels) catch e {
      fail Unreadable { message: "line {line}: {e.message}" }
    }

    if lines.get(order.name) is some(first) {
      fail Unreadable { message: "line {line}: the order \"{order.name}\" is also on line {first}" }
    }

    lines[order.name] = line
    orders.push(order)
  })

  orders
}

fn read_order(cells: Cells, shop: [Bin], labels: Set<Text>) -> Order {
  name = cells["order"]
  if name.is_empty() { fail BadCell { message: "the order has no name" } }

  count = read_count(cells["count"])
  size = Dimensions.of(Sides.read(cells))
  stiffness = read_stiffness(cells["stiffness"], shop)
  shelf = read_shelf(cells, size.length)
  reserved = read_reserved(cells["reserved"], labels)
  Order { name, count, size, stiffness, shelf, reserved }
}

fn read_count(text: Str) -> Count {
  if text.to_int() is some(count) and count >= 1 { return count }
  fail BadCell { message: "the count \"{text}\" needs a whole number from 1" }
}

fn read_stiffness(text: Str, shop: [Bin]) -> Gigapascals {
  if text.is_empty() { return 0 }

  all_bins = shop + [bins.bottom_bin]
  if all_bins.first_where(bin => bin.name == text) is some(named) {
    return bins.gigapascals(named.floor, :up)
  }

  parse_figure(text.lower_ascii()) else {
    names = all_bins.map(bin => bin.name).join(", ")
    fail BadCell {
      message: "the stiffness \"{text}\" needs a bin ({names}), "
        + "or a figure like 12.5 GPa with at most two decimals",
    }
  }
}

fn parse_figure(text: Str) -> Gigapascals? {
  figure = try Gigapascals.read((try text.strip_suffix("gpa")).trim())
  if figure >= 0 { figure } else { none }
}

fn read_shelf(cells: Cells, length: Fraction) -> Shelf? {
  if cells["span"].is_empty() and cells["load"].is_empty() { return none }

  span = read_quantity(cells, "span", lengths).exact
  if not span.is_at_most(length) { fail BadCell { message: "the span exceeds the length" } }
  Shelf { span, load: read_quantity(cells, "load", weights).exact }
}

fn read_reserved(text: Str, labels: Set<Text>) -> Set<Text> {
  reserved = spreadsheet.names_in(text)
  if reserved.first_where(label => not labels.has(label)) is some(unknown) {
    fail BadCell { message: "the reserved board \"{unknown}\" isn't in boards.csv" }
  }

  Set.of(reserved)
}
