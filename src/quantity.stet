// Reads the lengths and weights in a row's cells.
import ./fraction { Fraction }
import ./spreadsheet { BadCell, Cells }

// In meters or kilograms. The sound is measured with floats, and orders are filled exactly.
pub data Quantity { float: F64, exact: Fraction }

fn parse_number(text: Str) -> Quantity? {
  Quantity { float: try text.to_float(), exact: try Fraction.parse(text) }
}

pub data Unit { name: Text, size: Quantity }

fn Unit.new(name: Str, size: Str) -> Unit {
  Unit { name, size: parse_number(size) else panic("a unit's size is a number above 0") }
}

pub const lengths: List<Unit> = [
  Unit("mm", "0.001"),
  Unit("cm", "0.01"),
  Unit("m", "1"),
  Unit("in", "0.0254"),
  Unit("ft", "0.3048"),
]

pub const weights: List<Unit> = [Unit("g", "0.001"), Unit("kg", "1"), Unit("lb", "0.45359237")]

pub fn read_quantity(cells: Cells, column: Str, units: [Unit]) -> Quantity {
  text = cells[column]
  parse_quantity(text.lower_ascii(), units) else {
    names = units.map(unit => unit.name).join(", ")
    fail BadCell { message: "the {column} \"{text}\" needs a number above 0 and a unit ({names})" }
  }
}

// There's no default unit, since a wrong guess at one could still give a believable stiffness.
fn parse_quantity(text: Str, units: [Unit]) -> Quantity? {
  for unit in units {
    digits = text.strip_suffix(unit.name) else continue
    number = parse_number(digits.trim()) else continue
    float = number.float * unit.size.float
    if float > 0.0 and float.is_finite() {
      return Quantity { float, exact: number.exact.times(unit.size.exact) }
    }
  }

  none
}
