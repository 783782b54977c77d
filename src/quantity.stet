// Reads the lengths and weights in a row's cells.
import ./spreadsheet { BadCell, Cells }

// The size is in meters or kilograms.
pub data Unit { name: Text, size: F64 }

pub const lengths: List<Unit> = [
  Unit { name: "mm", size: 0.001 },
  Unit { name: "cm", size: 0.01 },
  Unit { name: "m", size: 1.0 },
  Unit { name: "in", size: 0.0254 },
  Unit { name: "ft", size: 0.3048 },
]

pub const weights: List<Unit> = [
  Unit { name: "g", size: 0.001 },
  Unit { name: "kg", size: 1.0 },
  Unit { name: "lb", size: 0.45359237 },
]

pub fn read_quantity(cells: Cells, column: Str, units: [Unit]) -> F64 {
  text = cells[column]
  parse_quantity(text.lower_ascii(), units) else {
    names = units.map(unit => unit.name).join(", ")
    fail BadCell { message: "the {column} \"{text}\" needs a number above 0 and a unit ({names})" }
  }
}

// There's no default unit, since a wrong guess at one could still give a believable stiffness.
fn parse_quantity(text: Str, units: [Unit]) -> F64? {
  for unit in units {
    digits = text.strip_suffix(unit.name) else continue
    quantity = (digits.trim().to_float() else continue) * unit.size
    if quantity > 0.0 and quantity.is_finite() { return quantity }
  }

  none
}
