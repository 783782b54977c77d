// The exact size of a board, or the size that an order asks for.
import big { Integer }
import ./fraction { Fraction }
import ./quantity { Quantity, lengths, read_quantity }
import ./spreadsheet { Cells }

// In meters.
pub data Dimensions { length: Fraction, width: Fraction, thickness: Fraction }

// The three sizes on a row, in the columns where they were written.
pub data Sides { length: Quantity, width: Quantity, thickness: Quantity }

pub fn Sides.read(cells: Cells) -> Sides {
  Sides {
    length: read_quantity(cells, "length", lengths),
    width: read_quantity(cells, "width", lengths),
    thickness: read_quantity(cells, "thickness", lengths),
  }
}

// The thickness is the smaller of the two that are given, whichever column it's in.
pub fn Dimensions.of(sides: Sides) -> Dimensions {
  claim result.thickness.is_at_most(result.width)

  var width = sides.width.exact, thickness = sides.thickness.exact
  if not thickness.is_at_most(width) { swap(edit width, edit thickness) }
  Dimensions { length: sides.length.exact, width, thickness }
}

spec fn nearest_millimeter(meters: Fraction) -> Int {
  (2_000 * meters.top.value() + meters.bottom.value()) / (2 * meters.bottom.value())
}

pub spec fn Dimensions.is_right_for(self, ordered: Dimensions) -> Bool {
  0 <= nearest_millimeter(@length) - nearest_millimeter(ordered.length) <= 300
    and -2 <= nearest_millimeter(@width) - nearest_millimeter(ordered.width) <= 2
    and -2 <= nearest_millimeter(@thickness) - nearest_millimeter(ordered.thickness) <= 2
}

fn round_to_millimeter(meters: Fraction) -> Integer {
  claim result.value() == nearest_millimeter(meters)

  meters.times(Fraction(1_000)).round(:half_up)
}

// Whether a board of this size is the right size for an order.
pub fn Dimensions.fits(self, ordered: Dimensions) -> Bool {
  claim result == @is_right_for(ordered)

  exceeds_by(@length, ordered.length, 0, 300)
    and exceeds_by(@width, ordered.width, -2, 2)
    and exceeds_by(@thickness, ordered.thickness, -2, 2)
}

fn exceeds_by(actual: Fraction, ordered: Fraction, least: Int, most: Int) -> Bool {
  claim result == (least <= nearest_millimeter(actual) - nearest_millimeter(ordered) <= most)

  excess = round_to_millimeter(actual).sub(round_to_millimeter(ordered))
  excess.to_int() is some(millimeters) and least <= millimeters <= most
}
