// The exact size of a board, or the size that an order asks for.
import big { Integer }
import ./fraction { Fraction }
import ./quantity { lengths, read_quantity }
import ./spreadsheet { Cells }

// In meters.
pub data Dimensions { length: Fraction, width: Fraction, thickness: Fraction }

// The thickness is the smaller of the two that are given, whichever column it's in.
pub fn Dimensions.read(cells: Cells) -> Dimensions {
  claim if succeeds { result.thickness.is_at_most(result.width) }

  length = read_quantity(cells, "length", lengths).exact
  var width = read_quantity(cells, "width", lengths).exact
  var thickness = read_quantity(cells, "thickness", lengths).exact
  if not thickness.is_at_most(width) { swap(edit width, edit thickness) }
  Dimensions { length, width, thickness }
}

pub data Millimeters { length: Integer, width: Integer, thickness: Integer }

pub spec fn nearest_millimeter(meters: Fraction) -> Int {
  (2_000 * meters.top.value() + meters.bottom.value()) / (2 * meters.bottom.value())
}

fn round_to_millimeter(meters: Fraction) -> Integer {
  claim result.value() == nearest_millimeter(meters)

  meters.times(Fraction(1_000)).round(:half_up)
}

pub fn Dimensions.rounded(self) -> Millimeters {
  Millimeters {
    length: round_to_millimeter(@length),
    width: round_to_millimeter(@width),
    thickness: round_to_millimeter(@thickness),
  }
}

// Whether a board of this size is the right size for an order.
pub fn Millimeters.fits(self, ordered: Millimeters) -> Bool {
  exceeds_by(@length, ordered.length, 0, 300)
    and exceeds_by(@width, ordered.width, -2, 2)
    and exceeds_by(@thickness, ordered.thickness, -2, 2)
}

fn exceeds_by(actual: Integer, ordered: Integer, least: Int, most: Int) -> Bool {
  actual.sub(ordered).to_int() is some(excess) and least <= excess <= most
}
