// A board's measurements, and how its stiffness follows from them.
import ./agreement { Megapascals }
import ./dimensions { Dimensions, Sides }

pub data Board {
  size: Dimensions,  // This is exact, for filling orders.
  length: F64,       // In meters.
  density: F64,      // In kilograms a cubic meter.
}

// The weight is in kilograms.
pub fn Board.new(sides: Sides, weight: F64) -> Board {
  volume = sides.length.float * sides.width.float * sides.thickness.float
  Board { size: Dimensions.of(sides), length: sides.length.float, density: weight / volume }
}

// This runs from light balsa to wet ironwood. Anything else is a slip of the tape, scale or pen.
pub fn Board.has_density_of_wood(self) -> Bool { 80.0 <= @density <= 1_400.0 }

// Sound runs the length and back once in each cycle, and stiffness is density times speed squared.
pub fn Board.stiffness_at(self, frequency: F64) -> Megapascals {
  // For any board that a yard could hold, that's right to the nearest megapascal.
  claim if 0.1 <= @length <= 30.0 and 80.0 <= @density <= 1_400.0 and 0.0 <= frequency <= 35_000.0 {
    (F64(result) - 4e-6 * @density * @length * @length * frequency * frequency).abs() <= 0.501
  }

  speed = 2.0 * @length * frequency
  (@density * speed * speed / 1e6).round().to_int(1, 1_000_000)
    else panic("the density and the speed have been checked to be those of wood")
}

pub fn Board.frequency_at(self, stiffness: Megapascals) -> F64 {
  (F64(stiffness) * 1e6 / @density).sqrt() / (2.0 * @length)
}
