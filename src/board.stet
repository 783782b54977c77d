// A board's measurements, and how its stiffness follows from them.
import ./agreement { Megapascals }

// Sizes are in meters, and the weight is in kilograms.
pub data Board { length: F64, width: F64, thickness: F64, weight: F64 }

// In kilograms a cubic meter.
pub fn Board.density(self) -> F64 { @weight / (@length * @width * @thickness) }

// This runs from light balsa to wet ironwood. Anything else is a slip of the tape, scale or pen.
pub fn Board.has_density_of_wood(self) -> Bool { 80.0 <= @density() <= 1_400.0 }

// Sound runs the length and back once in each cycle, and stiffness is density times speed squared.
pub fn Board.stiffness_at(self, frequency: F64) -> Megapascals {
  // For any board that a yard could hold, that's right to the nearest megapascal.
  claim if 0.1 <= @length <= 30.0
      and 80.0 <= @density() <= 1_400.0
      and 0.0 <= frequency <= 35_000.0 {
    (F64(result) - 4e-6 * @density() * @length * @length * frequency * frequency).abs() <= 0.501
  }

  speed = 2.0 * @length * frequency
  (@density() * speed * speed / 1e6).round().to_int(1, 1_000_000)
    else panic("the density and the speed have been checked to be those of wood")
}

pub fn Board.frequency_at(self, stiffness: Megapascals) -> F64 {
  (F64(stiffness) * 1e6 / @density()).sqrt() / (2.0 * @length)
}

test "sound at 5,000 m/s in wood of 480 kg/m3 means 12 GPa" {
  board = Board { length: 2.5, width: 0.1, thickness: 0.04, weight: 4.8 }
  expect board.density().is_near(480.0, 1e-9)
  expect board.stiffness_at(1_000.0) == 12_000
  expect board.frequency_at(12_000).is_near(1_000.0, 1e-9)
}
