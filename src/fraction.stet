// Exact numbers from 0 up. A float can land on either side of a half millimeter, or of a limit.
import big { Nat }

// It isn't reduced, so `==` tells 1/2 from 2/4.
pub data Fraction { top: Nat, bottom: Nat } where not bottom.is_zero()

pub fn Fraction.new(top: u64, bottom: u64 = 1) -> Fraction {
  Fraction { top: Nat.from_u64(top), bottom: Nat.from_u64(bottom) }
}

// Reads a number such as 2, +.5 or 1.e-3, if it's above 0 and within the range of a float.
pub fn Fraction.parse(text: Str) -> Fraction? {
  // This also keeps a huge exponent from using up the memory.
  if (try text.to_float()) <= 0.0 { return none }

  lower = text.trim_prefix("+").lower_ascii()
  (mantissa, exponent) = lower.cut('e')
  (whole, after_point) = mantissa.cut('.')
  decimals = after_point else ""
  digits = try Nat.parse_decimal("{whole}{decimals}", text.size)
  shift = (try (exponent else "0").to_int()) - decimals.size
  ten = Nat.from_u64(10)
  Fraction { top: digits.mul(ten.pow(max(shift, 0))), bottom: ten.pow(max(-shift, 0)) }
}

pub fn Fraction.times(self, other: Fraction) -> Fraction {
  Fraction { top: @top.mul(other.top), bottom: @bottom.mul(other.bottom) }
}

pub fn Fraction.cubed(self) -> Fraction { @times(self).times(self) }

pub fn Fraction.over(self, divisor: Fraction) -> Fraction {
  require not divisor.top.is_zero()

  Fraction { top: @top.mul(divisor.bottom), bottom: @bottom.mul(divisor.top) }
}

pub fn Fraction.is_at_most(self, other: Fraction) -> Bool {
  @top.mul(other.bottom).compare(other.top.mul(@bottom)) <= 0
}

pub fn Fraction.round(self, rounding: Round) -> big.Integer {
  @top.to_integer().div_rounded(@bottom.to_integer(), rounding) else panic("the bottom isn't 0")
}
