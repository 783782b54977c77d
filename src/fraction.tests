fn Fraction.equals(self, other: Fraction) -> Bool { @is_at_most(other) and other.is_at_most(self) }

test "reads every way of writing a number" {
  text = each("0.25", "+.25", "00.2500", "25e-2", "25.E-002", "0.025e+1")
  expect Fraction.parse(text) is some(quarter) and quarter.equals(Fraction(1, 4))
}

test "reads just the text that gives a float above 0, and agrees with it" {
  symbols = ["", "0", "7", ".", "e", "+", "-"]
  for code in 0..7.pow(5) {
    text = List.filled_by(5, place => symbols[code / 7.pow(place) % 7]).join("")
    if text.to_float() is some(float) and float > 0.0 {
      expect Fraction.parse(text) is some(exact)
        and exact.top.to_integer().divide_to_float(exact.bottom.to_integer()) == float
    } else {
      expect Fraction.parse(text) is none
    }
  }
}

expect Fraction.parse(each("1e99999999999", "1e-99999999999", "0e99999999999")) is none
expect Fraction.parse("1e{"0".repeat(40)}1") is some(ten) and ten.equals(Fraction(10))

test "keeps digits that a float would lose" {
  expect Fraction.parse("0.4{"9".repeat(6_000)}") is some(under_half)
    and "{under_half.round(:half_up)} {under_half.round(:up)}" == "0 1"
}

expect Fraction(2, 3).cubed().over(Fraction(4, 9)).equals(Fraction(2, 3))
