// An exact amount of points, for people to read.
import big { Integer }

// The amount is `parts / scale`. Neither is negative, and `scale` isn't 0.
pub data Fraction { parts: Integer, scale: Integer }

// Writes it in lowest terms, as in "50", "2/3" or "33 1/3".
pub fn Fraction.exact(self) -> Text {
  scale = @scale.magnitude
  big.NatDivision { quotient: whole, remainder } = divide(@parts.magnitude, scale)
  if remainder.is_zero() { return "{whole}" }

  common = remainder.gcd(scale)
  rest = "{divide(remainder, common).quotient}/{divide(scale, common).quotient}"
  if whole.is_zero() { rest } else { "{whole} {rest}" }
}

// Writes it to one decimal place, with halves rounded up. Only nothing at all reads as "0.0".
pub fn Fraction.rounded(self) -> Text {
  tenths = @parts.mul_int(10).div_rounded(@scale, :half_up) else panic("a scale is never 0")
  if tenths.is_zero() and not @parts.is_zero() { return "less than 0.1" }
  big.NatDivision { quotient, remainder } = divide(tenths.magnitude, big.Nat.from_u64(10))
  "{quotient}.{remainder}"
}

pub fn Fraction.written(self, is_exact: Bool) -> Text {
  if is_exact { @exact() } else { @rounded() }
}

// This is for drawing. The count never uses it.
pub fn Fraction.approximate(self) -> F64 {
  @parts.divide_to_float(@scale) else panic("a scale is never 0")
}

fn divide(number: big.Nat, divisor: big.Nat) -> big.NatDivision {
  number.div_rem(divisor) else panic("a scale is never 0")
}
