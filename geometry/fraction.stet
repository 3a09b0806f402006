// Exact fractions. Slanted walls and ceilings cross between whole centimeters, and an area is only
// rounded once it's complete.

import big { Integer }

// The denominator is positive. A fraction needn't be in lowest terms.
pub type Fraction { numerator: Integer, denominator: Integer }

pub fn Fraction.new(numerator: i128, denominator: i128 = 1) -> Fraction {
  require denominator > 0

  Fraction { numerator: Integer.from_i128(numerator), denominator: Integer.from_i128(denominator) }
}

// Adds over the least common denominator, so that a long sum stays small.
pub fn Fraction.plus(self, other: Fraction) -> Fraction {
  common = @denominator.magnitude.gcd(other.denominator.magnitude).to_integer()
  scale = quotient(other.denominator, common, :down)
  other_scale = quotient(@denominator, common, :down)
  Fraction {
    numerator: @numerator.mul(scale).add(other.numerator.mul(other_scale)),
    denominator: @denominator.mul(scale),
  }
}

pub fn Fraction.times(self, other: Fraction) -> Fraction {
  numerator = @numerator.mul(other.numerator)
  denominator = @denominator.mul(other.denominator)
  common = numerator.magnitude.gcd(denominator.magnitude).to_integer()
  Fraction {
    numerator: quotient(numerator, common, :down),
    denominator: quotient(denominator, common, :down),
  }
}

pub fn Fraction.is_zero(self) -> Bool { @numerator.is_zero() }

// Returns a whole number, which has to fit in an Int.
pub fn Fraction.rounded(self, rounding: Round) -> Int {
  quotient(@numerator, @denominator, rounding).to_int() else panic("a fraction is too large")
}

fn quotient(dividend: Integer, divisor: Integer, rounding: Round) -> Integer {
  dividend.div_rounded(divisor, rounding) else panic("a denominator is never zero")
}

// A fraction that's small enough to be made and compared without allocating.
pub data Ratio { numerator: i128, denominator: i128 } where denominator > 0

pub fn Ratio.new(numerator: i128, denominator: i128 = 1) -> Ratio {
  require denominator != 0

  if denominator > 0 { return Ratio { numerator, denominator } }
  Ratio { numerator: -numerator, denominator: -denominator }
}

pub fn Ratio.is_below(self, other: Ratio) -> Bool {
  claim result == (@numerator * other.denominator < other.numerator * @denominator)

  if @denominator == other.denominator { return @numerator < other.numerator }
  if @numerator.checked_mul(other.denominator) is some(left)
      and other.numerator.checked_mul(@denominator) is some(right) {
    return left < right
  }

  wide_left = wide_product(@numerator, other.denominator)
  wide_left.compare(wide_product(other.numerator, @denominator)) < 0
}

pub fn Ratio.fraction(self) -> Fraction { Fraction(@numerator, @denominator) }

fn wide_product(a: i128, b: i128) -> Integer { Integer.from_i128(a).mul(Integer.from_i128(b)) }
