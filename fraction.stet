// Exact fractions of any size.

import big { Division, Integer, power }

// A fraction is kept in its lowest terms, so `==` compares values.
pub type Fraction { pub readonly numerator: Integer, pub readonly denominator: Integer }
  claim @denominator.value() > 0

pub spec fn Fraction.top(self) -> Int { @numerator.value() }
pub spec fn Fraction.bottom(self) -> Int { @denominator.value() }

// Whether the fraction's value is `top / bottom`.
pub spec fn Fraction.equals(self, top: Int, bottom: Int) -> Bool {
  @top() * bottom == top * @bottom()
}

pub Fraction is Equal

pub Fraction is Shown {
  fn text(self) -> Text {
    if @denominator.to_int() == 1 { "{@numerator}" } else { "{@numerator}/{@denominator}" }
  }
}

pub fn Fraction.from_int(n: i128) -> Fraction {
  claim result.equals(n, 1)

  Fraction { numerator: Integer.from_i128(n), denominator: Integer.from_int(1) }
}

// Returns `n / 2^bits`.
internal fn Fraction.from_fixed_point(n: Integer, bits: Size) -> Fraction {
  claim result.equals(n.value(), power(2, bits))

  (numerator, denominator) = cancel(n, Integer.from_int(1).shl(bits))
  Fraction { numerator, denominator }
}

// Returns -1, 0 or 1 for a fraction that's negative, zero or positive.
pub fn Fraction.sign(self) -> Int {
  claim result == @top().sign()

  @numerator.sign()
}

// Returns -1, 0 or 1 as this fraction is less than, equal to or greater than the other.
pub fn Fraction.compare(self, other: Fraction) -> Int {
  claim result == (@top() * other.bottom() - other.top() * @bottom()).sign()

  if @denominator == other.denominator { return @numerator.compare(other.numerator) }
  @numerator.mul(other.denominator).compare(other.numerator.mul(@denominator))
}

// Returns the nearest float, or none if the fraction is too large for one.
pub fn Fraction.to_float(self) -> F64? { @numerator.divide_to_float(@denominator) }

// Returns this fraction times 2^bits, divided by `divisor` and rounded down.
internal fn Fraction.fixed_point_quotient(self, divisor: i128, bits: Size) -> Integer {
  require divisor > 0
  spec step = @bottom() * divisor
  claim result.value() * step <= @top() * power(2, bits) < (result.value() + 1) * step

  divide(@numerator.shl(bits), @denominator.mul(Integer.from_i128(divisor))).quotient
}

// Returns the sum. Adding a whole number can't create a common factor, so there's nothing to
// cancel.
pub fn Fraction.add_int(self, n: i128) -> Fraction {
  claim result.equals(@top() + n * @bottom(), @bottom())

  numerator = @numerator.add(@denominator.mul(Integer.from_i128(n)))
  Fraction { numerator, denominator: @denominator }
}

// Returns the sum. Only a factor that the two denominators share can cancel (Knuth, TAOCP 4.5.1).
pub fn Fraction.add(self, other: Fraction) -> Fraction {
  claim result.equals(@top() * other.bottom() + other.top() * @bottom(), @bottom() * other.bottom())

  shared = gcd(@denominator, other.denominator)
  own_part = quotient(@denominator, shared)
  other_part = quotient(other.denominator, shared)
  sum = @numerator.mul(other_part).add(other.numerator.mul(own_part))
  common = gcd(sum, shared)
  Fraction {
    numerator: quotient(sum, common),
    denominator: own_part.mul(quotient(other.denominator, common)),
  }
}

pub fn Fraction.sub(self, other: Fraction) -> Fraction {
  claim result.equals(@top() * other.bottom() - other.top() * @bottom(), @bottom() * other.bottom())

  @add(Fraction { numerator: other.numerator.neg(), denominator: other.denominator })
}

// Returns this fraction times `top / bottom`. Each gcd has one short argument, so the time is
// linear in the fraction's length.
pub fn Fraction.scale(self, top: i128, bottom: i128) -> Fraction {
  require bottom > 0
  claim result.equals(@top() * top, @bottom() * bottom)

  (factor, divisor) = cancel(Integer.from_i128(top), Integer.from_i128(bottom))
  (numerator, divisor_left) = cancel(@numerator, divisor)
  (factor_left, denominator) = cancel(factor, @denominator)
  Fraction { numerator: numerator.mul(factor_left), denominator: denominator.mul(divisor_left) }
}

fn cancel(top: Integer, bottom: Integer) -> (Integer, Integer) {
  claim result.0.value() * bottom.value() == top.value() * result.1.value()
  claim if bottom.value() > 0 { result.1.value() > 0 }

  common = gcd(top, bottom)
  (quotient(top, common), quotient(bottom, common))
}

// The second number is often 1, or the power of 2 that rounding leaves. That needs no division.
fn gcd(a: Integer, b: Integer) -> Integer {
  if b.magnitude.trailing_zeros() is some(twos) and b.magnitude.bit_length() - 1 == twos {
    return Integer.from_int(1).shl(min(a.magnitude.trailing_zeros() else twos, twos))
  }

  a.magnitude.gcd(b.magnitude).to_integer()
}

// The library's gcd isn't proved, so this checks that what it found really is a factor.
fn quotient(a: Integer, factor: Integer) -> Integer {
  claim result.value() * factor.value() == a.value() and factor.value() != 0

  if factor.to_int() == 1 { return a }
  division = divide(a, factor)
  if not division.remainder.is_zero() { panic("a gcd divides both of its arguments") }
  division.quotient
}

fn divide(a: Integer, divisor: Integer) -> Division {
  a.div_rem_floor(divisor) else panic("a denominator and its factors aren't zero")
}
