type Top = Int where -1000 <= it <= 1000
type Bottom = Int where 1 <= it <= 60

fn ratio(top: Int, bottom: Int) -> Fraction { Fraction.from_int(top).scale(1, bottom) }

// Builds the expected answer with plain Ints, and none of the module's arithmetic.
fn in_lowest_terms(top: Int, bottom: Int) -> Fraction {
  common = top.abs().gcd(bottom)
  Fraction {
    numerator: Integer.from_int(top / common),
    denominator: Integer.from_int(bottom / common),
  }
}

test "arithmetic follows the school rules" (a: Top, b: Bottom, c: Top, d: Bottom, e: Bottom) {
  x = in_lowest_terms(a, b)
  y = in_lowest_terms(c, d)
  expect x.add(y) == in_lowest_terms(a * d + c * b, b * d)
  expect x.sub(y) == in_lowest_terms(a * d - c * b, b * d)
  expect x.add_int(c) == in_lowest_terms(a + c * b, b)
  expect x.scale(c, e) == in_lowest_terms(a * c, b * e)
  expect x.compare(y) == (a * d - c * b).sign()
  expect x.fixed_point_quotient(d, 4).to_int() == (a * 16).floor_div(b * d)
  expect Fraction.from_fixed_point(Integer.from_int(a), 4) == in_lowest_terms(a, 16)
  expect x.sign() == a.sign()
}

test "nothing is lost when the terms outgrow a machine word" {
  var sum = Fraction.from_int(0)
  for n in 1..=200 { sum = sum.add(ratio(1, n)) }
  expect sum.denominator.magnitude.bit_length() > 128
  for n in 2..=200 { sum = sum.sub(ratio(1, n)) }
  expect sum == Fraction.from_int(1)
}

test "a long power of 2 cancels as far as it can" (a: Top) {
  (twos, bits) = (each(0, 63, 64, 130), each(0, 1, 64, 128))
  var expected = Fraction.from_int(a)
  for _ in 0..twos { expected = expected.scale(6, 3) }
  for _ in 0..bits { expected = expected.scale(3, 6) }
  fraction = Fraction.from_fixed_point(Integer.from_int(a).shl(twos), bits)
  expect fraction == expected
  expect fraction.numerator.magnitude.gcd(fraction.denominator.magnitude).to_u64() == 1
}

expect "{ratio(-6, 4)}" == "-3/2"
expect "{ratio(8, 4)}" == "2"
expect "{ratio(0, 4)}" == "0"
expect ratio(-6, 4).to_float() == -1.5
