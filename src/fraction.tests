type Denominator = Int where 1 <= it <= 1000

expect "{Fraction.ratio(6, 1000)}" == "3/500"
expect "{Fraction.ratio(0, 7)} {Fraction.ratio(7, 7)}" == "0 1"
expect Fraction.ratio(3, 2).complement() is none
expect Fraction.zero().reciprocal() is none

test "arithmetic follows the school rules" (a: u8, b: Denominator, c: u8, d: Denominator) {
  left = Fraction.ratio(a, b)
  right = Fraction.ratio(c, d)
  expect left.add(right) == Fraction.ratio(Int(a) * d + Int(c) * b, b * d)
  expect left.mul(right) == Fraction.ratio(Int(a) * Int(c), b * d)
  if a <= b { expect left.complement() == Fraction.ratio(b - a, b) }
  if a > 0 { expect left.reciprocal() == Fraction.ratio(b, a) }
}
