// The algebra that other modules' proofs need.
part of fraction

// Fractions that are shares of one whole add up as their shares do.
pub proof fn shares_add_up(fractions: [Fraction], shares: [Int], whole: Int) {
  require shares.size == fractions.size, whole > 0
  require every at, fraction in fractions { is_ratio(fraction, shares[at], whole) }
  claim sum_of(fractions).top * whole == shares.sum() * sum_of(fractions).bottom
  claim adds_up_to_one(fractions) == (shares.sum() == whole)

  if fractions.size > 0 {
    shares_add_up(fractions[..fractions.size - 1], shares[..shares.size - 1], whole)
  }
}

// Fractions that are shares of one whole divide as their shares do.
pub proof fn shares_divide(
  a: Fraction,
  b: Fraction,
  quotient: Fraction,
  top: Int,
  bottom: Int,
  whole: Int,
) {
  require is_ratio(a, top, whole), is_ratio(b, bottom, whole)
  require is_ratio(
    quotient,
    a.numerator.value() * b.denominator.value(),
    a.denominator.value() * b.numerator.value(),
  )
  claim is_ratio(quotient, top, bottom)

  prove (quotient.numerator.value() * bottom - top * quotient.denominator.value())
      * (a.denominator.value() * b.denominator.value())
    == 0
}

pub proof fn shares_add(
  a: Fraction,
  b: Fraction,
  sum: Fraction,
  first: Int,
  second: Int,
  whole: Int,
) {
  require is_ratio(a, first, whole), is_ratio(b, second, whole), is_sum(sum, a, b)
  claim is_ratio(sum, first + second, whole)

  prove (sum.numerator.value() * whole - (first + second) * sum.denominator.value())
      * (a.denominator.value() * b.denominator.value())
    == 0
}

pub proof fn ratio_compares(a: Fraction, top: Int, bottom: Int, c: Fraction) {
  require is_ratio(a, top, bottom)
  claim at_most(a, c) == (ratio_minus(top, bottom, c) <= 0)
  claim at_most(c, a) == (ratio_minus(top, bottom, c) >= 0)
}
