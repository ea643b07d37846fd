// The algebra that other modules' proofs need.
part of fraction

// Fractions that are shares of one whole add up as their shares do.
pub proof fn shares_add_up(fractions: [Fraction], shares: [Int], whole: Int) {
  require shares.size == fractions.size, whole > 0
  require every at, fraction in fractions { is_ratio(fraction, shares[at], whole) }
  claim sum_of(fractions).top * whole == shares.sum() * sum_of(fractions).bottom
  claim adds_up_to_one(fractions) == (shares.sum() == whole)

  if fractions.size > 0 {
    shares_add_up(fractions[..fractions.size - 1], shares[..shares.size - 1], whole)
  }
}

pub proof fn sum_compares(sum: Fraction, a: Fraction, b: Fraction, c: Fraction) {
  require is_sum(sum, a, b)
  claim at_most(sum, c) == (sum_minus(a, b, c) <= 0)
  claim at_most(c, sum) == (sum_minus(a, b, c) >= 0)

  difference =
    sum.numerator.value() * c.denominator.value() - c.numerator.value() * sum.denominator.value()
  prove difference * (a.denominator.value() * b.denominator.value())
    == sum_minus(a, b, c) * sum.denominator.value()
}

pub proof fn sum_is_transitive(low: Fraction, middle: Fraction, a: Fraction, b: Fraction) {
  claim if at_most(low, middle) and sum_minus(a, b, middle) >= 0 { sum_minus(a, b, low) >= 0 }

  top = a.numerator.value() * b.denominator.value() + b.numerator.value() * a.denominator.value()
  ratio_is_transitive(low, middle, top, a.denominator.value() * b.denominator.value())
}

proof fn ratio_is_transitive(low: Fraction, middle: Fraction, top: Int, bottom: Int) {
  claim if bottom > 0
      and at_most(low, middle)
      and middle.numerator.value() * bottom <= top * middle.denominator.value() {
    low.numerator.value() * bottom <= top * low.denominator.value()
  }
}

pub proof fn small_margin_is_close(
  actual: Fraction,
  shown: Fraction,
  margin: Fraction,
  parts: Int,
) {
  require parts > 0
  require parts * margin.numerator.value() * shown.denominator.value()
    <= shown.numerator.value() * margin.denominator.value()
  claim if is_within(actual, shown, margin) { is_close(actual, shown, parts) }
}

// `rest` is a - b, or else zero if that would be negative.
pub proof fn difference_compares(rest: Fraction, a: Fraction, b: Fraction, c: Fraction) {
  require is_sum(a, rest, b) or (rest.numerator.value() == 0 and not at_most(b, a))
  claim at_most(rest, c) == (sum_minus(c, b, a) >= 0)

  if is_sum(a, rest, b) {
    difference = c.numerator.value() * rest.denominator.value()
      - rest.numerator.value() * c.denominator.value()
    prove difference * (a.denominator.value() * b.denominator.value())
      == sum_minus(c, b, a) * rest.denominator.value()
  }
}

// Fractions that are shares of one whole divide as their shares do.
pub proof fn shares_divide(
  a: Fraction,
  b: Fraction,
  quotient: Fraction,
  top: Int,
  bottom: Int,
  whole: Int,
) {
  require is_ratio(a, top, whole), is_ratio(b, bottom, whole)
  require is_ratio(
    quotient,
    a.numerator.value() * b.denominator.value(),
    a.denominator.value() * b.numerator.value(),
  )
  claim is_ratio(quotient, top, bottom)

  prove (quotient.numerator.value() * bottom - top * quotient.denominator.value())
      * (a.denominator.value() * b.denominator.value())
    == 0
}

pub proof fn shares_add(
  a: Fraction,
  b: Fraction,
  sum: Fraction,
  first: Int,
  second: Int,
  whole: Int,
) {
  require is_ratio(a, first, whole), is_ratio(b, second, whole), is_sum(sum, a, b)
  claim is_ratio(sum, first + second, whole)

  prove (sum.numerator.value() * whole - (first + second) * sum.denominator.value())
      * (a.denominator.value() * b.denominator.value())
    == 0
}

pub proof fn ratio_compares(a: Fraction, top: Int, bottom: Int, c: Fraction) {
  require is_ratio(a, top, bottom)
  claim at_most(a, c) == (ratio_minus(top, bottom, c) <= 0)
  claim at_most(c, a) == (ratio_minus(top, bottom, c) >= 0)
}
