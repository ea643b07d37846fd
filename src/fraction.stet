// Exact fractions that are never negative.
part proofs/fraction

import big { Nat }

// It's kept in lowest terms, so `==` compares values.
pub type Fraction { pub readonly numerator: Nat, pub readonly denominator: Nat }
  claim @denominator.value() > 0

// Whether the fraction is `top` over `bottom`, which needn't be in lowest terms.
pub spec fn is_ratio(fraction: Fraction, top: Int, bottom: Int) -> Bool {
  bottom > 0 and fraction.numerator.value() * bottom == top * fraction.denominator.value()
}

pub spec fn is_sum(sum: Fraction, a: Fraction, b: Fraction) -> Bool {
  is_ratio(
    sum,
    a.numerator.value() * b.denominator.value() + b.numerator.value() * a.denominator.value(),
    a.denominator.value() * b.denominator.value(),
  )
}

spec data Ratio { top: Int, bottom: Int }

spec fn sum_of(fractions: [Fraction]) -> Ratio {
  claim result.bottom > 0

  last = fractions.last() else return Ratio { top: 0, bottom: 1 }
  before = sum_of(fractions[..fractions.size - 1])
  Ratio {
    top: before.top * last.denominator.value() + last.numerator.value() * before.bottom,
    bottom: before.bottom * last.denominator.value(),
  }
}

pub spec fn adds_up_to_one(fractions: [Fraction]) -> Bool {
  sum_of(fractions).top == sum_of(fractions).bottom
}

pub fn Fraction.new(numerator: Nat, denominator: Nat) -> Fraction {
  require not denominator.is_zero()
  claim is_ratio(result, numerator.value(), denominator.value())

  common = numerator.gcd(denominator)
  Fraction { numerator: divide(numerator, common), denominator: divide(denominator, common) }
}

pub fn Fraction.ratio(numerator: Int, denominator: Int) -> Fraction {
  require numerator >= 0, denominator > 0

  Fraction(Nat.from_u64(u64(numerator)), Nat.from_u64(u64(denominator)))
}

pub fn Fraction.zero() -> Fraction { Fraction.ratio(0, 1) }
pub fn Fraction.one() -> Fraction { Fraction.ratio(1, 1) }
pub fn Fraction.is_zero(self) -> Bool { @numerator.is_zero() }
pub fn Fraction.is_one(self) -> Bool { @numerator == @denominator }

pub spec fn at_most(a: Fraction, b: Fraction) -> Bool {
  a.numerator.value() * b.denominator.value() <= b.numerator.value() * a.denominator.value()
}

// Has the sign of a + b - c.
pub spec fn sum_minus(a: Fraction, b: Fraction, c: Fraction) -> Int {
  (a.numerator.value() * b.denominator.value() + b.numerator.value() * a.denominator.value())
      * c.denominator.value()
    - c.numerator.value() * a.denominator.value() * b.denominator.value()
}

// Has the sign of top / bottom - c, if bottom is above zero.
pub spec fn ratio_minus(top: Int, bottom: Int, c: Fraction) -> Int {
  top * c.denominator.value() - c.numerator.value() * bottom
}

// Whether `actual` is off by no more than `shown` over `parts`.
pub spec fn is_close(actual: Fraction, shown: Fraction, parts: Int) -> Bool {
  actual_share = actual.numerator.value() * shown.denominator.value()
  shown_share = shown.numerator.value() * actual.denominator.value()
  parts * (actual_share - shown_share).abs() <= shown_share
}

pub fn Fraction.is_at_most(self, other: Fraction) -> Bool {
  claim result == at_most(self, other)

  @numerator.mul(other.denominator).compare(other.numerator.mul(@denominator)) <= 0
}

// Returns the numerator that this fraction has over `whole`, a multiple of its denominator.
pub fn Fraction.share_of(self, whole: Nat) -> Nat {
  claim result.value() * @denominator.value() == @numerator.value() * whole.value()

  @numerator.mul(divide(whole, @denominator))
}

pub fn Fraction.add(self, other: Fraction) -> Fraction {
  claim is_sum(result, self, other)

  whole = least_common_multiple(@denominator, other.denominator)
  Fraction(@share_of(whole).add(other.share_of(whole)), whole)
}

// Cancels before it multiplies, which is much quicker when one of the two is short.
pub fn Fraction.mul(self, other: Fraction) -> Fraction {
  claim is_ratio(
    result,
    @numerator.value() * other.numerator.value(),
    @denominator.value() * other.denominator.value(),
  )

  first = Fraction(@numerator, other.denominator)
  second = Fraction(other.numerator, @denominator)
  Fraction {
    numerator: first.numerator.mul(second.numerator),
    denominator: first.denominator.mul(second.denominator),
  }
}

// Returns none if `other` is zero.
pub fn Fraction.checked_div(self, other: Fraction) -> Fraction? {
  claim if result is some(quotient) {
    is_ratio(
      quotient,
      @numerator.value() * other.denominator.value(),
      @denominator.value() * other.numerator.value(),
    )
  } else {
    other.is_zero()
  }

  @mul(try other.reciprocal())
}

// Returns none if the difference is negative.
pub fn Fraction.checked_sub(self, other: Fraction) -> Fraction? {
  claim if result is some(rest) { is_sum(self, rest, other) } else { not at_most(other, self) }

  whole = least_common_multiple(@denominator, other.denominator)
  Fraction(try @share_of(whole).checked_sub(other.share_of(whole)), whole)
}

pub fn Fraction.complement(self) -> Fraction? { Fraction.one().checked_sub(self) }

pub fn Fraction.reciprocal(self) -> Fraction? {
  if @is_zero() { return none }
  Fraction { numerator: @denominator, denominator: @numerator }
}

pub fn least_common_multiple(a: Nat, b: Nat) -> Nat { a.mul(divide(b, a.gcd(b))) }

fn divide(multiple: Nat, factor: Nat) -> Nat {
  claim factor.value() > 0 and result.value() * factor.value() == multiple.value()

  division = multiple.div_rem(factor) else panic("a factor is never zero")
  if not division.remainder.is_zero() { panic("a factor leaves no remainder") }
  division.quotient
}

pub Fraction is Shown {
  fn text(self) -> Text {
    if @is_zero() or @is_one() { "{@numerator}" } else { "{@numerator}/{@denominator}" }
  }
}
