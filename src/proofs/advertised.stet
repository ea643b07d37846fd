// Why an interval that's widened by a share's allowance holds just the shares that are allowed.
part of advertised

// Whether it's the smaller of 10^-6, and 10^-12 over the group's chance.
spec fn is_allowance(margin: Fraction, share: Share) -> Bool {
  if share.whole <= 1_000_000 * share.group {
    is_ratio(margin, share.whole, 1_000_000_000_000 * share.group)
  } else {
    is_ratio(margin, 1, 1_000_000)
  }
}

spec fn is_beyond(excess: Int, end: Fraction, margin: Fraction, share: Share) -> Bool {
  excess * margin.denominator.value()
    > margin.numerator.value() * share.group * end.denominator.value()
}

proof fn beyond_is_too_far(excess: Int, end: Fraction, margin: Fraction, share: Share) {
  require share.group > 0, is_allowance(margin, share)
  claim is_beyond(excess, end, margin, share) == truth.is_too_far(excess, end, share)

  scale = end.denominator.value()
  gap = excess * margin.denominator.value() - margin.numerator.value() * share.group * scale
  if share.whole <= 1_000_000 * share.group {
    prove 1_000_000_000_000 * gap
      == (1_000_000_000_000 * excess - share.whole * scale) * margin.denominator.value()
  }
}

proof fn high_end_moves(wider: Fraction, end: Fraction, margin: Fraction, share: Share) {
  require is_sum(wider, end, margin)
  claim (ratio_minus(share.own, share.group, wider) > 0)
    == is_beyond(ratio_minus(share.own, share.group, end), end, margin, share)

  gap = ratio_minus(share.own, share.group, end) * margin.denominator.value()
    - margin.numerator.value() * share.group * end.denominator.value()
  prove ratio_minus(share.own, share.group, wider)
      * (end.denominator.value() * margin.denominator.value())
    == gap * wider.denominator.value()
}

proof fn low_end_moves(wider: Fraction, end: Fraction, margin: Fraction, share: Share) {
  require share.own >= 0, share.group > 0
  require is_sum(end, wider, margin) or (wider.numerator.value() == 0 and not at_most(margin, end))
  claim (ratio_minus(share.own, share.group, wider) < 0)
    == is_beyond(-ratio_minus(share.own, share.group, end), end, margin, share)

  gap = -ratio_minus(share.own, share.group, end) * margin.denominator.value()
    - margin.numerator.value() * share.group * end.denominator.value()
  if is_sum(end, wider, margin) {
    prove -ratio_minus(share.own, share.group, wider)
        * (end.denominator.value() * margin.denominator.value())
      == gap * wider.denominator.value()
  }
}

proof fn allowance_is_added(wider: Interval, bare: Interval, margin: Fraction, share: Share) {
  require share.own >= 0,
    share.group > 0,
    is_widened(wider, bare, margin),
    is_allowance(margin, share)
  claim (ratio_minus(share.own, share.group, wider.high) > 0)
    == truth.is_too_far(ratio_minus(share.own, share.group, bare.high), bare.high, share)
  claim (ratio_minus(share.own, share.group, wider.low) < 0)
    == truth.is_too_far(-ratio_minus(share.own, share.group, bare.low), bare.low, share)

  // Each end has moved by the margin, and to be beyond that is to be too far.
  high_end_moves(wider.high, bare.high, margin, share)
  low_end_moves(wider.low, bare.low, margin, share)
  beyond_is_too_far(ratio_minus(share.own, share.group, bare.high), bare.high, margin, share)
  beyond_is_too_far(-ratio_minus(share.own, share.group, bare.low), bare.low, margin, share)
}

// Whether it's at most 10^-12 of the chance.
spec fn is_small(margin: Fraction, chance: Fraction) -> Bool {
  1_000_000_000_000 * margin.numerator.value() * chance.denominator.value()
    <= chance.numerator.value() * margin.denominator.value()
}

proof fn small_margin_keeps_close(
  wider: Interval,
  point: Interval,
  margin: Fraction,
  actual: Fraction,
) {
  require point.low == point.high, is_widened(wider, point, margin), is_small(margin, point.low)
  claim if verdict.holds(wider, actual) { is_close(actual, point.low, 1_000_000_000_000) }

  fraction.sum_compares(wider.high, point.low, margin, actual)
  fraction.difference_compares(wider.low, point.low, margin, actual)
  fraction.small_margin_is_close(actual, point.low, margin, 1_000_000_000_000)
}
