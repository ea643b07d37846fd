// Why a figure's range, once it's widened by its margin, holds just the shares that are allowed.
part of allowances

// Whether it's the smaller of 10^-6, and 10^-12 over the group's chance.
spec fn is_float_margin(margin: Fraction, share: Share) -> Bool {
  if share.whole <= 1_000_000 * share.group {
    is_ratio(margin, share.whole, 1_000_000_000_000 * share.group)
  } else {
    is_ratio(margin, 1, 1_000_000)
  }
}

spec fn is_margin(margin: Fraction, leeway: Leeway, shown: Fraction, share: Share) -> Bool {
  match leeway {
    :zero => margin.numerator.value() == 0
    :for_digits =>
      is_ratio(margin, shown.numerator.value(), 1_000_000_000_000 * shown.denominator.value())
    :for_floats => is_float_margin(margin, share)
  }
}

spec fn is_beyond(excess: Int, end: Fraction, margin: Fraction, share: Share) -> Bool {
  excess * margin.denominator.value()
    > margin.numerator.value() * share.group * end.denominator.value()
}

proof fn beyond_is_too_far(
  excess: Int,
  end: Fraction,
  margin: Fraction,
  leeway: Leeway,
  share: Share,
) {
  require share.group > 0, is_margin(margin, leeway, end, share)
  claim is_beyond(excess, end, margin, share) == truth.is_too_far(excess, end, leeway, share)

  scale = end.denominator.value()
  gap = excess * margin.denominator.value() - margin.numerator.value() * share.group * scale
  if leeway is :for_digits {
    prove 1_000_000_000_000 * gap
      == (1_000_000_000_000 * excess - end.numerator.value() * share.group)
        * margin.denominator.value()
  } else if leeway is :for_floats and share.whole <= 1_000_000 * share.group {
    prove 1_000_000_000_000 * gap
      == (1_000_000_000_000 * excess - share.whole * scale) * margin.denominator.value()
  }
}

proof fn high_end_moves(wider: Fraction, end: Fraction, margin: Fraction, share: Share) {
  require is_sum(wider, end, margin)
  claim (ratio_minus(share.own, share.group, wider) > 0)
    == is_beyond(ratio_minus(share.own, share.group, end), end, margin, share)

  gap = ratio_minus(share.own, share.group, end) * margin.denominator.value()
    - margin.numerator.value() * share.group * end.denominator.value()
  prove ratio_minus(share.own, share.group, wider)
      * (end.denominator.value() * margin.denominator.value())
    == gap * wider.denominator.value()
}

proof fn low_end_moves(wider: Fraction, end: Fraction, margin: Fraction, share: Share) {
  require share.own >= 0, share.group > 0
  require is_sum(end, wider, margin) or (wider.numerator.value() == 0 and not at_most(margin, end))
  claim (ratio_minus(share.own, share.group, wider) < 0)
    == is_beyond(-ratio_minus(share.own, share.group, end), end, margin, share)

  gap = -ratio_minus(share.own, share.group, end) * margin.denominator.value()
    - margin.numerator.value() * share.group * end.denominator.value()
  if is_sum(end, wider, margin) {
    prove -ratio_minus(share.own, share.group, wider)
        * (end.denominator.value() * margin.denominator.value())
      == gap * wider.denominator.value()
  }
}

proof fn allowance_is_added(
  wider: Interval,
  figure: Figure,
  has_floats: Bool,
  margin: Fraction,
  share: Share,
) {
  require share.own >= 0, share.group > 0, is_widened(wider, figure.range(), margin)
  require is_margin(margin, truth.leeway(figure, has_floats), figure.chance, share)
  claim judges(wider, figure, has_floats, share)

  Interval { low, high } = figure.range()
  leeway = truth.leeway(figure, has_floats)

  // Each end has moved by the margin, and to be beyond that is to be too far.
  high_end_moves(wider.high, high, margin, share)
  low_end_moves(wider.low, low, margin, share)
  beyond_is_too_far(ratio_minus(share.own, share.group, high), high, margin, leeway, share)
  beyond_is_too_far(-ratio_minus(share.own, share.group, low), low, margin, leeway, share)
}
