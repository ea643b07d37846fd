// How far off an advertised figure may be.
part proofs/allowances

import ./figures { Figure }
import ./fraction { Fraction, at_most, is_close, is_ratio, is_sum, ratio_minus }
import ./interval { Interval, is_widened }
import ./truth { Leeway, Share }
import ./verdict

// Returns the true chances that the figure passes for.
pub fn for_chance(figure: Figure, has_floats: Bool) -> Interval {
  claim every share: Share {
    if share.own >= 0 and share.group == share.whole and share.whole > 0 {
      judges(result, figure, has_floats, share)
    }
  }

  // However rare the reward is, code without floats has to match an exact figure's first 12 digits.
  claim if figure.precision is :exact and not has_floats {
    every actual: Fraction {
      if verdict.holds(result, actual) { is_close(actual, figure.chance, 1_000_000_000_000) }
    }
  }

  accepts = for_share(figure, has_floats, Fraction.one())
  prove every actual: Fraction {
    if figure.precision is :exact and not has_floats and verdict.holds(accepts, actual) {
      is_close(actual, figure.chance, 1_000_000_000_000)
    }
  } by {
    prove judges(accepts, figure, has_floats, truth.as_share(actual))
  }

  accepts
}

// Returns the true shares that the figure passes for, of a group that has this chance.
pub fn for_share(figure: Figure, has_floats: Bool, group: Fraction) -> Interval {
  claim every share: Share {
    if share.own >= 0 and share.group > 0 and is_ratio(group, share.group, share.whole) {
      judges(result, figure, has_floats, share)
    }
  }

  margin = margin_for(figure, has_floats, group)
  accepts = figure.range().widened(margin)
  prove every share: Share {
    if share.own >= 0 and share.group > 0 and is_ratio(group, share.group, share.whole) {
      judges(accepts, figure, has_floats, share)
    }
  } by {
    allowance_is_added(accepts, figure, has_floats, margin, share)
  }

  accepts
}

// Whether the interval tells just when the share is too high for the figure, and when too low.
pub spec fn judges(accepts: Interval, figure: Figure, has_floats: Bool, share: Share) -> Bool {
  (ratio_minus(share.own, share.group, accepts.high) > 0)
      == truth.is_too_high(share, figure, has_floats)
    and (ratio_minus(share.own, share.group, accepts.low) < 0)
      == truth.is_too_low(share, figure, has_floats)
}

fn trillionth() -> Fraction { Fraction.ratio(1, 1_000_000_000_000) }

// Returns how far the truth may lie beyond either end of the figure's range.
fn margin_for(figure: Figure, has_floats: Bool, group: Fraction) -> Fraction {
  claim every share: Share {
    if share.group > 0 and is_ratio(group, share.group, share.whole) {
      is_margin(result, truth.leeway(figure, has_floats), figure.chance, share)
    }
  }

  if must_match_exactly(figure) { return Fraction.zero() }
  if has_floats { return float_margin(group) }

  // Without floats, the allowance is only for a decimal that's been cut short.
  if figure.precision is :exact { trillionth().mul(figure.chance) } else { Fraction.zero() }
}

// 0% means never and 100% means always, and nothing that's near them may pass for them.
fn must_match_exactly(figure: Figure) -> Bool {
  claim result == truth.is_extreme(figure)

  nearly_one = Fraction.ratio(999_999_999_999, 1_000_000_000_000)
  figure.precision is :exact
    and (figure.chance.is_at_most(trillionth()) or nearly_one.is_at_most(figure.chance))
}

// No float is exactly 0.6%, and random() can be off by about 10^-16 however small its threshold is.
// Dividing by a group's chance magnifies that error.
fn float_margin(group: Fraction) -> Fraction {
  claim every share: Share {
    if share.group > 0 and is_ratio(group, share.group, share.whole) {
      is_float_margin(result, share)
    }
  }

  most = Fraction.ratio(1, 1_000_000)
  scaled = trillionth().checked_div(group) else return most
  prove is_ratio(scaled, group.denominator.value(), 1_000_000_000_000 * group.numerator.value())
  margin = if scaled.is_at_most(most) { scaled } else { most }
  prove every share: Share {
    if share.group > 0 and is_ratio(group, share.group, share.whole) {
      is_float_margin(margin, share)
    }
  } by {
    fraction.ratio_compares(scaled, share.whole, 1_000_000_000_000 * share.group, most)
  }

  margin
}
