// Ranges of chances: those that a figure accepts, or those that unexplored paths leave possible.
import ./fraction { Fraction, at_most, is_sum }

// It includes both ends. Widening can take the high end past one, but never the low end.
// `split_is_no_nearer` needs that, to prove that a share which is too low stays too low however the
// unexplored paths go.
pub data Interval { low: Fraction, high: Fraction }
  where low.numerator.compare(low.denominator) <= 0

pub fn Interval.at(chance: Fraction) -> Interval { Interval { low: chance, high: chance } }

// Each end moves out by the margin, but the low one stops at zero.
pub spec fn is_widened(wider: Interval, narrow: Interval, margin: Fraction) -> Bool {
  is_sum(wider.high, narrow.high, margin)
    and (is_sum(narrow.low, wider.low, margin)
      or (wider.low.numerator.value() == 0 and not at_most(margin, narrow.low)))
}

pub fn Interval.widened(self, margin: Fraction) -> Interval {
  claim is_widened(result, self, margin)

  Interval { low: @low.checked_sub(margin) else Fraction.zero(), high: @high.add(margin) }
}
