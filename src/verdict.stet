// Decides whether one advertised figure is true.
import ./fraction { Fraction, at_most, is_ratio }
import ./interval { Interval }
import ./luck { Luck }
import ./truth { Stakes }

// From best to worst.
pub type Verdict = agrees | undecided | disagrees

pub spec fn holds(interval: Interval, chance: Fraction) -> Bool {
  at_most(interval.low, chance) and at_most(chance, interval.high)
}

// The true chance is somewhere in `possible`, depending on what the unexplored paths give.
pub fn on_chance(accepts: Interval, possible: Interval) -> Verdict {
  // A verdict stands whatever the true chance is.
  claim every chance: Fraction {
    if holds(possible, chance) and result is not :undecided {
      holds(accepts, chance) == (result is :agrees)
    }
  }

  // A range gets a verdict if it's all inside what's accepted, or all to one side of it. So a
  // chance that's known exactly always does.
  claim (result is :agrees)
    == (at_most(accepts.low, possible.low) and at_most(possible.high, accepts.high))
  claim if at_most(possible.low, possible.high) {
    (result is :disagrees)
      == not (at_most(accepts.low, possible.high) and at_most(possible.low, accepts.high))
  }

  if accepts.low.is_at_most(possible.low) and possible.high.is_at_most(accepts.high) {
    return :agrees
  }

  overlaps = accepts.low.is_at_most(possible.high) and possible.low.is_at_most(accepts.high)
  if overlaps { :undecided } else { :disagrees }
}

// Returns the shares that `own` can be of `group`, from when the unexplored paths all give
// something else in the group to when they all give `own`. Returns none if the group can have no
// chance.
pub fn possible_shares(own: Fraction, group: Fraction, unexplored: Fraction) -> Interval? {
  claim every of: Stakes {
    if is_ratio(own, of.own, of.whole)
        and is_ratio(group, of.group, of.whole)
        and is_ratio(unexplored, of.unexplored, of.whole) {
      are_shares_of(result, of)
    }
  }

  most = own.add(unexplored)
  total = group.add(unexplored)
  low = own.checked_div(total)
  high = most.checked_div(total)
  prove every of: Stakes {
    if is_ratio(own, of.own, of.whole)
        and is_ratio(group, of.group, of.whole)
        and is_ratio(unexplored, of.unexplored, of.whole) {
      (low is none) == (of.group + of.unexplored == 0)
        and (high is none) == (low is none)
        and (if low is some(share) { is_ratio(share, of.own, of.group + of.unexplored) })
        and (if high is some(share) {
          is_ratio(share, of.own + of.unexplored, of.group + of.unexplored)
        })
    }
  } by {
    fraction.shares_add(own, unexplored, most, of.own, of.unexplored, of.whole)
    fraction.shares_add(group, unexplored, total, of.group, of.unexplored, of.whole)
    if low is some(share) {
      fraction.shares_divide(own, total, share, of.own, of.group + of.unexplored, of.whole)
    }

    if high is some(share) {
      fraction.shares_divide(
        most,
        total,
        share,
        of.own + of.unexplored,
        of.group + of.unexplored,
        of.whole,
      )
    }
  }

  Interval { low: try low, high: try high }
}

pub spec fn are_shares_of(possible: Interval?, of: Stakes) -> Bool {
  total = of.group + of.unexplored
  shares = possible else return total == 0
  is_ratio(shares.low, of.own, total) and is_ratio(shares.high, of.own + of.unexplored, total)
}

// Returns the shortest run that can confirm a promise. A table can make this too large for an Int.
pub fn draws_to_confirm(within: Int) -> i128 { 2 * i128(within) }

// Judges a promise that any `within` draws in a row give the reward.
pub fn on_dry_spell(within: Int, of: Luck, draws: Int) -> Verdict {
  // A run shorter than twice the promise may not show what follows the first guaranteed reward.
  claim if result is :agrees { of.dry_spell_limit < within and 2 * within <= draws }

  // A promise that's kept through such a run is confirmed.
  claim if of.dry_spell_found <= of.dry_spell_limit < within and 2 * within <= draws {
    result is :agrees
  }

  // A broken one is wrong, however short the run is.
  claim (result is :disagrees) == (of.dry_spell_found >= within)

  if of.dry_spell_found >= within { return :disagrees }
  if draws < draws_to_confirm(within) { return :undecided }
  if of.dry_spell_limit < within { :agrees } else { :undecided }
}
