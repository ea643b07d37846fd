// What it means for an advertised table to be true or false, from the players' side. This speaks of
// a season's paths and their chances, and not of the figures that were worked out from them.
import ./advertised { Entry }
import ./chain { Move, Prize }
import ./figures { Figure }
import ./fraction { Fraction, at_most, ratio_minus, sum_minus }
import ./reward { Reward }
import ./runs { avoids, dry_spell, is_explored }
import ./season { Season, Span }
import ./verdict { Verdict }
import ./weights

pub spec fn bears_out(judged: Verdict, entries: [Entry], found: Season) -> Bool {
  match judged {
    :agrees => is_true(entries, found)
    :disagrees => is_false(entries, found)
    :undecided => not can_be_settled(entries, found)
  }
}

pub spec fn is_true(entries: [Entry], found: Season) -> Bool {
  // Every draw is explored, and gives nothing or else a reward that's in the table.
  has_no_surprise = every path: [Move] {
    if found.can_take(path) {
      is_explored(path) and every reward, outcome in found.outcomes.numbers {
        avoids(path, :only(outcome)) or not is_left_out(reward, entries, found)
      }
    }
  }

  has_no_surprise and every entry in entries {
    any prize: Prize {
      found.is_prize_for(prize, entry.reward) and is_true_row(entry, prize, found)
    }
  }
}

// Whether it's false, whatever the unexplored paths give.
pub spec fn is_false(entries: [Entry], found: Season) -> Bool {
  has_surprise = any reward, outcome in found.outcomes.numbers {
    is_left_out(reward, entries, found)
      and weights.over_run(found.transitions, found.draws, outcome) > 0
  }

  has_surprise or any entry in entries {
    any prize: Prize {
      found.is_prize_for(prize, entry.reward) and is_false_row(entry, prize, found)
    }
  }
}

// Whether the run has all that it takes to tell.
pub spec fn can_be_settled(entries: [Entry], found: Season) -> Bool {
  weights.over_run(found.transitions, found.draws, chain.unexplored) == 0
    and every entry in entries {
      if entry.within is some(within) { 2 * within <= found.draws }
    }
}

pub spec fn is_left_out(reward: Reward, entries: [Entry], found: Season) -> Bool {
  reward is not :nothing
    and every entry in entries { not found.membership.covers(entry.reward, reward) }
}

pub spec fn is_true_row(entry: Entry, prize: Prize, found: Season) -> Bool {
  keeps_promise = if entry.within is some(within) {
    2 * within <= found.draws and every path: [Move] {
      if found.can_take(path) { dry_spell(path, prize) < within }
    }
  } else {
    true
  }

  keeps_promise
    and is_true_cell(entry, :first_draw, prize, found)
    and is_true_cell(entry, :average, prize, found)
}

pub spec fn is_false_row(entry: Entry, prize: Prize, found: Season) -> Bool {
  breaks_promise = entry.within is some(within) and any path: [Move] {
    found.can_take(path) and is_explored(path) and dry_spell(path, prize) >= within
  }

  breaks_promise
    or is_false_cell(entry, :first_draw, prize, found)
    or is_false_cell(entry, :average, prize, found)
}

pub spec fn is_true_cell(entry: Entry, span: Span, prize: Prize, found: Season) -> Bool {
  figure = entry.figure(span) else return true
  name = entry.share_of else return is_true_figure(figure, found.draws_in(span), prize, found)
  any group: Prize {
    found.is_prize_for(group, name)
      and accepts_share(figure, found.has_floats, stakes(prize, group, span, found))
  }
}

pub spec fn is_false_cell(entry: Entry, span: Span, prize: Prize, found: Season) -> Bool {
  figure = entry.figure(span) else return false
  name = entry.share_of else return is_false_figure(figure, found.draws_in(span), prize, found)
  any group: Prize {
    found.is_prize_for(group, name)
      and accepts_no_share(figure, found.has_floats, stakes(prize, group, span, found))
  }
}

// The figure is about the chance per draw over the first `count` draws.
pub spec fn is_true_figure(figure: Figure, count: Int, prize: Prize, found: Season) -> Bool {
  any chance: Fraction {
    weights.is_average(chance, found.transitions, count, prize)
      and is_allowed(as_share(chance), figure, found.has_floats)
  }
}

pub spec fn is_false_figure(figure: Figure, count: Int, prize: Prize, found: Season) -> Bool {
  any explored: Fraction {
    any unexplored: Fraction {
      weights.is_average(explored, found.transitions, count, prize)
        and weights.is_average(unexplored, found.transitions, count, :only(chain.unexplored))
        and accepts_none(figure, found.has_floats, explored, unexplored)
    }
  }
}

// The unexplored paths can add anything up to their own chance.
pub spec fn accepts_none(
  figure: Figure,
  has_floats: Bool,
  explored: Fraction,
  unexplored: Fraction,
) -> Bool {
  every chance: Fraction {
    if at_most(explored, chance) and sum_minus(explored, unexplored, chance) >= 0 {
      not is_allowed(as_share(chance), figure, has_floats)
    }
  }
}

// The chances that a share depends on, each out of `whole`.
pub spec data Stakes { own: Int, group: Int, unexplored: Int, whole: Int }

pub spec fn stakes(prize: Prize, group: Prize, span: Span, found: Season) -> Stakes {
  count = found.draws_in(span)
  Stakes {
    own: weights.of_prize(found.transitions, count, prize),
    group: weights.of_prize(found.transitions, count, group),
    unexplored: weights.of_prize(found.transitions, count, :only(chain.unexplored)),
    whole: count * found.transitions.whole().power(count),
  }
}

// The share is `own` out of `group`, and the group's chance is `group` out of `whole`.
pub spec data Share { own: Int, group: Int, whole: Int }

// A chance is a share of a group that every draw gives.
pub spec fn as_share(chance: Fraction) -> Share {
  Share {
    own: chance.numerator.value(),
    group: chance.denominator.value(),
    whole: chance.denominator.value(),
  }
}

// How far a share may lie beyond either end of a figure's range.
pub spec type Leeway =
  | zero
  | for_digits  // 10^-12 of the figure itself
  | for_floats  // 10^-12 over the group's chance, up to 10^-6

pub spec fn leeway(figure: Figure, has_floats: Bool) -> Leeway {
  if is_extreme(figure) { return :zero }
  if has_floats { :for_floats } else if figure.precision is :exact { :for_digits } else { :zero }
}

// Whether it's exact, and within 10^-12 of 0% or 100%.
pub spec fn is_extreme(figure: Figure) -> Bool {
  top = figure.chance.numerator.value()
  bottom = figure.chance.denominator.value()
  figure.precision is :exact and 1_000_000_000_000 * min(top, bottom - top) <= bottom
}

// The share is past the end by `excess` over the product of their denominators.
pub spec fn is_too_far(excess: Int, end: Fraction, allowed: Leeway, share: Share) -> Bool {
  match allowed {
    :zero => excess > 0
    :for_digits => 1_000_000_000_000 * excess > share.group * end.numerator.value()
    :for_floats => 1_000_000_000_000 * excess > share.whole * end.denominator.value()
      or 1_000_000 * excess > share.group * end.denominator.value()
  }
}

pub spec fn is_too_high(share: Share, figure: Figure, has_floats: Bool) -> Bool {
  end = figure.range().high
  is_too_far(ratio_minus(share.own, share.group, end), end, leeway(figure, has_floats), share)
}

pub spec fn is_too_low(share: Share, figure: Figure, has_floats: Bool) -> Bool {
  end = figure.range().low
  is_too_far(-ratio_minus(share.own, share.group, end), end, leeway(figure, has_floats), share)
}

// A group that has no chance has no shares, so no figure is true of it.
pub spec fn is_allowed(share: Share, figure: Figure, has_floats: Bool) -> Bool {
  share.group > 0
    and not is_too_high(share, figure, has_floats)
    and not is_too_low(share, figure, has_floats)
}

pub spec fn accepts_share(figure: Figure, has_floats: Bool, of: Stakes) -> Bool {
  is_allowed(Share { own: of.own, group: of.group, whole: of.whole }, figure, has_floats)
}

// What the unexplored paths might give. With every chance multiplied by `scale`, they add `own` to
// the row's rewards and `others` to the rest of the group. What's left falls outside the group.
pub spec data Split { scale: Int, own: Int, others: Int }

pub spec fn Stakes.can_have(self, split: Split) -> Bool {
  split.scale > 0
    and split.own >= 0
    and split.others >= 0
    and split.own + split.others <= @unexplored * split.scale
}

pub spec fn Stakes.share_after(self, split: Split) -> Share {
  Share {
    own: @own * split.scale + split.own,
    group: @group * split.scale + split.own + split.others,
    whole: @whole * split.scale,
  }
}

// Each split has its own chance for the group, and so its own allowance.
pub spec fn accepts_no_share(figure: Figure, has_floats: Bool, of: Stakes) -> Bool {
  every split: Split {
    if of.can_have(split) { not is_allowed(of.share_after(split), figure, has_floats) }
  }
}
