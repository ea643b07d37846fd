// What it means for an advertised table to be true or false, from the players' side. This speaks of
// a season's paths and their chances, and not of the figures that were worked out from them.
import ./advertised { Entry, Figure, Interval }
import ./chain { Move, Prize }
import ./fraction { Fraction, at_most, is_ratio, ratio_minus, sum_minus }
import ./machine { Reward }
import ./runs { avoids, dry_spell, is_explored }
import ./season { Season, Span }
import ./verdict { Verdict, holds }
import ./weights

pub spec fn bears_out(judged: Verdict, entries: [Entry], found: Season) -> Bool {
  match judged {
    :agrees => is_true(entries, found)
    :disagrees => is_false(entries, found)
    :undecided => not can_be_settled(entries, found)
  }
}

pub spec fn is_true(entries: [Entry], found: Season) -> Bool {
  // Every draw is explored, and gives nothing or else a reward that's in the table.
  has_no_surprise = every path: [Move] {
    if found.can_take(path) {
      is_explored(path) and every reward, outcome in found.outcomes.numbers {
        avoids(path, :only(outcome)) or not is_left_out(reward, entries, found)
      }
    }
  }

  has_no_surprise and every entry in entries {
    any prize: Prize {
      found.is_prize_for(prize, entry.reward) and is_true_row(entry, prize, found)
    }
  }
}

// Whether it's false, whatever the unexplored paths give.
pub spec fn is_false(entries: [Entry], found: Season) -> Bool {
  has_surprise = any reward, outcome in found.outcomes.numbers {
    is_left_out(reward, entries, found)
      and weights.over_run(found.transitions, found.draws, outcome) > 0
  }

  has_surprise or any entry in entries {
    any prize: Prize {
      found.is_prize_for(prize, entry.reward) and is_false_row(entry, prize, found)
    }
  }
}

// Whether the run has all that it takes to tell.
pub spec fn can_be_settled(entries: [Entry], found: Season) -> Bool {
  weights.over_run(found.transitions, found.draws, chain.unexplored) == 0
    and every entry in entries {
      if entry.within is some(within) { 2 * within <= found.draws }
    }
}

pub spec fn is_left_out(reward: Reward, entries: [Entry], found: Season) -> Bool {
  reward is not :nothing
    and every entry in entries { not found.membership.covers(entry.reward, reward) }
}

pub spec fn is_true_row(entry: Entry, prize: Prize, found: Season) -> Bool {
  keeps_promise = if entry.within is some(within) {
    2 * within <= found.draws and every path: [Move] {
      if found.can_take(path) { dry_spell(path, prize) < within }
    }
  } else {
    true
  }

  keeps_promise
    and is_true_cell(entry, :first_draw, prize, found)
    and is_true_cell(entry, :average, prize, found)
}

pub spec fn is_false_row(entry: Entry, prize: Prize, found: Season) -> Bool {
  breaks_promise = entry.within is some(within) and any path: [Move] {
    found.can_take(path) and is_explored(path) and dry_spell(path, prize) >= within
  }

  breaks_promise
    or is_false_cell(entry, :first_draw, prize, found)
    or is_false_cell(entry, :average, prize, found)
}

pub spec fn is_true_cell(entry: Entry, span: Span, prize: Prize, found: Season) -> Bool {
  figure = entry.figure(span) else return true
  accepts = figure.accepts(found.has_floats)
  name = entry.share_of else return is_true_figure(accepts, found.draws_in(span), prize, found)
  any group: Prize {
    found.is_prize_for(group, name) and accepts_share(accepts, stakes(prize, group, span, found))
  }
}

pub spec fn is_false_cell(entry: Entry, span: Span, prize: Prize, found: Season) -> Bool {
  figure = entry.figure(span) else return false
  accepts = figure.accepts(found.has_floats)
  name = entry.share_of else return is_false_figure(accepts, found.draws_in(span), prize, found)
  any group: Prize {
    found.is_prize_for(group, name) and accepts_no_share(accepts, stakes(prize, group, span, found))
  }
}

// The figure is about the chance per draw over the first `count` draws.
pub spec fn is_true_figure(accepts: Interval, count: Int, prize: Prize, found: Season) -> Bool {
  any chance: Fraction {
    weights.is_average(chance, found.transitions, count, prize) and holds(accepts, chance)
  }
}

pub spec fn is_false_figure(accepts: Interval, count: Int, prize: Prize, found: Season) -> Bool {
  any explored: Fraction {
    any unexplored: Fraction {
      weights.is_average(explored, found.transitions, count, prize)
        and weights.is_average(unexplored, found.transitions, count, :only(chain.unexplored))
        and accepts_none(accepts, explored, unexplored)
    }
  }
}

// The unexplored paths can add anything up to their own chance.
pub spec fn accepts_none(accepts: Interval, explored: Fraction, unexplored: Fraction) -> Bool {
  every chance: Fraction {
    if at_most(explored, chance) and sum_minus(explored, unexplored, chance) >= 0 {
      not holds(accepts, chance)
    }
  }
}

// The chances that a share depends on, each out of `whole`.
pub spec data Stakes { own: Int, group: Int, unexplored: Int, whole: Int }

pub spec fn stakes(prize: Prize, group: Prize, span: Span, found: Season) -> Stakes {
  count = found.draws_in(span)
  Stakes {
    own: weights.of_prize(found.transitions, count, prize),
    group: weights.of_prize(found.transitions, count, group),
    unexplored: weights.of_prize(found.transitions, count, :only(chain.unexplored)),
    whole: count * found.transitions.whole.value().power(count),
  }
}

// A group that has no chance has no shares, so no figure is true of it.
pub spec fn accepts_share(accepts: Interval, of: Stakes) -> Bool {
  of.group > 0
    and ratio_minus(of.own, of.group, accepts.low) >= 0
    and ratio_minus(of.own, of.group, accepts.high) <= 0
}

// What the unexplored paths might give. With every chance multiplied by `scale`, they add `own` to
// the row's rewards and `others` to the rest of the group. What's left falls outside the group.
pub spec data Split { scale: Int, own: Int, others: Int }

pub spec fn is_share_after(share: Fraction, split: Split, of: Stakes) -> Bool {
  split.scale > 0
    and split.own >= 0
    and split.others >= 0
    and split.own + split.others <= of.unexplored * split.scale
    and is_ratio(
      share,
      of.own * split.scale + split.own,
      of.group * split.scale + split.own + split.others,
    )
}

pub spec fn accepts_no_share(accepts: Interval, of: Stakes) -> Bool {
  every split: Split {
    every share: Fraction {
      if is_share_after(share, split, of) { not holds(accepts, share) }
    }
  }
}
