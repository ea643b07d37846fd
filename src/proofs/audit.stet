// Why a verdict on a season's figures is a verdict on its paths.
part of audit

spec fn has_subject_at(floor: Floor, found: Season, entries: [Entry]) -> Bool {
  any subject: Subject { falls_to(floor, subject, found, entries) }
}

spec fn row_falls_to(floor: Floor, entry: Entry, of: PrizeOdds, found: Season) -> Bool {
  entry_falls_to(floor, :figure(:first_draw, of.name, entry.share_of), entry, of, found)
    or entry_falls_to(floor, :figure(:average, of.name, entry.share_of), entry, of, found)
    or entry_falls_to(floor, :within(of.name), entry, of, found)
}

spec fn table_falls_to(floor: Floor, found: Season, entries: [Entry]) -> Bool {
  (floor is :undecided and not found.unexplored.average.is_zero())
    or any of in found.rewards { is_unlisted(of, entries, found) }
    or any entry in entries {
      found.odds_of(entry.reward) is some(of) and row_falls_to(floor, entry, of, found)
    }
}

proof fn subjects_make_the_table(floor: Floor, found: Season, entries: [Entry]) {
  claim has_subject_at(floor, found, entries) == table_falls_to(floor, found, entries)

  prove falls_to(floor, :unexplored, found, entries)
    == (floor is :undecided and not found.unexplored.average.is_zero())
  prove every of in found.rewards {
    if is_unlisted(of, entries, found) { falls_to(floor, :listing(of.name), found, entries) }
  }
}

// A larger chance is no less far above a figure, and no further below it.
proof fn order_is_kept(figure: Figure, has_floats: Bool, smaller: Share, larger: Share) {
  require smaller.group == smaller.whole,
    larger.group == larger.whole,
    smaller.whole > 0,
    larger.whole > 0
  require smaller.own * larger.whole <= larger.own * smaller.whole
  claim if truth.is_too_high(smaller, figure, has_floats) {
    truth.is_too_high(larger, figure, has_floats)
  }

  claim if truth.is_too_low(larger, figure, has_floats) {
    truth.is_too_low(smaller, figure, has_floats)
  }

  Interval { low, high } = figure.range()
  leeway = truth.leeway(figure, has_floats)
  further_is_too_far(
    ratio_minus(smaller.own, smaller.group, high),
    ratio_minus(larger.own, larger.group, high),
    high,
    leeway,
    smaller,
    larger,
  )
  further_is_too_far(
    -ratio_minus(larger.own, larger.group, low),
    -ratio_minus(smaller.own, smaller.group, low),
    low,
    leeway,
    larger,
    smaller,
  )
}

proof fn further_is_too_far(
  excess: Int,
  further: Int,
  end: Fraction,
  leeway: truth.Leeway,
  share: Share,
  other: Share,
) {
  require share.group == share.whole, other.group == other.whole, share.whole > 0, other.whole > 0
  require excess * other.whole <= further * share.whole
  claim if truth.is_too_far(excess, end, leeway, share) {
    truth.is_too_far(further, end, leeway, other)
  }
}

proof fn confirmed_figure_is_true(
  figure: Figure,
  has_floats: Bool,
  explored: Fraction,
  unexplored: Fraction,
) {
  require unexplored.is_zero()
  claim figure_falls_to(:undecided, figure, has_floats, explored, unexplored)
    == not truth.is_allowed(truth.as_share(explored), figure, has_floats)
  claim figure_falls_to(:disagrees, figure, has_floats, explored, unexplored)
    == not truth.is_allowed(truth.as_share(explored), figure, has_floats)

  order_is_kept(figure, has_floats, truth.as_share(explored), sum_as_share(explored, unexplored))
  order_is_kept(figure, has_floats, sum_as_share(explored, unexplored), truth.as_share(explored))
}

proof fn wrong_figure_is_false(
  figure: Figure,
  has_floats: Bool,
  explored: Fraction,
  unexplored: Fraction,
) {
  require figure_falls_to(:disagrees, figure, has_floats, explored, unexplored)
  claim truth.accepts_none(figure, has_floats, explored, unexplored)

  prove every chance: Fraction {
    if at_most(explored, chance) and sum_minus(explored, unexplored, chance) >= 0 {
      not truth.is_allowed(truth.as_share(chance), figure, has_floats)
    }
  } by {
    order_is_kept(figure, has_floats, truth.as_share(explored), truth.as_share(chance))
    order_is_kept(figure, has_floats, truth.as_share(chance), sum_as_share(explored, unexplored))
  }
}

proof fn range_is_judged(
  figure: Figure,
  has_floats: Bool,
  accepts: Interval,
  possible: Interval,
  least: Share,
  most: Share,
) {
  require is_ratio(possible.low, least.own, least.group),
    is_ratio(possible.high, most.own, most.group)
  require least.own * most.group <= most.own * least.group
  require allowances.judges(accepts, figure, has_floats, least),
    allowances.judges(accepts, figure, has_floats, most)
  claim at_most(possible.low, possible.high)
  claim range_falls_to(:undecided, figure, has_floats, least, most)
    == not (at_most(accepts.low, possible.low) and at_most(possible.high, accepts.high))
  claim range_falls_to(:disagrees, figure, has_floats, least, most)
    == not (at_most(accepts.low, possible.high) and at_most(possible.low, accepts.high))

  fraction.ratio_compares(possible.low, least.own, least.group, accepts.low)
  fraction.ratio_compares(possible.low, least.own, least.group, accepts.high)
  fraction.ratio_compares(possible.high, most.own, most.group, accepts.low)
  fraction.ratio_compares(possible.high, most.own, most.group, accepts.high)
}

// However the unexplored paths are split, a share is at least as far past an end of an interval as
// the nearest end of its own range is.
proof fn split_is_no_nearer(ends: Interval, split: truth.Split, stakes: Stakes) {
  require stakes.can_have(split)
  claim ratio_minus(stakes.share_after(split).own, stakes.share_after(split).group, ends.high)
    >= split.scale * ratio_minus(stakes.own, stakes.group + stakes.unexplored, ends.high)
  claim ratio_minus(stakes.share_after(split).own, stakes.share_after(split).group, ends.low)
    <= split.scale
      * ratio_minus(stakes.own + stakes.unexplored, stakes.group + stakes.unexplored, ends.low)

  // Each difference is a sum of terms that can't be negative. The very last one needs Interval's
  // `where`.
  after = stakes.share_after(split)
  total = stakes.group + stakes.unexplored
  outside = stakes.unexplored * split.scale - split.own - split.others
  prove ratio_minus(after.own, after.group, ends.high)
      - split.scale * ratio_minus(stakes.own, total, ends.high)
    == split.own * ends.high.denominator.value() + outside * ends.high.numerator.value()
  prove split.scale * ratio_minus(stakes.own + stakes.unexplored, total, ends.low)
      - ratio_minus(after.own, after.group, ends.low)
    == split.others * ends.low.denominator.value()
      + outside * (ends.low.denominator.value() - ends.low.numerator.value())
}

proof fn stays_too_far(
  excess: Int,
  larger: Int,
  end: Fraction,
  leeway: truth.Leeway,
  share: Share,
  after: Share,
  scale: Int,
) {
  require scale > 0,
    larger >= scale * excess,
    after.whole == share.whole * scale,
    after.group <= share.group * scale
  claim if truth.is_too_far(excess, end, leeway, share) {
    truth.is_too_far(larger, end, leeway, after)
  }
}

proof fn split_is_not_allowed(
  figure: Figure,
  has_floats: Bool,
  split: truth.Split,
  stakes: Stakes,
) {
  require share_falls_to(:disagrees, figure, has_floats, stakes), stakes.can_have(split)
  claim not truth.is_allowed(stakes.share_after(split), figure, has_floats)

  after = stakes.share_after(split)
  least = share_with(stakes, 0)
  most = share_with(stakes, stakes.unexplored)
  range = figure.range()
  leeway = truth.leeway(figure, has_floats)

  // A smaller group has a wider allowance, but the share is then further off by at least as much.
  split_is_no_nearer(range, split, stakes)
  stays_too_far(
    ratio_minus(least.own, least.group, range.high),
    ratio_minus(after.own, after.group, range.high),
    range.high,
    leeway,
    least,
    after,
    split.scale,
  )
  stays_too_far(
    -ratio_minus(most.own, most.group, range.low),
    -ratio_minus(after.own, after.group, range.low),
    range.low,
    leeway,
    most,
    after,
    split.scale,
  )
}

proof fn wrong_share_is_false(figure: Figure, has_floats: Bool, stakes: Stakes) {
  require share_falls_to(:disagrees, figure, has_floats, stakes)
  claim truth.accepts_no_share(figure, has_floats, stakes)

  prove every split: truth.Split {
    if stakes.can_have(split) {
      not truth.is_allowed(stakes.share_after(split), figure, has_floats)
    }
  } by {
    split_is_not_allowed(figure, has_floats, split, stakes)
  }
}

spec fn span_falls_to(
  floor: Floor,
  entry: Entry,
  span: Span,
  of: PrizeOdds,
  found: Season,
) -> Bool {
  entry.figure(span) is some(figure)
    and cell_falls_to(floor, figure, span, entry.share_of, of, found)
}

proof fn explored_cell_is_settled(entry: Entry, span: Span, of: PrizeOdds, found: Season) {
  require found.is_true_of(of),
    found.unexplored.average.is_zero(),
    entry.has_sound_share(found.membership)
  claim span_falls_to(:undecided, entry, span, of, found)
    == span_falls_to(:disagrees, entry, span, of, found)
  claim span_falls_to(:undecided, entry, span, of, found)
    or truth.is_true_cell(entry, span, of.prize, found)

  season.zero_means_never(found.unexplored, chain.unexplored, found)
  if entry.figure(span) is some(figure) {
    if entry.share_of is some(name) and found.odds_of(name) is some(group) {
      prove truth.stakes(of.prize, group.prize, span, found).unexplored == 0
    } else {
      confirmed_figure_is_true(
        figure,
        found.has_floats,
        of.chances.over(span),
        found.unexplored.over(span),
      )
    }
  }
}

proof fn explored_row_is_settled(entry: Entry, of: PrizeOdds, found: Season) {
  require found.is_true_of(of),
    found.unexplored.average.is_zero(),
    entry.has_sound_share(found.membership)
  claim if not row_falls_to(:undecided, entry, of, found) {
    truth.is_true_row(entry, of.prize, found)
  }

  claim if row_falls_to(:undecided, entry, of, found) {
    row_falls_to(:disagrees, entry, of, found)
      or (entry.within is some(within) and found.draws < 2 * within)
  }

  season.zero_means_never(found.unexplored, chain.unexplored, found)

  // The first draw and the average are settled for the same reason.
  explored_cell_is_settled(entry, :first_draw, of, found)
  explored_cell_is_settled(entry, :average, of, found)
}

proof fn wrong_cell_is_false(entry: Entry, span: Span, of: PrizeOdds, found: Season) {
  require found.is_true_of(of), entry.has_sound_share(found.membership), of.name == entry.reward
  claim if span_falls_to(:disagrees, entry, span, of, found) {
    truth.is_false_cell(entry, span, of.prize, found)
  }

  if span_falls_to(:disagrees, entry, span, of, found) and entry.figure(span) is some(figure) {
    if entry.share_of is some(name) and found.odds_of(name) is some(group) {
      wrong_share_is_false(
        figure,
        found.has_floats,
        truth.stakes(of.prize, group.prize, span, found),
      )
    } else {
      wrong_figure_is_false(
        figure,
        found.has_floats,
        of.chances.over(span),
        found.unexplored.over(span),
      )
    }
  }
}

proof fn wrong_row_is_false(entry: Entry, of: PrizeOdds, found: Season) {
  require found.is_true_of(of), entry.has_sound_share(found.membership), of.name == entry.reward
  require row_falls_to(:disagrees, entry, of, found)
  claim truth.is_false_row(entry, of.prize, found)

  wrong_cell_is_false(entry, :first_draw, of, found)
  wrong_cell_is_false(entry, :average, of, found)
}

proof fn confirmed_table_is_true(found: Season, entries: [Entry]) {
  require advertised.has_sound_shares(entries, found.membership)
  require not table_falls_to(:undecided, found, entries)
  require every entry in entries { found.odds_of(entry.reward) is not none }
  claim truth.is_true(entries, found)

  season.zero_means_never(found.unexplored, chain.unexplored, found)
  prove every of in found.rewards {
    found.outcomes.numbers.get(of.name) is some(outcome)
      and (not truth.is_left_out(of.name, entries, found) or every path: [Move] {
        if found.can_take(path) { avoids(path, :only(outcome)) }
      })
  } by {
    if found.outcomes.numbers.get(of.name) is some(outcome) {
      season.zero_means_never(of.chances, outcome, found)
    }
  }

  prove every entry in entries {
    found.odds_of(entry.reward) is some(of)
      and found.is_prize_for(of.prize, entry.reward)
      and truth.is_true_row(entry, of.prize, found)
  } by {
    if found.odds_of(entry.reward) is some(of) { explored_row_is_settled(entry, of, found) }
  }
}

proof fn wrong_table_is_false(found: Season, entries: [Entry]) {
  require advertised.has_sound_shares(entries, found.membership)
  require table_falls_to(:disagrees, found, entries)
  claim truth.is_false(entries, found)

  prove every of in found.rewards {
    if is_unlisted(of, entries, found) { truth.is_false(entries, found) }
  } by {
    if found.outcomes.numbers.get(of.name) is some(outcome) {
      season.zero_means_never(of.chances, outcome, found)
    }
  }

  prove every entry in entries {
    if found.odds_of(entry.reward) is some(of) and row_falls_to(:disagrees, entry, of, found) {
      found.is_prize_for(of.prize, entry.reward) and truth.is_false_row(entry, of.prize, found)
    }
  } by {
    if found.odds_of(entry.reward) is some(of) { wrong_row_is_false(entry, of, found) }
  }
}

proof fn explored_table_is_settled(found: Season, entries: [Entry]) {
  require advertised.has_sound_shares(entries, found.membership)
  require truth.can_be_settled(entries, found), table_falls_to(:undecided, found, entries)
  claim table_falls_to(:disagrees, found, entries)

  prove every entry in entries {
    if found.odds_of(entry.reward) is some(of) and row_falls_to(:undecided, entry, of, found) {
      row_falls_to(:disagrees, entry, of, found)
    }
  } by {
    if found.odds_of(entry.reward) is some(of) { explored_row_is_settled(entry, of, found) }
  }
}

proof fn verdict_is_true(judged: Verdict, found: Season, entries: [Entry]) {
  require advertised.has_sound_shares(entries, found.membership)
  require (judged is not :agrees) == has_subject_at(:undecided, found, entries)
  require (judged is :disagrees) == has_subject_at(:disagrees, found, entries)
  require every entry in entries { found.odds_of(entry.reward) is not none }
  claim truth.bears_out(judged, entries, found)

  subjects_make_the_table(:undecided, found, entries)
  subjects_make_the_table(:disagrees, found, entries)
  match judged {
    :agrees => confirmed_table_is_true(found, entries)
    :disagrees => wrong_table_is_false(found, entries)
    :undecided => if truth.can_be_settled(entries, found) {
      explored_table_is_settled(found, entries)
    }
  }
}
