// Why a verdict on a season's figures is a verdict on its paths.
part of audit

spec fn has_subject_at(floor: Floor, found: Season, entries: [Entry]) -> Bool {
  any subject: Subject { falls_to(floor, subject, found, entries) }
}

spec fn row_falls_to(floor: Floor, entry: Entry, of: RewardOdds, found: Season) -> Bool {
  entry_falls_to(floor, :figure(:first_draw, of.reward, entry.share_of), entry, of, found)
    or entry_falls_to(floor, :figure(:average, of.reward, entry.share_of), entry, of, found)
    or entry_falls_to(floor, :within(of.reward), entry, of, found)
}

spec fn table_falls_to(floor: Floor, found: Season, entries: [Entry]) -> Bool {
  (floor is :undecided and not found.unexplored.average.is_zero())
    or any of in found.rewards { is_unlisted(of, entries, found) }
    or any entry in entries {
      found.odds_of(entry.reward) is some(of) and row_falls_to(floor, entry, of, found)
    }
}

proof fn subjects_make_the_table(floor: Floor, found: Season, entries: [Entry]) {
  claim has_subject_at(floor, found, entries) == table_falls_to(floor, found, entries)

  prove falls_to(floor, :unexplored, found, entries)
    == (floor is :undecided and not found.unexplored.average.is_zero())
  prove every of in found.rewards {
    if is_unlisted(of, entries, found) { falls_to(floor, :listing(of.reward), found, entries) }
  }
}

proof fn confirmed_figure_is_true(accepts: Interval, explored: Fraction, unexplored: Fraction) {
  require unexplored.is_zero()
  claim figure_falls_to(:undecided, accepts, explored, unexplored)
    == not verdict.holds(accepts, explored)
  claim figure_falls_to(:disagrees, accepts, explored, unexplored)
    == not verdict.holds(accepts, explored)

  fraction.sum_compares(explored, explored, unexplored, accepts.low)
  fraction.sum_compares(explored, explored, unexplored, accepts.high)
}

proof fn wrong_figure_is_false(accepts: Interval, explored: Fraction, unexplored: Fraction) {
  require figure_falls_to(:disagrees, accepts, explored, unexplored)
  claim truth.accepts_none(accepts, explored, unexplored)

  prove every chance: Fraction {
    if at_most(explored, chance) and sum_minus(explored, unexplored, chance) >= 0 {
      not verdict.holds(accepts, chance)
    }
  } by {
    fraction.sum_is_transitive(accepts.low, chance, explored, unexplored)
  }
}

proof fn explored_row_is_settled(entry: Entry, of: RewardOdds, found: Season) {
  require found.is_true_of(of), found.unexplored.average.is_zero()
  claim if not row_falls_to(:undecided, entry, of, found) {
    truth.is_true_row(entry, of.prize, found)
  }

  claim if row_falls_to(:undecided, entry, of, found) {
    row_falls_to(:disagrees, entry, of, found)
      or (entry.within is some(within) and found.draws < 2 * within)
  }

  season.zero_means_never(found.unexplored, chain.unexplored, found)
  prove of.luck.dry_spell_limit <= of.luck.dry_spell_found
  if entry.first_draw is some(figure) {
    confirmed_figure_is_true(
      figure.accepts(found.has_floats),
      of.chances.first_draw,
      found.unexplored.first_draw,
    )
  }

  if entry.average is some(figure) {
    confirmed_figure_is_true(
      figure.accepts(found.has_floats),
      of.chances.average,
      found.unexplored.average,
    )
  }
}

proof fn wrong_row_is_false(entry: Entry, of: RewardOdds, found: Season) {
  require found.is_true_of(of), row_falls_to(:disagrees, entry, of, found)
  claim truth.is_false_row(entry, of.prize, found)

  if entry.first_draw is some(figure)
      and figure_falls_to(
        :disagrees,
        figure.accepts(found.has_floats),
        of.chances.first_draw,
        found.unexplored.first_draw,
      ) {
    wrong_figure_is_false(
      figure.accepts(found.has_floats),
      of.chances.first_draw,
      found.unexplored.first_draw,
    )
  }

  // A wrong average is false for the same reason as a wrong first draw.
  if entry.average is some(figure)
      and figure_falls_to(
        :disagrees,
        figure.accepts(found.has_floats),
        of.chances.average,
        found.unexplored.average,
      ) {
    wrong_figure_is_false(
      figure.accepts(found.has_floats),
      of.chances.average,
      found.unexplored.average,
    )
  }
}

proof fn confirmed_table_is_true(found: Season, entries: [Entry]) {
  require not table_falls_to(:undecided, found, entries)
  require every entry in entries { found.odds_of(entry.reward) is not none }
  claim truth.is_true(entries, found)

  season.zero_means_never(found.unexplored, chain.unexplored, found)
  prove every of in found.rewards {
    found.outcomes.numbers.get(of.reward) is some(outcome)
      and (not truth.is_left_out(of.reward, entries, found) or every path: [Move] {
        if found.can_take(path) { avoids(path, :only(outcome)) }
      })
  } by {
    if found.outcomes.numbers.get(of.reward) is some(outcome) {
      season.zero_means_never(of.chances, outcome, found)
    }
  }

  prove every entry in entries {
    found.odds_of(entry.reward) is some(of)
      and found.is_prize_for(of.prize, entry.reward)
      and truth.is_true_row(entry, of.prize, found)
  } by {
    if found.odds_of(entry.reward) is some(of) { explored_row_is_settled(entry, of, found) }
  }
}

proof fn wrong_table_is_false(found: Season, entries: [Entry]) {
  require table_falls_to(:disagrees, found, entries)
  claim truth.is_false(entries, found)

  prove every of in found.rewards {
    if is_unlisted(of, entries, found) { truth.is_false(entries, found) }
  } by {
    if found.outcomes.numbers.get(of.reward) is some(outcome) {
      season.zero_means_never(of.chances, outcome, found)
    }
  }

  prove every entry in entries {
    if found.odds_of(entry.reward) is some(of) and row_falls_to(:disagrees, entry, of, found) {
      found.is_prize_for(of.prize, entry.reward) and truth.is_false_row(entry, of.prize, found)
    }
  } by {
    if found.odds_of(entry.reward) is some(of) { wrong_row_is_false(entry, of, found) }
  }
}

proof fn explored_table_is_settled(found: Season, entries: [Entry]) {
  require truth.can_be_settled(entries, found), table_falls_to(:undecided, found, entries)
  claim table_falls_to(:disagrees, found, entries)

  season.zero_means_never(found.unexplored, chain.unexplored, found)
  prove every entry in entries {
    if found.odds_of(entry.reward) is some(of) and row_falls_to(:undecided, entry, of, found) {
      row_falls_to(:disagrees, entry, of, found)
    }
  } by {
    if found.odds_of(entry.reward) is some(of) { explored_row_is_settled(entry, of, found) }
  }
}

proof fn verdict_is_true(judged: Verdict, found: Season, entries: [Entry]) {
  require (judged is not :agrees) == has_subject_at(:undecided, found, entries)
  require (judged is :disagrees) == has_subject_at(:disagrees, found, entries)
  require every entry in entries { found.odds_of(entry.reward) is not none }
  claim truth.bears_out(judged, entries, found)

  subjects_make_the_table(:undecided, found, entries)
  subjects_make_the_table(:disagrees, found, entries)
  match judged {
    :agrees => confirmed_table_is_true(found, entries)
    :disagrees => wrong_table_is_false(found, entries)
    :undecided => if truth.can_be_settled(entries, found) {
      explored_table_is_settled(found, entries)
    }
  }
}
