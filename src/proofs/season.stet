// Why a season's chances add up to one: sorting the rewards loses no share and repeats none.
part of season

proof fn chances_add_up(
  split: Odds,
  numbered: Outcomes,
  listed: [MapEntry<Reward, Size>],
  unexplored: Fraction,
  chances: [Fraction],
) {
  require split.shares.size == numbered.numbers.size + 1, chances.size == listed.size
  require is_permutation(listed, numbered.numbers.entry_list())
  require is_ratio(unexplored, split.share(chain.unexplored), split.whole.value())
  require every at, chance in chances {
    is_ratio(chance, split.share(listed[at].value), split.whole.value())
  }

  claim adds_up_to_one([unexplored] + chances)

  entries = numbered.numbers.entry_list()
  in_order = entries.map(entry => split.share(entry.value))
  as_listed = listed.map(entry => split.share(entry.value))
  prove odds.total(split.shares[1..]) == in_order.sum()
  shares = [split.share(chain.unexplored)] + as_listed
  prove shares.sum() == split.whole.value()
  fraction.shares_add_up([unexplored] + chances, shares, split.whole.value())
}

// An outcome whose average is zero isn't on the first draw, or on any path.
pub proof fn zero_means_never(chances: Chances, outcome: Size, found: Season) {
  require outcome < found.transitions.outcome_count
  require chances.are_of(found.transitions, :only(outcome), found.draws)
  claim chances.average.is_zero()
    == (weights.over_run(found.transitions, found.draws, outcome) == 0)
  claim if chances.average.is_zero() {
    chances.first_draw.is_zero() and every path: [Move] {
      if found.can_take(path) { avoids(path, :only(outcome)) }
    }
  }

  if chances.average.is_zero() {
    weights.first_is_within_run(found.transitions, found.draws, outcome)
    prove every path: [Move] {
      if found.can_take(path) { avoids(path, :only(outcome)) }
    } by {
      weights.no_chance_means_never(found.transitions, found.draws, outcome, path)
    }
  }
}
