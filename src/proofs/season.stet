// Why a season's chances add up to one: sorting the rewards loses no share and repeats none.
part of season

// Whether the chances are the prize's shares of the run's odds.
spec fn Run.gives(self, chances: Chances, prize: Prize) -> Bool {
  is_share(chances.first_draw, @first, prize) and is_share(chances.average, @average, prize)
}

spec fn is_share(chance: Fraction, split: Odds, prize: Prize) -> Bool {
  is_ratio(chance, split.share_of(prize, split.shares.size), split.whole.value())
}

proof fn chances_add_up(
  split: Odds,
  numbered: Outcomes,
  names: [Reward],
  unexplored: Fraction,
  chances: [Fraction],
) {
  require split.shares.size == numbered.numbers.size + 1, chances.size == names.size
  require is_permutation(names, numbered.numbers.keys())
  require is_share(unexplored, split, :only(chain.unexplored))
  require every at, chance in chances {
    numbered.numbers.get(names[at]) is some(outcome) and is_share(chance, split, :only(outcome))
  }

  claim adds_up_to_one([unexplored] + chances)

  in_order = numbered.numbers.keys().map(name => split.share(numbered.numbers.get(name) else 0))
  as_listed = names.map(name => split.share(numbered.numbers.get(name) else 0))
  prove odds.total(split.shares[1..]) == in_order.sum()
  shares = [split.share(chain.unexplored)] + as_listed
  prove shares.sum() == split.whole.value()
  fraction.shares_add_up([unexplored] + chances, shares, split.whole.value())
}

// An outcome whose average is zero isn't on the first draw, or on any path.
pub proof fn zero_means_never(chances: Chances, outcome: Size, found: Season) {
  require outcome < found.transitions.outcome_count
  require chances.are_of(found.transitions, :only(outcome), found.draws)
  claim chances.average.is_zero()
    == (weights.over_run(found.transitions, found.draws, outcome) == 0)
  claim if chances.average.is_zero() {
    chances.first_draw.is_zero() and every path: [Move] {
      if found.can_take(path) { avoids(path, :only(outcome)) }
    }
  }

  if chances.average.is_zero() {
    weights.first_is_within_run(found.transitions, found.draws, outcome)
    prove every path: [Move] {
      if found.can_take(path) { avoids(path, :only(outcome)) }
    } by {
      weights.no_chance_means_never(found.transitions, found.draws, outcome, path)
    }
  }
}
