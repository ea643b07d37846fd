// Carries the chances of a chain's states from one draw to the next.
part proofs/odds

import big { Nat }
import ./chain { Chain, Move, Portions, Prize, total_weight }
import ./fraction { Fraction, is_ratio }
import ./weights { Grouping, weight_in }

// How the chance is split among some states or outcomes. Each has its share of `whole`.
pub type Odds { pub readonly shares: List<Nat>, pub readonly whole: Nat }
  // The chances add up to exactly one.
  claim total(@shares) == @whole.value() and @whole.value() > 0

pub spec fn total(shares: [Nat]) -> Int { shares.sum(share => share.value()) }

pub spec fn Odds.share(self, index: Int) -> Int { @shares.get(index)?.value() else 0 }

// Returns the chance of any of the prize's outcomes.
pub fn Odds.chance_of(self, prize: Prize) -> Fraction {
  claim is_ratio(result, @share_of(prize, @shares.size), @whole.value())

  Fraction(@added_shares(prize), @whole)
}

// Returns the same chance as a share of `whole`, which is quicker to compare.
pub fn Odds.added_shares(self, prize: Prize) -> Nat {
  claim result.value() == @share_of(prize, @shares.size)

  if prize is :only(outcome) { return @shares[outcome] }
  var sum = Nat.zero()
  for outcome, share in @shares {
    invariant sum.value() == @share_of(prize, outcome)

    if prize.has(outcome) { sum = sum.add(share) }
  }

  sum
}

// The prize's share, among the first `count` outcomes.
pub spec fn Odds.share_of(self, prize: Prize, count: Size) -> Int {
  claim if prize is :only(outcome) and outcome < count { result == @share(outcome) } by {
    one_share_is_added(self, prize, count)
  }

  range_list(0, count).sum(outcome => if prize.has(outcome) { @share(outcome) } else { 0 })
}

// Whether a share of `whole` is the same chance as `weight` out of `total`.
spec fn is_same_chance(share: Int, whole: Int, weight: Int, total: Int) -> Bool {
  share * total == weight * whole
}

spec fn is_after(states: Odds, draws: Chain, done: Int) -> Bool {
  states.shares.size == draws.rows.size and every state, share in states.shares {
    is_same_chance(
      share.value(),
      states.whole.value(),
      weights.of_state(draws, done, state),
      draws.whole().power(done),
    )
  }
}

// Returns the odds of the states before the first draw.
fn at_start(draws: Chain) -> Odds {
  claim is_after(result, draws, 0)

  var shares = zeros(draws.rows.size)
  add_share(edit shares, chain.start, Nat.from_u64(1))
  Odds { shares, whole: Nat.from_u64(1) }
}

pub spec fn are_average_outcomes(average: Odds, draws: Chain, count: Int) -> Bool {
  average.shares.size == draws.outcome_count and every outcome, share in average.shares {
    is_same_chance(
      share.value(),
      average.whole.value(),
      weights.over_run(draws, count, outcome),
      count * draws.whole().power(count),
    )
  }
}

// Returns the odds of the outcomes of a draw, averaged over the first `count` draws.
pub fn average_outcomes(draws: Chain, count: Int) -> Odds {
  require count >= 1
  claim are_average_outcomes(result, draws, count)

  var states = at_start(draws), average = copy states
  for done in 1..count {
    // These are the chances before the latest draw, and before each draw so far.
    invariant is_after(states, draws, done - 1)
    invariant is_pooled(average, states.whole.value(), draws, done)

    spec before = states
    Spread { after, scale } = spread(draws, states, :state)
    prove is_after(after, draws, done) by { states_follow(draws, before, after, done) }

    // The scale keeps every draw at the same weight, since `states.whole` grew by that factor.
    spec earlier = average
    average = pool(average, scale, after)
    proof pool_follows(draws, earlier, before.whole.value(), scale.value(), after, average, done)
    states = after
  }

  spec pooled_states = average
  outcomes = spread(draws, average, :outcome).after
  proof outcomes_follow(draws, pooled_states, states.whole.value(), outcomes, count)
  outcomes
}

// The share that one more draw gives to a state or an outcome, from the first `count` states. It's
// out of the shares' whole times the chain's.
spec fn inflow(draws: Chain, shares: [Nat], count: Int, grouping: Grouping, index: Int) -> Int {
  range_list(0, count)
    .sum(from => (shares.get(from)?.value() else 0) * weights.of_step(draws, from, grouping, index))
}

spec fn is_spread(after: Odds, draws: Chain, states: Odds, grouping: Grouping) -> Bool {
  after.shares.size == (if grouping is :state { draws.rows.size } else { draws.outcome_count })
    and every index, share in after.shares {
      is_same_chance(
        share.value(),
        after.whole.value(),
        inflow(draws, states.shares, draws.rows.size, grouping, index),
        states.whole.value() * draws.whole(),
      )
    }
}

// The odds after one more draw, whose whole is `scale` times the earlier one.
data Spread { after: Odds, scale: Nat }

fn spread(draws: Chain, take states: Odds, grouping: Grouping) -> Spread {
  require states.shares.size == draws.rows.size
  claim is_spread(result.after, draws, old states, grouping)
  claim result.after.whole.value() == (old states).whole.value() * result.scale.value()

  spec before = states.shares
  Odds { shares: held, whole } = take states
  Portions { scale, units } = draws.portions(held)
  size = if grouping is :state { draws.rows.size } else { draws.outcome_count }
  var shares = zeros(size)
  for state, unit in units {
    invariant total(shares) == total(before[..state]) * scale.value()
    invariant every index, given in shares {
      given.value() * draws.whole() == inflow(draws, before, state, grouping, index) * scale.value()
    }

    spec given_before = shares
    if not unit.is_zero() { spread_row(edit shares, unit, draws.rows[state], grouping) }
    prove every index, given in shares {
      given.value() * draws.whole()
        == inflow(draws, before, state + 1, grouping, index) * scale.value()
    } by {
      unit_flows(
        draws,
        before,
        state,
        grouping,
        index,
        unit.value(),
        scale.value(),
        given_before[index].value(),
        given.value(),
      )
    }
  }

  Spread { after: Odds { shares, whole: whole.mul(scale) }, scale }
}

fn spread_row(edit shares: [Nat], share: Nat, row: [Move], grouping: Grouping) {
  claim total(shares) == total(old shares) + share.value() * total_weight(row)
  claim every index, given in shares {
    given.value() == (old shares)[index].value() + share.value() * weight_in(row, grouping, index)
  }

  for at, move in row {
    invariant total(shares) == total(old shares) + share.value() * total_weight(row[..at])
    invariant every index, given in shares {
      given.value()
        == (old shares)[index].value() + share.value() * weight_in(row[..at], grouping, index)
    }

    index = if grouping is :state { move.next } else { move.outcome }
    add_share(edit shares, index, share.mul(move.weight))
  }
}

// Mixes two sets of odds, in the proportion of `earlier.whole * scale` to `latest.whole`.
fn pool(earlier: Odds, scale: Nat, latest: Odds) -> Odds {
  require earlier.shares.size == latest.shares.size
  claim result.shares.size == latest.shares.size
  claim result.whole.value() == earlier.whole.value() * scale.value() + latest.whole.value()
  claim every index, share in result.shares {
    share.value() == earlier.shares[index].value() * scale.value() + latest.shares[index].value()
  }

  var shares = copy latest.shares
  for at, share in earlier.shares {
    invariant total(shares) == total(latest.shares) + total(earlier.shares[..at]) * scale.value()
    invariant every index, given in shares {
      given.value()
        == latest.shares[index].value()
          + if index < at { earlier.shares[index].value() * scale.value() } else { 0 }
    }

    add_share(edit shares, at, share.mul(scale))
  }

  Odds { shares, whole: earlier.whole.mul(scale).add(latest.whole) }
}

fn zeros(size: Size) -> List<Nat> {
  claim result.size == size and total(result) == 0
  claim every share in result { share.value() == 0 }

  List.filled(size, Nat.zero())
}

fn add_share(edit shares: [Nat], index: Size, amount: Nat) {
  require index < shares.size
  claim total(shares) == total(old shares) + amount.value()
  claim every at, share in shares {
    share.value() == (old shares)[at].value() + if at == index { amount.value() } else { 0 }
  }

  shares[index] = shares[index].add(amount)
}
