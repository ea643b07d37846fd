// Why pooling the states of every draw, and then making one draw from the pool, gives the average.
part of odds

// The chances of being in a state before each of the first `count` draws, added up.
spec fn pooled(draws: Chain, count: Int, state: Int) -> Int {
  if count <= 0 { return 0 }
  pooled(draws, count - 1, state) * draws.whole() + weights.of_state(draws, count - 1, state)
}

spec fn pooled_outcome(draws: Chain, count: Int, outcome: Int, states: Int) -> Int {
  range_list(0, states)
    .sum(from => pooled(draws, count, from) * weights.of_step(draws, from, :outcome, outcome))
}

proof fn pooling_is_linear(draws: Chain, count: Int, outcome: Int, states: Int) {
  require count > 0
  claim pooled_outcome(draws, count, outcome, states)
    == pooled_outcome(draws, count - 1, outcome, states) * draws.whole()
      + range_list(0, states).sum(
        from => weights.of_state(draws, count - 1, from)
          * weights.of_step(draws, from, :outcome, outcome)
      )

  if states > 0 { pooling_is_linear(draws, count, outcome, states - 1) }
}

proof fn pooling_is_fair(draws: Chain, count: Int, outcome: Int) {
  claim pooled_outcome(draws, count, outcome, draws.rows.size)
    == weights.over_run(draws, count, outcome)

  if count > 0 {
    pooling_is_fair(draws, count - 1, outcome)
    pooling_is_linear(draws, count, outcome, draws.rows.size)
  }
}

proof fn shares_are_weights(average: Odds, draws: Chain, count: Int, prize: Prize, outcomes: Size) {
  require are_average_outcomes(average, draws, count), outcomes <= draws.outcome_count
  claim average.share_of(prize, outcomes) * (count * draws.whole().power(count))
    == range_list(0, outcomes).sum(outcome => if prize.has(outcome) {
      weights.over_run(draws, count, outcome)
    } else {
      0
    }) * average.whole.value()

  if outcomes > 0 {
    shares_are_weights(average, draws, count, prize, outcomes - 1)
  }
}

// A prize's share of the average is its true chance.
pub proof fn share_is_chance(
  chance: Fraction,
  average: Odds,
  draws: Chain,
  count: Int,
  prize: Prize,
) {
  require count >= 1, are_average_outcomes(average, draws, count)
  require is_ratio(chance, average.share_of(prize, average.shares.size), average.whole.value())
  claim weights.is_average(chance, draws, count, prize)

  shares_are_weights(average, draws, count, prize, draws.outcome_count)
}

proof fn one_share_is_added(split: Odds, prize: Prize, count: Size) {
  claim if prize is :only(wanted) {
    range_list(0, count).sum(outcome => if prize.has(outcome) { split.share(outcome) } else { 0 })
      == if wanted < count { split.share(wanted) } else { 0 }
  }

  if count > 0 { one_share_is_added(split, prize, count - 1) }
}

spec fn is_pooled(average: Odds, whole: Int, draws: Chain, count: Int) -> Bool {
  average.shares.size == draws.rows.size
    and average.whole.value() == count * whole
    and every state, share in average.shares {
      is_same_chance(
        share.value(),
        whole,
        pooled(draws, count, state),
        draws.whole().power(count - 1),
      )
    }
}

// Shares that are in proportion to some weights give inflows that are in the same proportion.
proof fn state_inflow(draws: Chain, states: Odds, done: Int, index: Int, count: Int) {
  require is_after(states, draws, done), 0 <= count <= draws.rows.size
  claim inflow(draws, states.shares, count, :state, index) * draws.whole().power(done)
    == range_list(0, count).sum(
      from => weights.of_state(draws, done, from) * weights.of_step(draws, from, :state, index)
    ) * states.whole.value()

  if count > 0 { state_inflow(draws, states, done, index, count - 1) }
}

proof fn pooled_inflow(
  draws: Chain,
  average: Odds,
  whole: Int,
  count: Int,
  outcome: Int,
  states: Int,
) {
  require count >= 1, is_pooled(average, whole, draws, count), 0 <= states <= draws.rows.size
  claim inflow(draws, average.shares, states, :outcome, outcome) * draws.whole().power(count - 1)
    == pooled_outcome(draws, count, outcome, states) * whole

  if states > 0 {
    pooled_inflow(draws, average, whole, count, outcome, states - 1)
  }
}

// `share` out of `whole` is `flow` out of `earlier * step`, and `flow` out of `earlier` is `weight`
// out of `total`.
proof fn chances_chain(
  share: Int,
  whole: Int,
  flow: Int,
  earlier: Int,
  step: Int,
  weight: Int,
  total: Int,
) {
  require earlier > 0,
    is_same_chance(share, whole, flow, earlier * step),
    is_same_chance(flow, earlier, weight, total)
  claim is_same_chance(share, whole, weight, total * step)
}

proof fn states_follow(draws: Chain, before: Odds, after: Odds, done: Int) {
  require done >= 1, is_after(before, draws, done - 1), is_spread(after, draws, before, :state)
  claim is_after(after, draws, done)

  prove every state, share in after.shares {
    is_same_chance(
      share.value(),
      after.whole.value(),
      weights.of_state(draws, done, state),
      draws.whole().power(done),
    )
  } by {
    state_inflow(draws, before, done - 1, state, draws.rows.size)
    chances_chain(
      share.value(),
      after.whole.value(),
      inflow(draws, before.shares, draws.rows.size, :state, state),
      before.whole.value(),
      draws.whole(),
      weights.of_state(draws, done, state),
      draws.whole().power(done - 1),
    )
  }
}

proof fn pool_follows(
  draws: Chain,
  earlier: Odds,
  whole: Int,
  scale: Int,
  latest: Odds,
  mixed: Odds,
  done: Int,
) {
  require done >= 1, is_pooled(earlier, whole, draws, done), is_after(latest, draws, done)
  require latest.whole.value() == whole * scale, mixed.shares.size == draws.rows.size
  require mixed.whole.value() == earlier.whole.value() * scale + latest.whole.value()
  require every index, share in mixed.shares {
    share.value() == earlier.shares[index].value() * scale + latest.shares[index].value()
  }

  claim is_pooled(mixed, latest.whole.value(), draws, done + 1)

  prove draws.whole().power(done) == draws.whole().power(done - 1) * draws.whole()
}

proof fn outcomes_follow(draws: Chain, average: Odds, whole: Int, outcomes: Odds, count: Int) {
  require count >= 1,
    is_pooled(average, whole, draws, count),
    is_spread(outcomes, draws, average, :outcome)
  claim are_average_outcomes(outcomes, draws, count)

  prove every outcome, share in outcomes.shares {
    is_same_chance(
      share.value(),
      outcomes.whole.value(),
      weights.over_run(draws, count, outcome),
      count * draws.whole().power(count),
    )
  } by {
    pooled_inflow(draws, average, whole, count, outcome, draws.rows.size)
    pooling_is_fair(draws, count, outcome)
    chances_chain(
      share.value(),
      outcomes.whole.value(),
      inflow(draws, average.shares, draws.rows.size, :outcome, outcome),
      average.whole.value(),
      draws.whole(),
      weights.over_run(draws, count, outcome),
      count * draws.whole().power(count - 1),
    )
  }
}

proof fn unit_flows(
  draws: Chain,
  shares: [Nat],
  state: Size,
  grouping: Grouping,
  index: Int,
  unit: Int,
  scale: Int,
  had: Int,
  has: Int,
) {
  require state < draws.rows.size, shares.size == draws.rows.size
  require unit * draws.totals[state].value() == shares[state].value() * scale
  require had * draws.whole() == inflow(draws, shares, state, grouping, index) * scale
  require has == had + unit * weight_in(draws.rows[state], grouping, index)
  claim has * draws.whole() == inflow(draws, shares, state + 1, grouping, index) * scale

  prove unit * draws.whole() == shares[state].value() * scale * draws.factor(state)
  prove inflow(draws, shares, state + 1, grouping, index)
    == inflow(draws, shares, state, grouping, index)
      + shares[state].value() * weight_in(draws.rows[state], grouping, index) * draws.factor(state)
}
