// Why pooling the states of every draw, and then making one draw from the pool, gives the average.
part of odds

// The chances of being in a state before each of the first `count` draws, added up.
spec fn pooled(draws: Chain, count: Int, state: Int) -> Int {
  if count <= 0 { return 0 }
  pooled(draws, count - 1, state) * draws.whole.value() + weights.of_state(draws, count - 1, state)
}

spec fn pooled_outcome(draws: Chain, count: Int, outcome: Int, states: Int) -> Int {
  range_list(0, states)
    .sum(from => pooled(draws, count, from) * weights.of_step(draws, from, :outcome, outcome))
}

proof fn pooling_is_linear(draws: Chain, count: Int, outcome: Int, states: Int) {
  require count > 0
  claim pooled_outcome(draws, count, outcome, states)
    == pooled_outcome(draws, count - 1, outcome, states) * draws.whole.value()
      + range_list(0, states).sum(
        from => weights.of_state(draws, count - 1, from)
          * weights.of_step(draws, from, :outcome, outcome)
      )

  if states > 0 { pooling_is_linear(draws, count, outcome, states - 1) }
}

proof fn pooling_is_fair(draws: Chain, count: Int, outcome: Int) {
  claim pooled_outcome(draws, count, outcome, draws.rows.size)
    == weights.over_run(draws, count, outcome)

  if count > 0 {
    pooling_is_fair(draws, count - 1, outcome)
    pooling_is_linear(draws, count, outcome, draws.rows.size)
  }
}

pub proof fn share_is_weight(average: Odds, draws: Chain, count: Int, prize: Prize) {
  require is_average(average, draws, count)
  claim average.share_of(prize, average.shares.size) == weights.of_prize(draws, count, prize)
}
