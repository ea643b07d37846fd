// What the claims mean by the chance of an outcome. Each is a whole number, out of a power of the
// chain's `whole`.
part proofs/weights

import ./chain { Chain, Move, Prize }
import ./fraction { Fraction, is_ratio }
import ./runs { avoids, is_path, state_after }

// Moves can be added up by the state that they lead to, or by their outcome.
pub type Grouping = state | outcome

pub spec fn weight_in(row: [Move], grouping: Grouping, index: Int) -> Int {
  claim result >= 0

  row.sum(move => {
    group = if grouping is :state { move.next } else { move.outcome }
    if group == index { move.weight.value() } else { 0 }
  })
}

// The chance that one draw from a state leads to a state or an outcome, out of whole.
pub spec fn of_step(draws: Chain, from: Int, grouping: Grouping, index: Int) -> Int {
  weight_in(draws.rows.get(from) else [], grouping, index) * draws.factor(from)
}

// The chance of being in a state after `done` draws, out of whole^done.
pub spec fn of_state(draws: Chain, done: Int, state: Int) -> Int {
  decreases done
  claim result >= 0

  if done <= 0 {
    return if state == chain.start { 1 } else { 0 }
  }

  range_list(0, draws.rows.size)
    .sum(from => of_state(draws, done - 1, from) * of_step(draws, from, :state, state))
}

// The chance of an outcome on the draw that follows `done` others, out of whole^(done + 1).
pub spec fn of_outcome(draws: Chain, done: Int, outcome: Int) -> Int {
  claim result >= 0

  range_list(0, draws.rows.size)
    .sum(from => of_state(draws, done, from) * of_step(draws, from, :outcome, outcome))
}

// Its chances on each of the first `count` draws, added up, out of whole^count.
pub spec fn over_run(draws: Chain, count: Int, outcome: Int) -> Int {
  claim result >= 0

  if count <= 0 { return 0 }
  over_run(draws, count - 1, outcome) * draws.whole() + of_outcome(draws, count - 1, outcome)
}

// The same for a prize. A draw has just one outcome, so their chances add up.
pub spec fn of_prize(draws: Chain, count: Int, prize: Prize) -> Int {
  claim result >= 0
  claim if prize is :only(outcome) and outcome < draws.outcome_count {
    result == over_run(draws, count, outcome)
  } by {
    one_outcome_is_added(draws, count, prize, draws.outcome_count)
  }

  range_list(0, draws.outcome_count)
    .sum(outcome => if prize.has(outcome) { over_run(draws, count, outcome) } else { 0 })
}

// Whether this is the prize's chance per draw, over the first `count` draws.
pub spec fn is_average(chance: Fraction, draws: Chain, count: Int, prize: Prize) -> Bool {
  is_ratio(chance, of_prize(draws, count, prize), count * draws.whole().power(count))
}

// An outcome that has no chance is on no path at all.
pub proof fn no_chance_means_never(draws: Chain, count: Int, outcome: Size, path: [Move]) {
  require is_path(draws, path), path.size <= count, over_run(draws, count, outcome) == 0
  claim avoids(path, :only(outcome))

  if count > 0 {
    if path.size == count {
      no_chance_means_never(draws, count - 1, outcome, path[..count - 1])
      path_has_a_chance(draws, path)
    } else {
      no_chance_means_never(draws, count - 1, outcome, path)
    }
  }
}

// So it has none on the first draw either.
pub proof fn first_is_within_run(draws: Chain, count: Int, outcome: Int) {
  require count >= 1, over_run(draws, count, outcome) == 0
  claim over_run(draws, 1, outcome) == 0

  if count > 1 { first_is_within_run(draws, count - 1, outcome) }
}
