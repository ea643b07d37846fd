// Why every path has a chance: each of its moves is a term of a sum that has no negative terms.
part of weights

proof fn path_has_a_chance(draws: Chain, path: [Move]) {
  require is_path(draws, path)
  claim of_state(draws, path.size, state_after(path)) > 0
  claim if path.last() is some(last) { of_outcome(draws, path.size - 1, last.outcome) > 0 }

  if path.last() is some(last) {
    before = path[..path.size - 1]
    from = state_after(before)
    path_has_a_chance(draws, before)
    step_has_a_chance(draws, before.size, from, last)
  }
}

proof fn step_has_a_chance(draws: Chain, done: Int, state: Int, move: Move) {
  require done >= 0,
    0 <= state < draws.rows.size,
    draws.rows[state].has(move),
    of_state(draws, done, state) > 0
  claim of_state(draws, done + 1, move.next) > 0 and of_outcome(draws, done, move.outcome) > 0

  prove of_step(draws, state, :state, move.next) > 0
  prove of_step(draws, state, :outcome, move.outcome) > 0
  prove range_list(0, draws.rows.size)[state] == state
}

proof fn one_outcome_is_added(draws: Chain, count: Int, prize: Prize, outcomes: Size) {
  claim if prize is :only(wanted) {
    range_list(0, outcomes)
        .sum(outcome => if prize.has(outcome) { over_run(draws, count, outcome) } else { 0 })
      == if wanted < outcomes { over_run(draws, count, wanted) } else { 0 }
  }

  if outcomes > 0 { one_outcome_is_added(draws, count, prize, outcomes - 1) }
}
