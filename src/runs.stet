// What the claims about guarantees and dry spells mean by a path: a run of draws from the start.
import ./chain { Chain, Move, Prize }

pub spec fn is_path(draws: Chain, path: [Move]) -> Bool {
  last = path.last() else return true
  before = path[..path.size - 1]
  state = state_after(before)
  is_path(draws, before) and 0 <= state < draws.rows.size and draws.rows[state].has(last)
}

pub spec fn state_after(path: [Move]) -> Int {
  if path.last() is some(last) { last.next } else { chain.start }
}

pub spec fn is_explored(path: [Move]) -> Bool {
  every move in path { move.outcome != chain.unexplored }
}

// An unexplored draw isn't known to give the prize, so it counts as avoiding it.
pub spec fn avoids(path: [Move], prize: Prize) -> Bool {
  every move in path { not prize.has(move.outcome) }
}

// Whether a player can make the first `count` draws without the prize.
pub spec fn can_avoid(draws: Chain, prize: Prize, count: Int) -> Bool {
  any path: [Move] {
    is_path(draws, path) and path.size == count and avoids(path, prize)
  }
}

// Returns how many draws in a row, at the end of the path, have gone without the prize.
pub spec fn dry_spell(path: [Move], prize: Prize) -> Int {
  claim 0 <= result <= path.size
  claim avoids(path[path.size - result..], prize)
  claim result == path.size or prize.has(path[path.size - result - 1].outcome)

  last = path.last() else return 0
  if prize.has(last.outcome) { 0 } else { dry_spell(path[..path.size - 1], prize) + 1 }
}
