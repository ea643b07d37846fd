// What the claims about guarantees and dry spells mean by a path: a run of draws from the start.
import ./chain { Chain, Move }

pub spec fn is_path(draws: Chain, path: [Move]) -> Bool {
  last = path.last() else return true
  before = path[..path.size - 1]
  state = state_after(before)
  is_path(draws, before) and 0 <= state < draws.rows.size and draws.rows[state].has(last)
}

pub spec fn state_after(path: [Move]) -> Int {
  if path.last() is some(last) { last.next } else { chain.start }
}

// An unexplored draw isn't known to give the reward, so it counts as avoiding it.
pub spec fn avoids(path: [Move], reward: Int) -> Bool {
  every move in path { move.outcome != reward }
}

// Whether a player can make the first `count` draws without the reward.
pub spec fn can_avoid(draws: Chain, reward: Int, count: Int) -> Bool {
  any path: [Move] {
    is_path(draws, path) and path.size == count and avoids(path, reward)
  }
}

// Returns how many draws in a row, at the end of the path, have gone without the reward.
pub spec fn dry_spell(path: [Move], reward: Int) -> Int {
  claim 0 <= result <= path.size
  claim avoids(path[path.size - result..], reward)
  claim result == path.size or path[path.size - result - 1].outcome == reward

  last = path.last() else return 0
  if last.outcome == reward { 0 } else { dry_spell(path[..path.size - 1], reward) + 1 }
}
