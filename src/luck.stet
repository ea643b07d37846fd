// How long a player can go without one reward, or without any in a group.
part proofs/luck

import big { Nat }
import ./chain { Chain, Move, Portions, Prize }
import ./fraction { Fraction }
import ./runs { avoids, can_avoid, dry_spell, is_explored, is_path, state_after }

pub data Luck {
  at_least_once: Fraction,  // on the explored paths
  guaranteed_by: Int?,      // the draw by which every path has given the prize
  dry_spell_found: Int,     // the longest on the explored paths
  dry_spell_limit: Int,     // the longest if the unexplored draws never give the prize
}

pub spec fn Luck.has_true_guarantee(self, draws: Chain, prize: Prize, count: Int) -> Bool {
  match @guaranteed_by {
    // No path avoids the prize until that draw, and one does until just before it.
    some(draw) =>
      1 <= draw <= count and not can_avoid(draws, prize, draw) and can_avoid(draws, prize, draw - 1)
    none => can_avoid(draws, prize, count)
  }
}

pub spec fn Luck.has_true_dry_spells(self, draws: Chain, prize: Prize, count: Int) -> Bool {
  // No path has a longer dry spell than the limit, and none on an explored path is overlooked.
  none_is_longer = every path: [Move] {
    if is_path(draws, path) and path.size <= count {
      dry_spell(path, prize) <= @dry_spell_limit
        and if is_explored(path) { dry_spell(path, prize) <= @dry_spell_found }
    }
  }

  limit_happens = any path: [Move] {
    is_path(draws, path) and path.size <= count and dry_spell(path, prize) == @dry_spell_limit
  }

  found_happens = any path: [Move] {
    is_path(draws, path)
      and path.size <= count
      and is_explored(path)
      and dry_spell(path, prize) == @dry_spell_found
  }

  none_is_longer and limit_happens and found_happens
}

// Looks at the first `count` draws.
pub fn of_prize(draws: Chain, prize: Prize, count: Size) -> Luck {
  require not prize.has(chain.unexplored), count <= Size.max_items()
  claim result.has_true_guarantee(draws, prize, count)
  claim result.has_true_dry_spells(draws, prize, count)

  links = links_for(draws, prize)
  explored = links.filter(link => link.kind is not :unexplored)
  prove every path: [Move] {
    if is_path(draws, path) {
      is_linked(links, path, prize) and (is_linked(explored, path, prize) or not is_explored(path))
    }
  } by {
    paths_are_linked(links, explored, draws, prize, path)
  }

  prove every path: [Move] {
    if is_linked(explored, path, prize) { is_explored(path) }
  } by {
    explored_links_avoid(explored, prize, path)
  }

  Luck {
    at_least_once: at_least_once(explored, draws, count),
    guaranteed_by: guaranteed_by(links, draws, prize, count),
    dry_spell_found: longest_dry_spell(explored, draws, prize, count),
    dry_spell_limit: longest_dry_spell(links, draws, prize, count),
  }
}

type Kind = hit | miss | unexplored

// Some moves between the same two states, which are all alike as far as one prize goes. A pool of
// a thousand items has a thousand moves from each state, but only a few links.
data Link { from: Size, to: Size, kind: Kind, weight: Nat }

spec fn stands_for(link: Link, state: Int, move: Move, prize: Prize) -> Bool {
  link.from == state
    and link.to == move.next
    and (link.kind is :hit) == prize.has(move.outcome)
    and (link.kind is :miss) == (not prize.has(move.outcome) and move.outcome != chain.unexplored)
}

spec fn covers_row(links: [Link], state: Int, row: [Move], prize: Prize) -> Bool {
  every move in row {
    any link in links { stands_for(link, state, move, prize) }
  }
}

spec fn covers(links: [Link], draws: Chain, prize: Prize) -> Bool {
  every state, row in draws.rows { covers_row(links, state, row, prize) }
}

spec fn is_real(link: Link, draws: Chain, prize: Prize) -> Bool {
  link.from < draws.rows.size
    and any move in draws.rows[link.from] { stands_for(link, link.from, move, prize) }
}

spec fn are_real(links: [Link], draws: Chain, prize: Prize) -> Bool {
  every link in links { is_real(link, draws, prize) }
}

// Whether each of the path's moves has a link that stands for it.
spec fn is_linked(links: [Link], path: [Move], prize: Prize) -> Bool {
  last = path.last() else return true
  before = path[..path.size - 1]
  is_linked(links, before, prize)
    and any link in links { stands_for(link, state_after(before), last, prize) }
}

proof fn paths_are_linked(
  links: [Link],
  explored: [Link],
  draws: Chain,
  prize: Prize,
  path: [Move],
) {
  require covers(links, draws, prize), is_path(draws, path)
  require every link in links { link.kind is :unexplored or explored.has(link) }
  claim is_linked(links, path, prize)
  claim if is_explored(path) { is_linked(explored, path, prize) }

  if path.size > 0 {
    paths_are_linked(links, explored, draws, prize, path[..path.size - 1])
  }
}

fn links_for(draws: Chain, prize: Prize) -> List<Link> {
  claim covers(result, draws, prize) and are_real(result, draws, prize)

  var links = List<Link>()
  for state, row in draws.rows { links.append(links_from(state, row, prize)) }

  links
}

// Only near neighbors are merged, so this does best on a row that's sorted by its next states.
fn links_from(state: Size, row: [Move], prize: Prize) -> List<Link> {
  claim covers_row(result, state, row, prize)
  claim every link in result {
    any move in row { stands_for(link, state, move, prize) }
  }

  var links = List<Link>()
  for move in row {
    invariant every link in links { link.from == state }

    kind = kind_of(move.outcome, prize)
    if recent_link(links, move.next, kind) is some(at) {
      links[at].weight = links[at].weight.add(move.weight)
    } else {
      links.push(Link { from: state, to: move.next, kind, weight: move.weight })
    }
  }

  links
}

// A group's hits and misses come in any order, so this looks back over one link of each kind.
fn recent_link(links: [Link], to: Size, kind: Kind) -> Size? {
  claim if result is some(at) {
    at < links.size and links[at].to == to and links[at].kind == kind
  }

  for at in reverse max(links.size - Kind.all.size, 0)..links.size {
    if links[at].to == to and links[at].kind == kind { return at }
  }

  none
}

fn kind_of(outcome: Size, prize: Prize) -> Kind {
  if prize.has(outcome) { :hit } else if outcome == chain.unexplored { :unexplored } else { :miss }
}

fn at_least_once(links: [Link], draws: Chain, count: Size) -> Fraction {
  // The share of the players in each state who haven't had the prize yet.
  var waiting = List.filled(draws.rows.size, Nat.zero()), rewarded = Nat.zero()
  var whole = Nat.from_u64(1)
  waiting[chain.start] = Nat.from_u64(1)
  for _ in 0..count {
    var next = List.filled(draws.rows.size, Nat.zero())
    Portions { scale, units } = draws.portions(waiting)
    whole = whole.mul(scale)
    rewarded = rewarded.mul(scale)
    for link in links {
      if units[link.from].is_zero() { continue }
      share = units[link.from].mul(link.weight)
      if link.kind is :hit {
        rewarded = rewarded.add(share)
      } else {
        next[link.to] = next[link.to].add(share)
      }
    }

    waiting = next
  }

  Fraction(rewarded, whole)
}

fn guaranteed_by(links: [Link], draws: Chain, prize: Prize, count: Size) -> Int? {
  proved require covers(links, draws, prize),
    are_real(links, draws, prize),
    count <= Size.max_items()
  claim if result is some(draw) { 1 <= draw <= count and not can_avoid(draws, prize, draw) }
  claim can_avoid(draws, prize, if result is some(draw) { draw - 1 } else { count })

  // The states that a player can be in without having had the prize.
  var waiting = List.filled(draws.rows.size, false)
  waiting[chain.start] = true
  proof start_is_reached(links, draws, prize)
  for done in 0..count {
    invariant has_every_avoider(waiting, draws, prize, done)

    // A player can really be in each of those states.
    invariant has_only_avoiders(waiting, links, draws, prize, done) and waiting.has(true)

    next = still_waiting(links, waiting)
    if not next.has(true) { return done + 1 }
    proof avoiders_stay_real(waiting, next, links, draws, prize, done)
    waiting = next
  }

  none
}

spec fn has_every_avoider(waiting: [Bool], draws: Chain, prize: Prize, size: Int) -> Bool {
  every path: [Move] {
    if is_path(draws, path) and path.size == size and avoids(path, prize) {
      waiting.get(state_after(path)) == true
    }
  }
}

spec fn comes_from_misses(links: [Link], waiting: [Bool], next: [Bool]) -> Bool {
  every state, is_waiting in next {
    if is_waiting {
      any link in links {
        link.to == state and link.kind is not :hit and waiting.get(link.from) == true
      }
    }
  }
}

spec fn follows_misses(links: [Link], waiting: [Bool], next: [Bool]) -> Bool {
  every link in links {
    if link.kind is not :hit and waiting.get(link.from) == true { next.get(link.to) == true }
  }
}

fn still_waiting(links: [Link], waiting: [Bool]) -> List<Bool> {
  claim result.size == waiting.size and follows_misses(links, waiting, result)
  claim comes_from_misses(links, waiting, result)

  var next = List.filled(waiting.size, false)
  for link in links {
    if link.kind is not :hit and waiting[link.from] { next[link.to] = true }
  }

  next
}

// Stands in for the dry spell of a state that no player can be in after this many draws.
const unreached = -1

fn longest_dry_spell(links: [Link], draws: Chain, prize: Prize, count: Size) -> Int {
  proved require are_real(links, draws, prize), count <= Size.max_items()
  claim is_limit(result, links, prize, count) and can_happen(result, links, draws, prize, count)

  // The longest dry spell that a player in each state can be in the middle of.
  var spells = List.filled(draws.rows.size, unreached), longest = 0
  spells[chain.start] = 0
  proof start_is_reached(links, draws, prize)
  for done in 0..count {
    invariant has_every_spell(spells, links, prize, done)

    // A player can really have each of those spells.
    invariant has_only_real_spells(spells, links, draws, prize, done)

    // And so the longest.
    invariant can_happen(longest, links, draws, prize, done)

    next = longer_spells(links, spells)
    proof spells_stay_real(spells, next, links, draws, prize, done)
    longest = max(longest, next.max() else panic("a chain has a state"))
    spells = next
  }

  longest
}

spec fn is_limit(limit: Int, links: [Link], prize: Prize, count: Int) -> Bool {
  every path: [Move] {
    if is_linked(links, path, prize) and path.size <= count { dry_spell(path, prize) <= limit }
  }
}

spec fn has_every_spell(spells: [Int], links: [Link], prize: Prize, size: Int) -> Bool {
  every path: [Move] {
    if is_linked(links, path, prize) and path.size == size {
      spells.get(state_after(path)) is some(spell) and dry_spell(path, prize) <= spell
    }
  }
}

spec fn can_happen(spell: Int, links: [Link], draws: Chain, prize: Prize, count: Int) -> Bool {
  any path: [Move] {
    is_path(draws, path)
      and is_linked(links, path, prize)
      and path.size <= count
      and dry_spell(path, prize) == spell
  }
}

spec fn comes_from_links(links: [Link], spells: [Int], next: [Int]) -> Bool {
  every state, after in next {
    after == unreached or any link in links {
      link.to == state
        and spells.get(link.from) is some(before)
        and before != unreached
        and after == if link.kind is :hit { 0 } else { before + 1 }
    }
  }
}

spec fn follows_links(links: [Link], spells: [Int], next: [Int]) -> Bool {
  every link in links {
    if spells.get(link.from) is some(before) and before != unreached {
      next.get(link.to) is some(after) and after >= if link.kind is :hit { 0 } else { before + 1 }
    }
  }
}

fn longer_spells(links: [Link], spells: [Int]) -> List<Int> {
  claim result.size == spells.size and follows_links(links, spells, result)
  claim comes_from_links(links, spells, result)

  var next = List.filled(spells.size, unreached)
  for link in links {
    if spells[link.from] == unreached { continue }
    next[link.to] = max(next[link.to], if link.kind is :hit { 0 } else { spells[link.from] + 1 })
  }

  next
}
