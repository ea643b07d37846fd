// A Markov chain of draws. A state is all that the game remembers between two draws, such as its
// bad-luck counter. States and outcomes are numbered from 0.
import big { Nat }
import ./fraction { Fraction, is_ratio, least_common_multiple }

pub const start = 0       // the state before the first draw
pub const unexplored = 0  // the outcome of a draw that wasn't followed to its end

// What a player is hoping for: one outcome, or any of those that are flagged.
pub type Prize = only(Size) | any_of(List<Bool>)

pub fn Prize.has(self, outcome: Size) -> Bool {
  match self {
    :only(wanted) => outcome == wanted
    :any_of(is_wanted) => is_wanted.get(outcome) == true
  }
}

// One way for a draw to end.
pub data Branch { outcome: Size, next: Size, chance: Fraction }

// The same, with a chance of `weight` over its chain's `whole`. With one denominator for the whole
// chain, a long run of draws never has to reduce a fraction.
pub data Move { outcome: Size, next: Size, weight: Nat }

pub type Chain {
  pub readonly rows: List<List<Move>>,  // the moves from each state
  pub readonly whole: Nat,
  pub readonly outcome_count: Size,
}
  claim @rows.size > start and @whole.value() > 0
  // The chances of a draw add up to one, in every state.
  claim every row in @rows { total_weight(row) == @whole.value() }
  claim every row in @rows {
    every move in row { move.next < @rows.size and move.outcome < @outcome_count }
  }
  // Every move can happen, so a path that's made of them can too.
  claim every row in @rows {
    every move in row { move.weight.value() > 0 }
  }

pub spec fn total_weight(row: [Move]) -> Int { row.sum(move => move.weight.value()) }

spec fn is_same_row(row: [Move], whole: Nat, branches: [Branch]) -> Bool {
  row.size == branches.size and every at, move in row {
    move.outcome == branches[at].outcome
      and move.next == branches[at].next
      and is_ratio(branches[at].chance, move.weight.value(), whole.value())
  }
}

// Returns none unless every state's branches can happen, add up to one, and lead to states that
// exist.
pub fn Chain.of(states: [List<Branch>], outcome_count: Size) -> Chain? {
  // Each branch keeps its outcome, its next state and its chance.
  claim if result is some(made) {
    made.outcome_count == outcome_count
      and made.rows.size == states.size
      and every state, row in made.rows { is_same_row(row, made.whole, states[state]) }
  }

  whole = common_denominator(states)
  rows = states.map(branches => branches.map(branch => branch.over(whole)))
  if rows.is_empty() or whole.is_zero() { return none }

  for row in rows {
    if not adds_up_to(row, whole) { return none }
  }

  fits = rows.all(
    row => row.all(
      move => move.next < rows.size and move.outcome < outcome_count and not move.weight.is_zero()
    )
  )
  if fits { Chain { rows, whole, outcome_count } } else { none }
}

fn Branch.over(self, whole: Nat) -> Move {
  Move { outcome: @outcome, next: @next, weight: @chance.share_of(whole) }
}

fn common_denominator(states: [List<Branch>]) -> Nat {
  var whole = Nat.from_u64(1)
  for branches in states {
    for branch in branches {
      whole = least_common_multiple(whole, branch.chance.denominator)
    }
  }

  whole
}

fn adds_up_to(row: [Move], whole: Nat) -> Bool {
  claim result == (total_weight(row) == whole.value())

  var total = Nat.zero()
  for at, move in row {
    invariant total.value() == total_weight(row[..at])

    total = total.add(move.weight)
  }

  total.compare(whole) == 0
}
