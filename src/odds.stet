// Carries the chances of a chain's states from one draw to the next.
import big { Nat }
import ./chain { Chain, Move, total_weight }
import ./fraction { Fraction }

// How the chance is split among some states or outcomes. Each has its share of `whole`.
pub type Odds { pub readonly shares: List<Nat>, pub readonly whole: Nat }
  // The chances add up to exactly one.
  claim total(@shares) == @whole.value() and @whole.value() > 0

pub spec fn total(shares: [Nat]) -> Int { shares.sum(share => share.value()) }

pub fn Odds.chance(self, index: Size) -> Fraction {
  require index < @shares.size

  Fraction(@shares[index], @whole)
}

// Returns the odds of the states before the first draw.
pub fn at_start(draws: Chain) -> Odds {
  claim result.shares.size == draws.rows.size

  var shares = zeros(draws.rows.size)
  add_share(edit shares, chain.start, Nat.from_u64(1))
  Odds { shares, whole: Nat.from_u64(1) }
}

// Returns the odds of the states after one more draw.
pub fn next_states(draws: Chain, states: Odds) -> Odds {
  require states.shares.size == draws.rows.size
  claim result.shares.size == draws.rows.size
  claim result.whole.value() == states.whole.value() * draws.whole.value()

  spread(draws, states, :state)
}

// Returns the odds of the outcomes of a draw that starts from `states`.
pub fn outcomes(draws: Chain, states: Odds) -> Odds {
  require states.shares.size == draws.rows.size
  claim result.shares.size == draws.outcome_count

  spread(draws, states, :outcome)
}

// Returns the odds of the outcomes of a draw, averaged over the first `count` draws.
pub fn average_outcomes(draws: Chain, count: Int) -> Odds {
  require count >= 1
  claim result.shares.size == draws.outcome_count

  var states = at_start(draws), average = copy states
  for _ in 1..count {
    states = next_states(draws, states)

    // The scale keeps every draw at the same weight, since `states.whole` grew by that factor.
    average = pool(average, draws.whole, states)
  }

  outcomes(draws, average)
}

type Grouping = state | outcome

fn spread(draws: Chain, states: Odds, grouping: Grouping) -> Odds {
  require states.shares.size == draws.rows.size
  claim result.shares.size == if grouping is :state { draws.rows.size } else { draws.outcome_count }
  claim result.whole.value() == states.whole.value() * draws.whole.value()

  size = if grouping is :state { draws.rows.size } else { draws.outcome_count }
  var shares = zeros(size)
  for state, share in states.shares {
    invariant total(shares) == total(states.shares[..state]) * draws.whole.value()

    if not share.is_zero() { spread_row(edit shares, share, draws.rows[state], grouping) }
  }

  Odds { shares, whole: states.whole.mul(draws.whole) }
}

fn spread_row(edit shares: [Nat], share: Nat, row: [Move], grouping: Grouping) {
  claim total(shares) == total(old shares) + share.value() * total_weight(row)

  for at, move in row {
    invariant total(shares) == total(old shares) + share.value() * total_weight(row[..at])

    index = if grouping is :state { move.next } else { move.outcome }
    add_share(edit shares, index, share.mul(move.weight))
  }
}

// Mixes two sets of odds, in the proportion of `earlier.whole * scale` to `latest.whole`.
fn pool(earlier: Odds, scale: Nat, latest: Odds) -> Odds {
  require earlier.shares.size == latest.shares.size
  claim result.shares.size == latest.shares.size

  var shares = copy latest.shares
  for at, share in earlier.shares {
    invariant total(shares) == total(latest.shares) + total(earlier.shares[..at]) * scale.value()

    add_share(edit shares, at, share.mul(scale))
  }

  Odds { shares, whole: earlier.whole.mul(scale).add(latest.whole) }
}

fn zeros(size: Size) -> List<Nat> {
  claim result.size == size and total(result) == 0

  List.filled(size, Nat.zero())
}

fn add_share(edit shares: [Nat], index: Size, amount: Nat) {
  require index < shares.size
  claim total(shares) == total(old shares) + amount.value()

  shares[index] = shares[index].add(amount)
}
