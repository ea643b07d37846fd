// A Markov chain of draws. A state is all that the game remembers between two draws, such as its
// bad-luck counter. States and outcomes are numbered from 0.
import big { Nat }
import ./fraction { Fraction, is_ratio, least_common_multiple }

pub const start = 0       // the state before the first draw
pub const unexplored = 0  // the outcome of a draw that wasn't followed to its end

// What a player is hoping for: one outcome, or any of those that are flagged.
pub type Prize = only(Size) | any_of(List<Bool>)

pub fn Prize.has(self, outcome: Size) -> Bool {
  match self {
    :only(wanted) => outcome == wanted
    :any_of(is_wanted) => is_wanted.get(outcome) == true
  }
}

// One way for a draw to end.
pub data Branch { outcome: Size, next: Size, chance: Fraction }

// The same, with a chance of `weight` over its state's total. With whole numbers, a long run of
// draws never has to reduce a fraction.
pub data Move { outcome: Size, next: Size, weight: Nat }

pub type Chain {
  pub readonly rows: List<List<Move>>,  // the moves from each state
  pub readonly totals: List<Nat>,       // the denominator of each state's chances
  pub readonly outcome_count: Size,
}
  claim @rows.size > start and @totals.size == @rows.size
  // The chances of a draw add up to one, in every state.
  claim every state, row in @rows {
    total_weight(row) == @totals[state].value() and @totals[state].value() > 0
  }
  claim every row in @rows {
    every move in row { move.next < @rows.size and move.outcome < @outcome_count }
  }
  // Every move can happen, so a path that's made of them can too.
  claim every row in @rows {
    every move in row { move.weight.value() > 0 }
  }

// A denominator for every state's chances. Only the claims use it, so it needn't be the least.
pub spec fn Chain.whole(self) -> Int {
  claim result > 0

  product(@totals)
}

// What a state's weights are multiplied by, to put them over `whole`.
pub spec fn Chain.factor(self, state: Int) -> Int {
  claim result > 0
  claim if 0 <= state < @rows.size { result * @totals[state].value() == @whole() }

  product_without(@totals, state)
}

spec fn product(totals: [Nat]) -> Int {
  claim if every total in totals { total.value() > 0 } { result > 0 }

  last = totals.last() else return 1
  product(totals[..totals.size - 1]) * last.value()
}

spec fn product_without(totals: [Nat], at: Int) -> Int {
  claim if every total in totals { total.value() > 0 } { result > 0 }
  claim if 0 <= at < totals.size { result * totals[at].value() == product(totals) }

  last = totals.last() else return 1
  before = totals[..totals.size - 1]
  if at == before.size { product(before) } else { product_without(before, at) * last.value() }
}

pub spec fn total_weight(row: [Move]) -> Int { row.sum(move => move.weight.value()) }

spec fn is_same_row(row: [Move], whole: Nat, branches: [Branch]) -> Bool {
  row.size == branches.size and every at, move in row {
    move.outcome == branches[at].outcome
      and move.next == branches[at].next
      and is_ratio(branches[at].chance, move.weight.value(), whole.value())
  }
}

// Returns none unless every state's branches can happen, add up to one, and lead to states that
// exist.
pub fn Chain.of(states: [List<Branch>], outcome_count: Size) -> Chain? {
  // Each branch keeps its outcome, its next state and its chance.
  claim if result is some(made) {
    made.outcome_count == outcome_count
      and made.rows.size == states.size
      and every state, row in made.rows { is_same_row(row, made.totals[state], states[state]) }
  }

  totals = denominators(states)
  rows =
    List.filled_by(states.size, state => states[state].map(branch => branch.over(totals[state])))
  if rows.is_empty() { return none }

  for state, row in rows {
    if totals[state].is_zero() or not adds_up_to(row, totals[state]) { return none }
  }

  fits = rows.all(
    row => row.all(
      move => move.next < rows.size and move.outcome < outcome_count and not move.weight.is_zero()
    )
  )
  if fits { Chain { rows, totals, outcome_count } } else { none }
}

fn Branch.over(self, whole: Nat) -> Move {
  Move { outcome: @outcome, next: @next, weight: @chance.share_of(whole) }
}

// Each draw makes the numbers longer by a shared denominator's length, so states only share one
// that's not much longer than their own.
const spare_bits = 48

fn denominators(states: [List<Branch>]) -> List<Nat> {
  claim result.size == states.size

  own = states.map(common_denominator)
  longest = own.map(total => total.bit_length()).max() else 0
  var shared = Nat.from_u64(1)
  for total in own {
    shared = least_common_multiple(shared, total)
    if shared.bit_length() > longest + spare_bits { return own }
  }

  List.filled(states.size, shared)
}

fn common_denominator(branches: [Branch]) -> Nat {
  var whole = Nat.from_u64(1)
  for branch in branches {
    whole = least_common_multiple(whole, branch.chance.denominator)
  }

  whole
}

fn adds_up_to(row: [Move], whole: Nat) -> Bool {
  claim result == (total_weight(row) == whole.value())

  var total = Nat.zero()
  for at, move in row {
    invariant total.value() == total_weight(row[..at])

    total = total.add(move.weight)
  }

  total.compare(whole) == 0
}

// Each state's share of some whole, made ready for a draw. Once the whole is multiplied by `scale`,
// a move gets its state's unit for each of its weight.
pub data Portions { scale: Nat, units: List<Nat> }

// The scale has only the factors that the shares lack. A multiple of every state's total would do,
// but that can run to thousands of digits, which each draw would add to each share.
pub fn Chain.portions(self, take shares: List<Nat>) -> Portions {
  require shares.size == @rows.size
  claim result.scale.value() > 0 and result.units.size == @rows.size
  claim every state, unit in result.units {
    unit.value() * @totals[state].value() == (old shares)[state].value() * result.scale.value()
  }

  if @totals.all(total => total == @totals[start]) {
    return Portions { scale: @totals[start], units: shares }
  }

  var quotients = List<Mixed?>(), scale = Nat.from_u64(1)
  for state, share in shares {
    invariant quotients.size == state and scale.value() > 0
    invariant every at, quotient in quotients {
      if quotient is some(mixed) {
        mixed.is_quotient(shares[at], @totals[at])
      } else {
        shares[at].value() == 0
      }
    }

    quotient: Mixed? = if share.is_zero() { none } else { Mixed.of(share, @totals[state]) }
    if quotient is some(mixed) { scale = least_common_multiple(scale, mixed.rest.denominator) }
    quotients.push(quotient)
  }

  units = quotients.map(quotient => quotient?.times(scale) else Nat.zero())
  prove every state, unit in units {
    unit.value() * @totals[state].value() == shares[state].value() * scale.value()
  } by {
    if quotients[state] is some(mixed) {
      prove (unit.value() * @totals[state].value() - shares[state].value() * scale.value())
          * mixed.rest.denominator.value()
        == 0
    }
  }

  Portions { scale, units }
}

// A whole number and a fraction. Only the fraction is reduced, since it's far the shorter.
data Mixed { whole: Nat, rest: Fraction }

spec fn Mixed.numerator(self) -> Int {
  @whole.value() * @rest.denominator.value() + @rest.numerator.value()
}

spec fn Mixed.is_quotient(self, top: Nat, bottom: Nat) -> Bool {
  @numerator() * bottom.value() == top.value() * @rest.denominator.value()
}

fn Mixed.of(top: Nat, bottom: Nat) -> Mixed {
  claim result.is_quotient(top, bottom)

  division = top.div_rem(bottom) else panic("a total isn't zero")
  Mixed { whole: division.quotient, rest: Fraction(division.remainder, bottom) }
}

// The scale is a multiple of the fraction's denominator.
fn Mixed.times(self, scale: Nat) -> Nat {
  claim result.value() * @rest.denominator.value() == @numerator() * scale.value()

  @whole.mul(scale).add(@rest.share_of(scale))
}
