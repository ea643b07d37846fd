fn branch(outcome: Size, next: Size, sixths: Int) -> Branch {
  Branch { outcome, next, chance: Fraction.ratio(sixths, 6) }
}

test "branches are put over one denominator" {
  some(draws) =
    Chain.of([[branch(1, 0, 3), branch(0, 0, 2), branch(1, 0, 1)]], 2) else panic("they add up")
  expect "{draws.rows[0].map(move => move.weight)} of {draws.totals[0]}" == "[3, 2, 1] of 6"
}

test "states share a denominator only while it's about as short as their own" {
  primes = each([5, 7, 11], [1_000_000_007, 998_244_353, 1_000_000_009])
  states = primes.map(prime => [1, prime - 1].map(part => Branch {
    outcome: 0,
    next: 0,
    chance: Fraction.ratio(part, prime),
  }))

  draws = Chain.of(states, 1) else panic("they add up")
  expect "{draws.totals}" == if primes[0] == 5 { "[385, 385, 385]" } else { "{primes}" }
}

test "lost chance, extra chance and moves to nowhere are refused" {
  expect Chain.of([[branch(1, 0, each(5, 7))]], 2) is none
  expect Chain.of([[branch(1, 1, 6)]], 2) is none
  expect Chain.of([[branch(2, 0, 6)]], 2) is none
  expect Chain.of([], 2) is none
}

test "a branch that can't happen is refused" {
  expect Chain.of([[branch(1, 0, 6), branch(0, 0, 0)]], 2) is none
}
