fn branch(outcome: Size, next: Size, sixths: Int) -> Branch {
  Branch { outcome, next, chance: Fraction.ratio(sixths, 6) }
}

test "branches are put over one denominator" {
  some(draws) =
    Chain.of([[branch(1, 0, 3), branch(0, 0, 2), branch(1, 0, 1)]], 2) else panic("they add up")
  expect "{draws.rows[0].map(move => move.weight)} of {draws.whole}" == "[3, 2, 1] of 6"
}

test "lost chance, extra chance and moves to nowhere are refused" {
  expect Chain.of([[branch(1, 0, each(5, 7))]], 2) is none
  expect Chain.of([[branch(1, 1, 6)]], 2) is none
  expect Chain.of([[branch(2, 0, 6)]], 2) is none
  expect Chain.of([], 2) is none
}

test "a branch that can't happen is refused" {
  expect Chain.of([[branch(1, 0, 6), branch(0, 0, 0)]], 2) is none
}
