import ./sample_chains { DrawCount, Sample }

const gem = 1
const coal = 2

// Returns the most items in a row that pass the test.
fn longest_run(outcomes: [Int], is_dry: fn(Int) -> Bool) -> Int {
  var longest = 0
  for from in 0..outcomes.size {
    for to in from..=outcomes.size {
      if outcomes[from..to].all(is_dry) { longest = max(longest, to - from) }
    }
  }

  longest
}

test "every figure is what a look at each path gives" (sample: Sample, count: DrawCount) {
  prize: Prize =
    each(Prize.only(gem), Prize.any_of([false, true, false]), Prize.any_of([false, true, true]))
  wanted: List<Int> = if prize == :any_of([false, true, true]) { [gem, coal] } else { [gem] }
  var expected = Luck {
    at_least_once: Fraction.zero(),
    guaranteed_by: none,
    dry_spell_found: 0,
    dry_spell_limit: 0,
  }

  for walk in sample.walks(count) {
    known = walk.outcomes[..(walk.outcomes.find(chain.unexplored) else count)]
    if known.any(outcome => wanted.has(outcome)) {
      expected.at_least_once = expected.at_least_once.add(walk.chance)
    }

    found = longest_run(known, outcome => not wanted.has(outcome))
    limit = longest_run(walk.outcomes, outcome => not wanted.has(outcome))
    expected.dry_spell_found = max(expected.dry_spell_found, found)
    expected.dry_spell_limit = max(expected.dry_spell_limit, limit)
  }

  for draw in reverse 1..=count {
    if sample.walks(draw).all(walk => walk.outcomes.any(outcome => wanted.has(outcome))) {
      expected.guaranteed_by = draw
    }
  }

  expect of_prize(sample.chain(), prize, count) == expected
}

test "however unlikely a miss is, it spoils a guarantee" {
  tiny = Fraction(Nat.from_u64(1), Nat.from_u64(10).pow(400))
  rest = tiny.complement() else panic("it's below one")
  branches: List<chain.Branch> = [
    chain.Branch { outcome: gem, next: 0, chance: rest },
    chain.Branch { outcome: each(chain.unexplored, 2), next: 0, chance: tiny },
  ]

  luck = of_prize(Chain.of([branches], 3) else panic("they add up"), :only(gem), 5)
  expect luck.guaranteed_by is none and luck.dry_spell_limit == 5
}

test "a group's moves make no more links than a reward's, however they're mixed" {
  row = List.filled_by(100, at => Move { outcome: at % 3, next: at / 50, weight: Nat.from_u64(1) })
  links = links_from(0, row, :any_of([false, true, false]))
  expect links.map(link => "{link.weight}") == ["17", "17", "16", "17", "17", "16"]
}
