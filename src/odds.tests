import ./sample_chains { DrawCount, Sample }

test "the average is that of every path, added up one at a time" (
  sample: Sample,
  count: DrawCount,
) {
  average = average_outcomes(sample.chain(), count)
  for outcome in 0..sample_chains.outcome_count {
    var expected = Fraction.zero()
    for walk in sample.walks(count) {
      rate = Fraction.ratio(walk.outcomes.count(found => found == outcome), count)
      expected = expected.add(walk.chance.mul(rate))
    }

    expect average.chance_of(:only(outcome)) == expected
  }
}

test "a prize's chance is that of every path's draws that give any of its outcomes" (
  sample: Sample,
  count: DrawCount,
  is_wanted: [Bool; 3],
) {
  var expected = Fraction.zero()
  for walk in sample.walks(count) {
    rate = Fraction.ratio(walk.outcomes.count(found => is_wanted[found]), count)
    expected = expected.add(walk.chance.mul(rate))
  }

  expect average_outcomes(sample.chain(), count).chance_of(:any_of(copy is_wanted[..])) == expected
}
