import ./sample_chains { DrawCount, Sample }

test "the average is that of every path, added up one at a time" (
  sample: Sample,
  count: DrawCount,
) {
  average = average_outcomes(sample.chain(), count)
  for outcome in 0..sample_chains.outcome_count {
    var expected = Fraction.zero()
    for walk in sample.walks(count) {
      rate = Fraction.ratio(walk.outcomes.count(found => found == outcome), count)
      expected = expected.add(walk.chance.mul(rate))
    }

    expect average.chance(outcome) == expected
  }
}
