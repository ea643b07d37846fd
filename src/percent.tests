expect format(Fraction.zero()) == "0%" and format(Fraction.one()) == "100%"
expect format(Fraction.ratio(3, 500)) == "0.6%"
expect format(Fraction.ratio(2, 3)) == "~66.6667%"
expect format(Fraction.ratio(1, 30_000_000)) == "~0.00000333%"
expect format(Fraction.ratio(1, 1 << 53)) == "<0.000000000001%"
expect format(Fraction.ratio(999_999_999, 1_000_000_000)) == ">99.9999%"
