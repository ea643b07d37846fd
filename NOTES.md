# Notes

## Open questions about the spec
- **Does a reroll loop with no limit spoil a guarantee?** A path that rerolls forever has no chance, but it is a path, and it avoids every reward. We keep to the spec's word: such code gets "almost surely by draw N", and never "guaranteed". An advertised limit on dry spells still counts as kept, since no run of finished draws breaks it.
- **Which chance does an advertised figure mean?** The spec doesn't say. The table has a column for each reading: the first draw, and the average over all the draws.
- **Is `random.random()` a discrete choice?** We take it as what it is in CPython, one of 2^53 equally likely floats, since so much drop code uses it.

## Rules that must always hold
1. The chances of the rewards and the unexplored remainder add up to exactly one.
2. A reward is called guaranteed only if no path avoids it.
3. Reusing a stored roll is never treated as rolling again.
4. No player can have a longer dry spell than the report says.
5. The advertised table is said to agree only if it does, whatever the unexplored paths hold.
6. The odds are those of the code as Python would run it. Code that can't be followed is refused, and never guessed at.
7. The game's code is only read, and never run.
