# Notes

## Open questions about the spec
None.

## Rules that must always hold
1. The chances of the rewards and the unexplored remainder add up to exactly one.
2. A reward is called guaranteed only if no path avoids it, and no player can have a longer dry spell than the report says.
3. A stored roll is never rolled again, and has the same odds wherever the game keeps it.
4. The odds are those of the code as Python would run it. Code that can't be followed is refused, and never guessed at.
5. The game's code is only read, and never run, and no message of the game's ever appears in the command's output.
6. A table agrees only if all of it is true, and a figure, a share or a promise is WRONG only if it's false, whatever the unexplored paths hold. A figure is true if it's within its allowance, which on code without floats is at most 10^-12 of an exact figure.
7. A `within` is never confirmed on a run of fewer than twice its draws, and is always WRONG if a path through the run breaks it.
8. A log line that calls none of the game's functions never widens an allowance.
9. Leaving a tally aside never changes a reward's odds or hides an exception, so a counter that can affect a reward is never left aside.
10. A group's figures, dry spell and guarantee are exactly those that one reward would get if all the group's rewards were renamed to it after each draw. Groups never change a reward's own figures.

## Other rules
These are the ones that neither SPEC.md nor README.md gives.

### The report
- Rewards are listed rarest first, and so are groups. An advertised reward is listed even if it never drops.
- The int 5 and the string "5" are the same reward, and so are None and the string "(nothing)".
- A name that's empty, has a space at either end, is `(unexplored)` or is itself in single quotes is written in single quotes, as `''` or `'gem '`, in the report and in the table.
- Once a draw is unexplored, so is every later draw on that path.
- Calls that nest 1,000 deep, and loops that can't end, count as unexplored. Only calls of the file's own functions are counted, so Python can reach its limit sooner, as it does at 500 through a comprehension.

### The two CSV files
- Columns may be in any order and any case.
- A table's unknown column, row with no figures, or second row with the same name and `of` is an error. So is a decimal with no `%`, since 0.6 could mean 60%.
- Only finished draws can break a `within`. So a path that rerolls forever doesn't, and a `within` that only unexplored draws could break is UNSURE.
- A name in the `group` column is that group wherever it's used. If a reward of that name drops, the error is at the group's first row. One that the run doesn't reach, or that only an unexplored path gives, isn't seen.
- A group that contains itself is reported at the row that closes the circle, and a groups file with no rows at its header.
- Whether an `of` holds a row's rewards goes by the groups file, so it counts rewards that never drop. The row's group needn't be one of its members, and may be the same group.
- With unexplored paths, a share's range has the same two ends even if the group has no other reward for them to give. Its allowance goes by the highest chance that the group could have, since that's when the share is at either end.

### Python
- Rolls are taken to be fair and independent, and `random.random()` is one of 2^53 equally likely floats, as it is in CPython. Whole weights for `random.choices` are exact ratios, though CPython's own odds can differ from those by about 2^-53. Float weights are rounded as CPython rounds them.
- `sum` adds floats from left to right, as Python 3.11 does. Later versions can differ in the last digit.
- The top level runs once before the first draw, so a roll there, or in a default argument, is stored for the whole run. Nothing but the drop function changes the counters between draws.
- An annotation, a `raise` and an `assert`'s message aren't followed, so a float there doesn't widen an allowance. A `yield` or a `:=` in any of them is refused, and so is a call in an annotation.
- The limit of 10,000,000 items is on each list, tuple or string by itself. `random.choices` builds a list of its `k` picks, and one of its `weights`. A generator in `sum`, `min` or `max` builds none, and a log line builds no message.
- A comprehension with an `if` or a second `for` may have to be followed to that limit before it's refused. If `--max-rolls` or `--max-states` cuts it off first, as when it rolls or does much work for each item that it keeps, the path is unexplored.

### Stored rolls
- A loop or a `sum` forgets each roll of a collection as it passes it. What's been learned of the others takes states for as long as the code may read that collection again, as it does in `for i in range(n): rolls[i]`.
- A roll of at most 100 values that's been through more than six steps of arithmetic is followed value by value once it's put in a collection or a parameter. That changes no odds, only the states that it takes.

### Tallies
- Tallies are found from the code alone, so a use counts even in a branch that's never taken, or at the top level. A local variable or a helper's parameter that ever holds a total is taken to hold it at each of its uses.
- A roll that only goes into a tally uses up neither `--max-states` nor `--max-rolls`, even if it's scaled, added to others, or put through one last `*`, `/`, `//`, `%`, `abs`, `min`, `max` or index of a list. One that's tested, or worked on further, is followed within its draw like any other.
- A counter isn't a tally if the code gives it a literal None, string or collection. If it only gets one from a lookup, or from a variable that's read too, just its numbers are left aside.
- There are two ways that a total could grow large enough for Python to raise.
  - In code with any float, even one in a log line, it could pass 2^1024 and be added to a float. That's a total that's added to itself, directly or through others, or the 14th of a chain in which each adds up the one before.
  - If it's printed or is in a field, it could pass 4,300 digits within the run. That's one that's added to itself in a loop, in recursion or some 14,000 times, or about the 220th of a chain. As a level's own argument it's still a tally, since the log swallows that error.

### Log lines
- The standard log may be imported under any name, and so may its levels and `getLogger`. A logger's assignment can't be inside an `if` or a loop. Its literal name is a string, given by position.
- A call of the game's own functions anywhere in a log line, even in a branch that's never taken, makes all of that line's floats count.
- A field with anything after a `:` has a format, even `{n:d}` or `{n:,}`, and `{n=}` has a conversion.
- A total may be logged in a sum or a difference, or in a tuple, list or dict that's written in the log line.
- Working on a stored roll in a log line, or handing it to a helper that logs it, can use up states. So can logging a variable that only some paths have set, since those are kept apart to see whether Python raises.
- In a file that names `print` or imports `logging`, an error quotes code only as far as its first string, since any string could be a message.
