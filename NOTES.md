# Notes

## Open questions about the spec
None.

## Rules that must always hold
1. The chances of the rewards and the unexplored remainder add up to exactly one.
2. A reward is called guaranteed only if no path avoids it.
3. A stored roll is never rolled again, and has the same odds wherever the game keeps it.
4. No player can have a longer dry spell than the report says.
5. The advertised table is said to agree only if it does, whatever the unexplored paths hold.
6. The odds are those of the code as Python would run it. Code that can't be followed is refused, and never guessed at.
7. The game's code is only read, and never run.
8. A `within` is never confirmed on a run of fewer than twice its draws.
9. A promise that a path through the run breaks is always reported as WRONG.
10. On code without floats, a table never agrees if an exact figure is off by more than 10^-12 of itself.
11. Leaving a tally aside never changes a reward's odds, and never hides an exception.
12. A counter that can affect a reward is never left aside.
13. A group's figures, dry spell and guarantee are exactly those that one reward would get if all the group's rewards were renamed to it after each draw.
14. Groups never change a reward's figures, and the rewards and the unexplored remainder still add up to exactly one.
15. A table with groups or shares agrees only if all of it is true, and disagrees only if some of it is false.
16. No message of the game's ever appears in the command's output.
17. A game with no log lines and no logger gets the report that it did before they were accepted.
18. A figure is WRONG only if it's off by more than its allowance, and agrees only if it isn't, whatever the unexplored paths hold.
19. A log line that calls none of the game's functions never widens an allowance.

## Other rules
- A path that rerolls forever has no chance, but it avoids every reward, so code with an unlimited reroll loop gets "almost surely by draw N", and never "guaranteed". Such a path doesn't break a `within`, since it has no run of finished draws that does.
- `random.random()` is one of 2^53 equally likely floats, as it is in CPython.
- Only code that's followed can have floats. One in an annotation, a `raise`, an `assert`'s message or the `__main__` block doesn't widen the allowance.
- A table is judged only on the run, even if the counters are still reaching new states at its end.
- A table is never confirmed while any path is unexplored, since that path could give an unlisted reward.
- An unexplored draw isn't known to miss, so a `within` that only such draws could break is UNSURE, and not WRONG.
- Once a draw is unexplored, so is every later draw on that path.
- A table's unknown column, row with no figures, or second row with the same name and `of` is an error. A chance needs its `%`, since 0.6 could mean 60%.
- A draw that gives None is called `(nothing)`, in the report and in the table, and needn't be listed. The int 5 and the string "5" are the same reward, and so are None and the string "(nothing)".
- A name that's empty, has a space at either end, is `(unexplored)` or is itself in single quotes is written in single quotes, as `''` or `'gem '`, in the report and in the table.
- Rewards are listed rarest first, and so are groups. A reward that's advertised, or is in a group, is listed even if it never drops.
- A groups file's columns may be in either order and any case, and spaces around a cell are dropped, as in the advertised table.
- A name in the `group` column is that group wherever it's used. If a reward of that name drops, the error is at the group's first row. One that the run doesn't reach, or that only an unexplored path gives, isn't seen.
- A group that contains itself is reported at the row that closes the circle, and a groups file with no rows at its header.
- A row with an `of` lists its own reward, or its own group's rewards, as any row does.
- Whether an `of` holds a row's rewards goes by the groups file, so it counts rewards that never drop. The row's group needn't be one of its members, and may be the same group.
- A share's range has the same two ends even if the group has no other reward for the unexplored paths to give.
- With unexplored paths, a share's allowance goes by the highest chance that its group could have, since that's when the share is at either end of its range.
- `~0%` and `~100%` get the allowance for floats, like any other `~` figure.
- Without `--groups` there are no groups, so an `of` column has to be empty.
- Rolls are taken to be fair and independent. Whole weights for `random.choices` are exact ratios, though CPython's own odds can differ from those by about 2^-53. Float weights are rounded as CPython rounds them.
- A string is a collection of its characters wherever Python takes it as one, as in a `for`, `list` or `random.choice`.
- `sum` adds floats from left to right, as Python 3.11 does. Later versions can differ in the last digit.
- The top level runs once before the first draw, so a roll there, or in a default argument, is stored for the whole run.
- A loop or a `sum` forgets each roll of a collection as it passes it. What's been learned of the others takes states for as long as the code may read that collection again, as it does in `for i in range(n): rolls[i]`.
- A roll of at most 100 values that's been through more than six steps of arithmetic is followed value by value once it's put in a collection or a parameter. That changes no odds, only the states that it takes.
- Importing another module is taken to change nothing in this one, and nothing but the drop function changes the counters between draws.
- Imports and type annotations aren't followed, so an exception that they'd raise when the file is loaded isn't seen. An annotation with a call, a `yield` or a `:=` is refused, and so is an `assert`'s message or a `raise` with either of the last two.
- Calls that nest 1,000 deep, and loops that can't end, count as unexplored. Only calls of the file's own functions are counted, so Python can reach its limit sooner, as it does at 500 through a comprehension.
- The limit of 10,000,000 items is on each list, tuple or string by itself. `random.choices` builds a list of its `k` picks, and one of its `weights`. A generator in `sum`, `min` or `max` builds none.
- A comprehension with an `if` or a second `for` may have to be followed to the limit before it's refused. If `--max-rolls` or `--max-states` cuts it off first, as when it rolls or does much work for each item that it keeps, the path is unexplored.
- Tallies are found from the code alone, so a use counts even in a branch that's never taken, or at the top level. A local variable or a helper's parameter that ever holds a total is taken to hold it at each of its uses.
- A roll that only goes into a tally uses up neither `--max-states` nor `--max-rolls`, even if it's scaled, added to others, or put through one last `*`, `/`, `//`, `%`, `abs`, `min`, `max` or index of a list. One that's tested, or worked on further, is followed within its draw like any other.
- A counter isn't a tally if the code gives it a literal None, string or collection. If it only gets one from a lookup, or from a variable that's read too, just its numbers are left aside.
- In code with any float, even one in a log line, a total that could pass 2^1024 isn't a tally, since Python raises if that's added to a float. That's one that's added to itself, directly or through others, or the 14th of a chain in which each adds up the one before.
- A log line's arguments are followed like any other code. So one that can raise is refused, and a call in one can change a counter. If a log line has a call of the game's own functions anywhere in it, even in a branch that's never taken, all of its floats count.
- A message is never built, so the limit of 10,000,000 items isn't on it.
- The standard log may be imported under any name, and so may its levels and `getLogger`. A logger's assignment, like a `def` or an `import`, can't be inside an `if` or a loop. Its literal name is a string, given by position.
- A field with anything after a `:` is refused, even `{n:d}` or `{n:,}`, and so is `{n=}`, which has a conversion. A formatted string inside a larger argument, or in a field, counts as "anywhere else".
- In a file that names `print` or imports `logging`, an error quotes code only as far as its first string, since any string could be a message.
- A total may be logged in a sum or a difference, or in a tuple, list or dict that's written in the log line. Any other work on it there, such as `gold / draws`, is a use like any other. Working on a stored roll there, or handing it to a helper that logs it, can use up states. So can logging a variable that only some paths have set, since those are kept apart to see whether Python raises.
- A total that's printed, or is in a field, isn't a tally if it could pass 4,300 digits within the run, since Python raises if it writes that out (rule 11). That's one that's added to itself, directly or through others, in a loop, in recursion or some 14,000 times, or about the 220th of a chain. As a level's own argument it's still a tally, since the log swallows that error.
