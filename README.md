# Reward Odds Calculator

Derives exact reward odds from the Python source of a game's drop function, and compares them with the odds that players are shown. It reads the code with Python's `ast`, never runs it, and follows every outcome of its random choices, in exact fractions, across a run of draws.

Build it with `stet build`, which needs Python 3.11 or later. That writes tmp/main, and the folder tmp/main.foreign that has to stay beside it.

    $ tmp/main examples/banner.py examples/advertised.csv --draws 180
    Odds over 180 draws

    Reward        First draw    Average  At least once  Longest dry spell  Guaranteed
    legendary           0.6%   ~1.4112%           100%                 89  by draw 90
    epic                5.1%  ~12.2977%      >99.9999%                180  no
    common             94.3%  ~86.2911%      >99.9999%                180  no
    (unexplored)          0%         0%

    The advertised table disagrees with the code.
    WRONG   epic: it's advertised within 10 draws, and a player can go 180 without it

That's a real flaw in the example: a legendary takes the place of the epic that was due.

- **Average** is the chance per draw over the whole run. `~` marks a rounded figure, and `--exact` prints fractions.
- **Longest dry spell** is the most draws in a row, anywhere in the run, that can go without the reward. To see whether a counter is reset properly, follow at least twice as many draws as its guarantee.
- **Guaranteed** is the draw by which every path has given the reward at least once. If the code has a reroll loop with no limit, it's "almost surely".
- **(unexplored)** is the chance of the paths that weren't followed to their end, and the report says why. A loop that rerolls from the same state is solved exactly. One that counts its tries, or recurses, is cut off by `--max-rolls`, and too wide a search by `--max-states`.

It exits with 0 if the table agrees or there's none, 1 if it disagrees, 2 if there's an error, and 3 if the table couldn't be confirmed.

## The drop function
Each draw is one call of `drop`, or of the function that `--function` names. It returns a reward: a string, an int, or None for nothing. It can keep its counters in globals, as the example does, or take them as parameters and return their new values after the reward. A parameter starts at its default, or else at 0.

```python
import random

def drop(misses):
    if misses == 9 or random.randint(1, 100) <= 5:
        return "gem", 0
    return "coal", misses + 1
```

The top level of the file, and the functions that a draw can call, may use:
- `randint`, `randrange`, `getrandbits`, `choice` and `choices` from `random`, and `random` and `uniform` if their result is only scaled, compared or made whole
- ints of 64 bits, floats, strings, tuples, lists and dicts, with `+ - * / // % **` (the last three on ints), comparisons, `and`, `or`, `not` and indexes
- assignments, `if`, `while`, `for`, `global`, `assert`, `raise`, list comprehensions and calls of the file's own functions
- `abs`, `enumerate`, `int`, `len`, `list`, `max`, `min`, `range`, `round`, `sum`, `tuple` and `zip`, and a dict's `get`, `items`, `keys` and `values`

Anything else, such as a class or a change to a list or a dict, is refused with its line. So is code that can raise an exception on any path.

## The advertised table
It's a CSV file with a `reward` column and any of these. An empty cell isn't checked.

| Column | What it advertises |
|-|-|
| `chance` | the chance on the first draw |
| `average` | the chance per draw over the whole run |
| `within` | that any run of this many draws gives the reward |

Write a chance as `0.6%`, `3/500` or `1 in 200` if it's exact, and as `~1.6%` if it's been rounded to those digits. A reward that can drop has to be listed.

A `within` is confirmed only if the run has at least twice that many draws, so `within` 90 needs `--draws 180` or more. On a shorter run it's UNSURE, unless a path through the run breaks it, which is WRONG however short the run is. The longer run catches a guarantee that works only once, but no run can show what happens after its end: **a flaw that first shows after the last draw isn't seen.**

## What's proved, and what isn't
The code is first turned into a table of what one draw does from each state of the counters. Given that table, it's **proved** that:
- The chances of the rewards and the unexplored remainder add up to exactly one, on the first draw and on average over any number of draws.
- If a reward is guaranteed by some draw, no path avoids it that long. An unexplored path counts as avoiding it.
- No path has a longer dry spell than the one that's reported, or the upper end if it's a range.
- A figure is judged right or wrong only if that holds for every chance in the range that the unexplored paths leave open.
- A `within` is confirmed only if no path through the run breaks it, and the run has at least twice that many draws. One that an explored path breaks is judged wrong, however short the run is.

It's **checked on every run** that each state's chances in that table add up to one.

The rest is **only tested**. That's building the table, which includes reading Python, keeping a stored roll apart from a new one, and finding and solving reroll loops. It's also that each chance is the right one, that the dry spell can really happen, reducing fractions, reading the CSV, working out the ranges that are compared, handing each reward's figures to the comparison, and printing. test/against_python.py has Python run generated drop functions down every path, and compares each figure exactly.
