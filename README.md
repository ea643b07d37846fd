# Reward Odds Calculator

Derives exact reward odds from the Python source of a game's drop function, and compares them with the odds that players are shown. It reads the code with Python's `ast`, never runs it, and follows every outcome of its random choices, in exact fractions, across a run of draws.

Build it with `stet build`, which needs Python 3.11 or later. That writes tmp/main, and the folder tmp/main.foreign that has to stay beside it.

    $ tmp/main examples/banner.py examples/advertised.csv --draws 180
    Odds over 180 draws

    Reward        First draw    Average  At least once  Longest dry spell  Guaranteed
    legendary           0.6%   ~1.4112%           100%                 89  by draw 90
    epic                5.1%  ~12.2977%      >99.9999%                180  no
    common             94.3%  ~86.2911%      >99.9999%                180  no
    (unexplored)          0%         0%

    The advertised table disagrees with the code.
    WRONG   epic: it's advertised within 10 draws, and a player can go 180 without it

That's a real flaw in the example: a legendary takes the place of the epic that was due.

- **Average** is the chance per draw over the whole run. `~` marks a rounded figure, and `--exact` prints fractions.
- **Longest dry spell** is the most draws in a row, anywhere in the run, that can go without the reward. To see whether a counter is reset properly, follow at least twice as many draws as its guarantee.
- **Guaranteed** is the draw by which every path has given the reward at least once. If the code has a reroll loop with no limit, it's "almost surely".
- **(unexplored)** is the chance of the paths that weren't followed to their end, and the report says why. A loop that rerolls from the same state is solved exactly. One that counts its tries in anything but a tally, or recurses, is cut off by `--max-rolls`, and too wide a search by `--max-states`.

It exits with 0 if the table agrees or there's none, 1 if it disagrees, 2 if there's an error, and 3 if the table couldn't be confirmed.

## The drop function
Each draw is one call of `drop`, or of the function that `--function` names. It returns a reward: a string, an int, or None for nothing. It can keep its counters in globals, as the example does, or take them as parameters and return their new values after the reward. A parameter starts at its default, or else at 0.

```python
import random

def drop(misses):
    if misses == 9 or random.randint(1, 100) <= 5:
        return "gem", 0
    return "coal", misses + 1
```

The odds are those of the file as it's imported. So a rate that's set in an `if __name__ == "__main__":` block, or by another module, isn't seen.

The top level of the file, and the functions that a draw can call, may use:
- `randint`, `randrange`, `getrandbits`, `choice`, `choices`, `random` and `uniform` from `random`
- ints, floats, strings, tuples, lists and dicts, with `+ - * / // % **`, comparisons, `and`, `or`, `not` and indexes
- assignments, `if`, `while`, `for`, `global`, `assert`, `raise`, list comprehensions and calls of the file's own functions
- `abs`, `enumerate`, `int`, `len`, `list`, `max`, `min`, `range`, `round`, `sum`, `tuple` and `zip`, and a dict's `get`, `items`, `keys` and `values`
- [log lines](#log-lines)

Some of those have [limits](#limits). Anything else, such as a class or a change to a list or a dict, is refused with its line. So is code that can raise an exception on any path through the run, apart from one that comes from an import, an annotation or very deep recursion.

### Limits
Code that passes one of these is refused with its line too.
- **Random floats.** The result of `random` or `uniform` can only be scaled, compared with a number, or made whole by `int` or `round`. To scale it is to add, subtract, multiply or divide it by a number that isn't a random float. So it can't be compared with or added to a random float, rounded to digits, be a divisor, a weight, a key or a roll's bound, or go to `abs`, `min` or `max`. Once it's whole, it's like any other roll. An amount for a [tally](#tallies) has more leeway.
- **Numbers.** An int has to fit in 64 bits with its sign. So does the distance between the bounds of a range or a roll, so `getrandbits` gives at most 62. An int that's divided with `/`, or meets a float, can't be beyond 2^53, and a float has to be finite. Where an int is needed, a float such as `2.0` won't do.
- **Operators.** `//`, `%` and `**` are only for ints, and a power can't be negative. `-` is only for numbers, and there's no unary `+`. `is` needs None, True or False on its right. A dict, a dict's view or a range can't be compared with another of its kind. An index can't be a slice.
- **Collections.** A list, tuple or string has at most 10,000,000 items, and a string's items are its characters. A range that's only rolled from, searched or looped over can have more, and so can one that's summed from a start that isn't a float. A dict's key is None, a number, a string or a tuple of those.
- **Built-in functions.** `int` takes just one number, `list` and `tuple` take one collection, and `zip` takes at least one. `min`, `max` and `zip` take no keywords. Weights can't be negative, and `cum_weights` has to be a list, a tuple or a range.
- **Iterators.** An `enumerate` or a `zip` has to be written right where it's used up: after the `in` of a `for`, or as the collection that's given by position to another of them, `list`, `tuple`, `sum`, `min` or `max`. A generator can only be the collection of those last five.
- **Functions and assignments.** A `def` or an `import` has to be at the top level, outside any `if` or loop. A function is defined once and is only called, and has no decorator, `*`, `**` or `/`. Nothing is spread or gathered with `*` or `**`, and an annotation needs a value.

A file that's nested too deeply to read, as a sum of some 240 terms is, is refused with no line.

### Stored rolls
A roll can be kept in a variable, a parameter, a default argument, a tuple, a list or a dict's value, and has the same odds in each. Keeping it, unpacking it, picking it out or looping over it costs about what a plain variable does, however many numbers it could be. NOTES.md has the finer points.

Wherever it's kept, a whole-number roll is followed value by value if it's an index, is in a `%` or a `**`, or is used in a way that a random float [can't be](#limits). So is the pick of a `choice` or `choices`. A large one can then use up `--max-states`.

### Tallies
A game can keep statistics, such as `draws += 1` or `gold += random.randint(10, 500)`. A *tally* is a global, or a parameter of the drop function, that starts as a number, and that draws only add numbers to, subtract numbers from, set to a number, or hand on unchanged as its own next value. Those numbers may be rolled, or be other tallies. Its value is used for nothing else, though it may be [logged](#log-lines).

A tally's value is left aside, so it doesn't use up `--max-states`, and the report is that of the same game without it. Code that can raise while it updates a tally is still refused. A counter that's used in any other way, on any path, is followed like the rest. That includes one that's compared, asserted on, multiplied, used as an index or a divisor, given as the reward, or added to a counter that isn't a tally. In code with any float, it also includes one that could grow too large to add to a float, as by `n += n`. NOTES.md has the finer points.

### Log lines
A *log line* is a statement, at the top level or in a function, that's nothing but one of these calls:
- the built-in `print`
- `debug`, `info`, `warning`, `error` or `critical`, on `logging` itself or on a logger

A *logger* is a name that the top level sets once, to `logging.getLogger()`, `logging.getLogger("a literal")` or `logging.getLogger(__name__)`.

```python
import logging
import random

log = logging.getLogger(__name__)

def drop(draws):
    roll = random.randint(1, 1_000_000)
    log.debug("draw %d", draws + 1)
    print(f"rolled {roll}")
    return "gem" if roll <= 6000 else "coal", draws + 1
```

A log line takes any number of arguments by position, and a level needs at least one. Each is an expression that's accepted elsewhere, or an f-string whose fields are such expressions. They're followed like any other code, but the message is never written, and its placeholders aren't checked against its arguments.

As an argument or a field, a total is still a tally, and a stored roll uses up no more of `--max-states`. Other work on one, such as `gold / draws`, counts as it would anywhere else. A total that could pass 4,300 digits within the run, as by `n += n` in a loop, isn't a tally if it's printed or is in a field, since Python would raise. NOTES.md has the finer points.

These are refused with their line:
- an argument by keyword, such as `end=""`
- a field with a conversion or a format, such as `{n!r}`, `{n:5}` or `{n:.2f}`
- an f-string anywhere else
- any use of such a call's result, and any other use of `logging` or a logger, such as `logging.basicConfig()` or `log.setLevel(10)`

## The advertised table
It's a CSV file with a `reward` column and any of these. An empty cell isn't checked.

| Column | What it advertises |
|-|-|
| `chance` | the chance on the first draw |
| `average` | the chance per draw over the whole run |
| `within` | that any run of this many draws gives the reward |
| `of` | that the row's `chance` and `average` are [shares](#shares) of this group |

Write a chance as `0.6%`, `3/500` or `1 in 200` if it's exact, and as `~1.6%` if it's been rounded to those digits. A reward that can drop during the run has to be listed, by the name that the report gives it or by a group that holds it.

How far off an exact figure may be depends on whether the code has floats. It does if its top level, or a function that a draw or the top level can call, has a float literal, a `/`, or a call of `random` or `uniform`. One in a log line doesn't count, unless that line calls one of the game's own functions.
- **Without floats,** it may be off by 10^-12 of the figure itself. So `33.3333333333333%` passes for one in three, and `1 in 1000000` is WRONG for one in 1,000,001.
- **With floats,** it may be off by 10^-12, since no float is exactly 0.6%. That does let `1 in 1000000` pass for one in 1,000,001.
- Either way, exact figures of 0% and 100%, or within 10^-12 of them, have to match exactly.

A `~` figure stands for its rounding range, with both ends. With floats, the true chance may also lie beyond either end by 10^-12.

A `within` is confirmed only if the run has at least twice that many draws, so `within` 90 needs `--draws 180` or more. On a shorter run it's UNSURE, unless a path through the run breaks it, which is WRONG however short the run is. The longer run catches a guarantee that works only once, but no run can show what happens after its end: **a flaw that first shows after the last draw isn't seen.**

## Groups
Studios advertise tiers, and their code returns items. `--groups FILE` names a CSV file in which each row puts a member in a group. This is examples/groups.csv:

    group,member
    epic or better,legendary
    epic or better,epic

A member is a reward, or another group from anywhere in the file. Groups may overlap, and a reward that's in one twice counts once. A draw gives a group if it gives any reward in it. The groups get a second table in the report, with or without an advertised table, and a `reward` cell may name one. This is examples/tiers.csv:

    reward,chance,within,of
    epic or better,5.7%,10,
    legendary,0.6%,90,
    legendary,2/19,,epic or better
    common,94.3%,,

The example breaks "epic within 10", but it keeps "epic or better within 10":

    $ tmp/main examples/banner.py examples/tiers.csv --groups examples/groups.csv --draws 180
    Odds over 180 draws

    Reward        First draw    Average  At least once  Longest dry spell  Guaranteed
    legendary           0.6%   ~1.4112%           100%                 89  by draw 90
    epic                5.1%  ~12.2977%      >99.9999%                180  no
    common             94.3%  ~86.2911%      >99.9999%                180  no
    (unexplored)          0%         0%

    Group           First draw    Average  At least once  Longest dry spell  Guaranteed
    epic or better        5.7%  ~13.7089%           100%                  9  by draw 10

    The advertised table agrees with the code.

A member that never drops gets a row of 0% among the rewards, so that a misspelling shows. It's an error for a group to contain itself, to have the name of a reward that drops in the run, or to be or hold `(nothing)` or `(unexplored)`.

### Shares
A row with an `of` advertises its own figure divided by that group's, as in "2 in 19 of the epic or better draws are legendary". The group has to hold every reward of the row, and the row can't have a `within`. A name may have one row without `of`, and one for each group that holds it. Naming a group in `of` doesn't list its rewards.

Without floats, the allowances above apply to the share. With floats, a share may be off, or lie beyond its rounding range, by 10^-12 divided by its group's chance in the same column, but never by more than 10^-6. Exact shares of 0% and 100%, or within 10^-12 of them, still have to match exactly.

With unexplored paths, a share lies between what it would be if they all gave something else in the group, and if they all gave the row's own reward. Any share of a group that has no chance is WRONG.

## What's proved, and what isn't
The program first turns the game's code into a *chain*: a list of what one draw does from each state of the counters. **That the chain matches the code is only tested,** and so are reading the two CSV files and printing the report. Most of the proofs cover the work in between, so a "path" below is a path through the chain. None of them says that the program accepts valid input, finishes, or never panics.

Of the figures, it's **proved** that:
- The rewards' chances and the unexplored remainder add up to exactly one, on the first draw and on average.
- Each reward is listed once, and its first draw and its average are exactly its own chances on the explored paths.
- A reward is guaranteed by a draw only if no path avoids it that long, and that's the earliest such draw. An unexplored path counts as avoiding it. The guarantee says "almost surely" just when a reroll loop was found.
- The guarantee is "no" only if an explored path avoids the reward for the whole run, and "unknown" only if some path is unexplored.
- No path has a longer dry spell than the one that's reported, and an explored path really has one that long. If it's a range, no path passes the upper end, and the lower end is the longest on the explored paths.
- Each group is listed, and its first draw and its average are exactly the sums of its rewards'. The rules above for a guarantee and a dry spell hold for a group too.
- All of that holds whatever the groups are, and no group has the name of a reward that drops.

Of the advertised table, as it was read, it's **proved** that:
- The command exits with 0 only if the whole table is true for the run. That means:
  - Every path is explored.
  - Every reward that can drop, apart from `(nothing)`, has a row or is in a group that has one.
  - Each `chance` and `average` is within its allowance of the true chance, or of the true share.
  - No path breaks a `within`, and the run has at least twice its draws.
- It exits with 1 only if the table is false, whatever the unexplored paths give.
- It exits with 3 only if a path is unexplored, or the run is too short for a `within`.
- On code without floats, an exact figure's allowance is at most 10^-12 of that figure.
- With floats, a share's allowance is 10^-12 over its group's chance, up to 10^-6, for each way that the unexplored paths could go. A chance's allowance with floats is only tested. So are a `~` figure's rounding range, which figures have to match exactly, and finding whether the code has floats.
- A table is judged only if each `of` is a group that holds all of its row's rewards.
- Each figure and `within` that's wrong or unsure is marked so, and no other is. A `within` that an explored path breaks is wrong, however short the run is. That the marks reach the report, as its WRONG and UNSURE lines, is only tested.

That **a stored roll is never rolled again** is only tested as a whole. These single steps of it are proved:
- Only a call to the `random` module makes a roll, and each one is new.
- Reading or writing a variable copies the roll that it holds, unless that's left aside for a tally. Arithmetic never swaps it for another roll.
- When a path forks on a roll, each number that the roll could be goes to just one side. Each side gets its share of the chance, and nothing else changes.
- The step that logs a variable changes nothing, and never forks the path.
- A roll that went into a tally is forgotten only if nothing else holds it, not even a collection.
- While rolls are still undecided, renumbering them so that states can merge keeps copies of one together, and different ones apart, however deep in a collection they are.

It's **checked on every run** that each state's chances in the chain are above zero and add up to one, and that each advertised reward and group has been analyzed.

The rest is **only tested**:
- Building the chain. That's reading and compiling Python, its values and operators, finding where a roll has to fork and when its value is settled, moving rolls in and out of collections, finding tallies, merging states, and finding and solving reroll loops.
- That leaving a tally aside changes no odds and hides no exception.
- That no message is ever shown, and that logging a total or a stored roll leaves the report as it was.
- That the game's code is never run, and which code is refused.
- Reading the advertised table and the groups file, which includes finding the rewards of nested groups.
- That a group's whole row is the one that it gets when the game renames its rewards, and that `--groups` leaves the rewards' rows as they were.
- The "At least once" column, the order of the rewards and the groups, and that fractions are in lowest terms.
- Rounding the figures, and printing the report.

| Test | What it compares |
|-|-|
| test/against_python.py | Python runs generated drop functions down every path, for up to 3 draws. Each figure has to match exactly. |
| test/long_runs.py | The same for up to 20 draws, with unlimited reroll loops, recursion, float weights and any threshold for `random()`. |
| test/cut_off.py | Paths are cut off by small limits. Each figure's range has to hold the true one, a true table is never wrong, and one with a lie never agrees. |
| test/kept_rolls.py | Games that keep rolls in collections, parameters and defaults. With huge rolls or random floats, each gets the report that it would with plain variables, and with small ones it gives what Python does. |
| test/tallies.py | Games that keep totals. One with only tallies gets the report that it would without them, and any other gives what Python does. |
| test/logs.py | Games that log. One that only logs variables and literals gets the report that it would without those lines, under small limits, and any other gives what Python does. No output holds a message. |
| test/groups.py | Games with nested and overlapping groups. Each group gets the row of one reward that its rewards are renamed to, and a table of groups and shares gets the findings that a look at each path calls for. |
| test/allowances.py | Chances and shares at the very edge of their allowance. Each gets the verdict that the rules above call for, however the unexplored paths go. |
| test/banners.py | Banners whose whole weights follow their counters. Each gets Python's exact figures on a short run, and takes under ten seconds for twice its guarantee. |
| test/odd_values.py | A sample of operators and functions on odd values. Each gives what Python does, or is refused because Python raises or for one of the [limits](#limits). |
| test/scopes.py | Games that bind and use names in any order. Each is refused, or gives what Python does. |
| src/main.tests | Generated games and tables, from the source to the exit code. |

Each of those scripts takes a number, to try more cases, and finds the built program in `PROGRAM`. test/growth.py checks that the work grows in step with the size of a game's lists, and test/huge.py that each way of building one stops at the limit.
