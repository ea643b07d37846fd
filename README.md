# Reward Odds Calculator

This command tells a game studio whether the odds that it shows its players are true. You give it the Python source of the function that picks a reward. It works out the exact chance of each reward over a run of draws, with any rerolls and bad-luck counters, and compares those with your advertised table. It reads the game's code, and never runs it.

## Try it
Build it with `stet build`, which needs Python 3.11 or later. That writes tmp/main, and the folder tmp/main.foreign that has to stay beside it.

The game in examples/banner.py has three rewards. Its table, examples/advertised.csv, gives each one's chance, and promises a legendary within 90 draws and an epic within 10:

    reward,chance,within
    legendary,0.6%,90
    epic,5.1%,10
    common,94.3%,

This checks that table over 180 draws:

    $ tmp/main examples/banner.py examples/advertised.csv --draws 180
    Odds over 180 draws

    Reward        First draw    Average  At least once  Longest dry spell  Guaranteed
    legendary           0.6%   ~1.4112%           100%                 89  by draw 90
    epic                5.1%  ~12.2977%      >99.9999%                180  no
    common             94.3%  ~86.2911%      >99.9999%                180  no
    (unexplored)          0%         0%

    The advertised table disagrees with the code.
    WRONG   epic: it's advertised within 10 draws, and a player can go 180 without it

It has found a real flaw: in this game, a legendary takes the place of the epic that was due.

The command exits with 0 if the table agrees, 1 if it disagrees, 2 if there's an error, and 3 if the table couldn't be confirmed. With no table, it prints just the odds and exits with 0. `--help` lists the options.

### Reading the report
- **Average** is the chance per draw over the whole run. A `~` marks a rounded figure, and `--exact` prints fractions instead.
- **Longest dry spell** is the most draws in a row, anywhere in the run, that can go without the reward.
- **Guaranteed** is the draw by which every path has given the reward. If the code has a reroll loop with no limit, it says "almost surely", since a path could reroll forever.
- **(unexplored)** is the chance of the paths that weren't followed to their end, and the report says why. A loop that rerolls from the same state is solved exactly. One that recurses, or counts its tries in anything but a [tally](#tallies), is cut off by `--max-rolls`, and too wide a search by `--max-states`.

The report is only about the run, so **a flaw that first shows after the last draw isn't seen.**

## What's proved, and what's only tested
The program first turns the game's code into a *chain*, which lists what one draw does from each state of the counters. **That the chain matches the code is only tested,** and so are reading the two CSV files and printing the report. The proofs cover the work in between, so a "path" below is a path through the chain. None of them says that the program accepts valid input, finishes, or never panics.

**This is proved of the figures,** with or without groups:
- The rewards' chances and the unexplored remainder add up to exactly one, on the first draw and on average.
- Each reward is listed once, with exactly its own chances on the explored paths. Each group is listed, with exactly the sums of its rewards' chances, and none has the name of a reward that drops.
- A reward or a group is guaranteed by a draw only if no path misses it that long, and that's the earliest such draw. An unexplored draw counts as a miss. The column says "almost surely" just when a reroll loop was found, "no" only if an explored path misses for the whole run, and "unknown" only if some path is unexplored.
- No path has a longer dry spell than the one that's reported, and an explored path really has one that long. If it's a range, the lower end is the longest on the explored paths, and no path passes the upper end.

**This is proved of the verdict,** for the table as it was read:
- The command exits with 0 only if the whole table is true for the run. Then every path is explored, every reward that has to be listed is, each figure is within its [allowance](#allowances), and each `within` is kept through a run of at least twice its draws.
- It exits with 1 only if the table is false, whatever the unexplored paths give.
- It exits with 3 only if a path is unexplored, or the run is too short for a `within`.
- Each figure and `within` that's wrong or unsure is marked so, and no other is.
- A table is judged only if each `of` is a group that holds all of its row's rewards.

Those proofs take two things as given, which are only tested: the rounding range of a `~` figure, and whether the code has floats.

That **a stored roll is never rolled again** is only tested as a whole, but these single steps of it are proved:
- Only a call to the `random` module makes a roll, and each one is new.
- Reading or writing a variable copies the roll that it holds, unless that's left aside for a tally. Arithmetic never swaps it for another roll, and logging a variable changes nothing and never forks the path.
- When a path forks on a roll, each number that the roll could be goes to just one side. Each side gets its share of the chance, and nothing else changes.
- A roll that went into a tally is forgotten only if nothing else holds it. Renumbering the undecided rolls, so that states can merge, keeps copies of one together and different ones apart. Both hold however deep in a collection a roll is.

It's **checked on every run** that each state's chances in the chain are above zero and add up to one, and that each advertised reward and group has been analyzed.

Everything else is **only tested.** That includes which code is refused, that it's never run, that tallies and log lines change no odds, and that no message of the game's is shown. It also includes finding the rewards of nested groups, the "At least once" column, the order of the rows, and that fractions are in lowest terms.

`stet prove` checks the proofs, and `stet test --scripts` runs the tests. Those in src/main.tests and src/command/ run the whole command. Most scripts in test/ generate games, and compare the built program with Python itself. Each says at its top what it checks.

## The drop function
Each draw is one call of `drop`, or of the function that `--function` names. It returns a reward, which is a string, an int or None. The report calls None `(nothing)`. The function can keep its counters in globals, as the example does, or take them as parameters and return their new values after the reward. A parameter starts at its default, or else at 0.

```python
import random

def drop(misses):
    if misses == 9 or random.randint(1, 100) <= 5:
        return "gem", 0
    return "coal", misses + 1
```

The odds are those of the file as it's imported. So a rate that's set in an `if __name__ == "__main__":` block, or by another module, isn't seen.

The top level of the file, and the functions that it or a draw can call, may use these, within some [limits](#code-thats-refused):
- `randint`, `randrange`, `getrandbits`, `choice`, `choices`, `random` and `uniform` from `random`
- ints, floats, strings, tuples, lists and dicts, with `+ - * / // % **`, comparisons, `and`, `or`, `not` and indexes
- assignments, `if`, `while`, `for`, `global`, `assert`, `raise`, list comprehensions and calls of the file's own functions
- `abs`, `enumerate`, `int`, `len`, `list`, `max`, `min`, `range`, `round`, `sum`, `tuple` and `zip`, and a dict's `get`, `items`, `keys` and `values`
- [log lines](#log-lines)

Anything else, such as a class or a change to a list or a dict, is refused with its line. So is code that can raise an exception on any path through the run, unless that comes from an import, an annotation or very deep recursion.

### Stored rolls
A roll can be kept in a variable, a parameter, a default argument, a tuple, a list or a dict's value. It has the same odds in each, and costs about the same, however many numbers it could be.

A whole-number roll is followed value by value if it's an index, is in a `%` or a `**`, or is used in a way that a random float [can't be](#code-thats-refused). So is the pick of a `choice` or `choices`. A large one can then use up `--max-states`.

### Tallies
A game can keep statistics, such as `draws += 1` or `gold += random.randint(10, 500)`, without using up `--max-states`. A *tally* is a global, or a parameter of the drop function, that starts as a number, and that draws only add to, subtract from, set to a number, or hand on as its own next value. The amounts may be rolled, or be other tallies. A tally's value is left aside, so the report is that of the same game without it.

A counter that's used in any other way, apart from being logged, is followed like the rest. That includes one that's compared, asserted on, multiplied, used as an index or a divisor, given as the reward, or added to a counter that isn't a tally. So is one that could grow large enough for Python to raise, as by `n += n`.

### Log lines
A *log line* is a statement that's nothing but a call of `print`, or of `debug`, `info`, `warning`, `error` or `critical` on `logging` or on a logger. A *logger* is a name that the top level sets once, to `logging.getLogger()`, `logging.getLogger("a literal")` or `logging.getLogger(__name__)`.

A log line takes its arguments by position, and a level needs at least one. Each is an expression that's accepted elsewhere, or an f-string whose fields are such expressions. They're followed like any other code, but the message is never written, and its placeholders aren't checked. Logging a tally or a stored roll uses up no states. Other work on one, such as `gold / draws`, counts as it would anywhere else.

These are refused with their line:
- an argument by keyword, such as `end=""`
- a field with a conversion or a format, such as `{n!r}` or `{n:.2f}`
- an f-string that isn't a log line's whole argument
- any use of such a call's result, and any other use of `logging` or a logger, such as `logging.basicConfig()`

## The advertised table
The table is a CSV file with a `reward` column and any of these others. An empty cell isn't checked.

| Column | What it advertises |
|-|-|
| `chance` | the chance on the first draw |
| `average` | the chance per draw over the whole run |
| `within` | that any run of this many draws gives the reward |
| `of` | that the row's `chance` and `average` are [shares](#shares) of this group |

Write a chance as `0.6%`, `3/500` or `1 in 200` if it's exact, and as `~1.6%` if it's been rounded to those digits. Every reward that can drop during the run, apart from `(nothing)`, has to be listed. Use the name that the report gives it, or a group that holds it.

A `within` is confirmed only on a run of at least twice that many draws, which catches a guarantee that works only once. So `within` 90 needs `--draws 180` or more. On a shorter run it's UNSURE, or WRONG if a path already breaks it.

### Groups
Studios advertise tiers, and their code returns items. `--groups FILE` names a CSV file in which each row puts a member in a group. This is examples/groups.csv:

    group,member
    epic or better,legendary
    epic or better,epic

A member is a reward, or another group from anywhere in the file. Groups may overlap, and a reward that's in one twice counts once. A draw gives a group if it gives any reward in it. The groups get a second table in the report, and a `reward` cell may name one, as in examples/tiers.csv:

    reward,chance,within,of
    epic or better,5.7%,10,
    legendary,0.6%,90,
    legendary,2/19,,epic or better
    common,94.3%,,

The example game does keep that promise:

    $ tmp/main examples/banner.py examples/tiers.csv --groups examples/groups.csv --draws 180
    Odds over 180 draws

    Reward        First draw    Average  At least once  Longest dry spell  Guaranteed
    legendary           0.6%   ~1.4112%           100%                 89  by draw 90
    epic                5.1%  ~12.2977%      >99.9999%                180  no
    common             94.3%  ~86.2911%      >99.9999%                180  no
    (unexplored)          0%         0%

    Group           First draw    Average  At least once  Longest dry spell  Guaranteed
    epic or better        5.7%  ~13.7089%           100%                  9  by draw 10

    The advertised table agrees with the code.

A member that never drops gets a row of 0% among the rewards, so that a misspelling shows. It's an error for a group to contain itself, to have the name of a reward that drops in the run, or to be or hold `(nothing)` or `(unexplored)`.

### Shares
A row with an `of` advertises its own chance divided by that group's, as in "2 in 19 of the epic or better draws are legendary". The group has to be in the groups file and hold every reward of the row, and the row can't have a `within`. A name may have one row without `of`, and one for each group that holds it. Each row lists its own rewards, and not those of its `of`.

With unexplored paths, a share lies between what it would be if they all gave something else in the group, and if they all gave the row's own reward. Any share of a group that has no chance is WRONG.

### Allowances
An exact figure stands for itself, and a `~` figure for its rounding range, with both ends. The truth may lie this far beyond either:

| The figure | Without floats | With floats |
|-|-|-|
| exact, and within 10^-12 of 0% or 100% | 0 | 0 |
| any other exact one | 10^-12 of the figure | 10^-12 |
| a `~` figure, even `~0%` or `~100%` | 0 | 10^-12 |

For a share with floats, that 10^-12 is divided by the group's chance in the same column, up to at most 10^-6.

So `33.3333333333333%` always passes for one in three. `1 in 1000000` is WRONG for one in 1,000,001 without floats, but passes with them, since floats have to be allowed their rounding.

The code *has floats* if its top level, or a function that it or a draw can call, has a float literal, a `/`, or a call of `random` or `uniform`. One in a log line doesn't count, unless that line calls one of the game's own functions.

## Limits
### Runs that are slow
Time grows with about the square of `--draws`. A game with a *pity* of 90, which guarantees its rare reward by the 90th draw, takes 1 second at 5,000 draws, and 15 at 20,000.

Beside such a pity, at 180 draws, each of these had no report after 90 seconds:
- remembering the last of 61 rewards in a variable
- a reroll by recursion
- picking among 1,500 items by `r -= weight`
- `getrandbits(32) % 1000`

### Spaces in a cell
Plain spaces around a cell of either CSV file are dropped. A no-break space isn't, so it makes another name, which looks the same in the report.

### Code that's refused
Code that passes one of these limits is refused with its line.
- **Random floats.** The result of `random` or `uniform` can only be compared with a number, made whole by `int` or `round`, or scaled. To scale it is to add, subtract, multiply or divide it by a number that isn't a random float. So it can't be compared with or added to a random float, rounded to digits, be a divisor, a weight, a key or a roll's bound, or go to `abs`, `min` or `max`. Once it's whole, it's like any other roll. An amount for a tally has more leeway.
- **Numbers.** An int has to fit in 64 bits with its sign. So does the distance between the bounds of a range or a roll, so `getrandbits` gives at most 62. An int that's divided with `/`, or meets a float, can't be beyond 2^53, and a float has to be finite. Where an int is needed, a float such as `2.0` won't do.
- **Operators.** `//`, `%` and `**` are only for ints, and a power can't be negative. `-` is only for numbers, and there's no unary `+`. `is` needs None, True or False on its right. A dict, a dict's view or a range can't be compared with another of its kind. An index can't be a slice.
- **Collections.** A list, tuple or string has at most 10,000,000 items. A range that's only rolled from, searched or looped over can have more, and so can one that's summed from a start that isn't a float. A string is a collection of its characters, as it is in Python. A dict's key is None, a number, a string or a tuple of those.
- **Built-in functions.** `int` takes just one number, `list` and `tuple` take one collection, and `zip` takes at least one. `min`, `max` and `zip` take no keywords. Weights can't be negative, and `cum_weights` has to be a list, a tuple or a range.
- **Iterators.** An `enumerate` or a `zip` has to be written right where it's used up: after the `in` of a `for`, or as the collection that's given by position to another of them, `list`, `tuple`, `sum`, `min` or `max`. A generator can only be the collection of those last five.
- **Functions and assignments.** A `def` or an `import` has to be at the top level, outside any `if` or loop. A function is defined once and is only called, and has no decorator, `*`, `**` or `/`. Nothing is spread or gathered with `*` or `**`, and an annotation needs a value.

A file that's nested too deeply to read, as a sum of some 240 terms is, is refused with no line.

NOTES.md has the finer points of all these rules.
