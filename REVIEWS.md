# Reviews

## 2027-01-09, at 472fcdc
I found no wrong odds, no false table that agrees outside the documented gaps, no panic and no leaked message. I found one case of minutes where seconds would do, and three of valid code that's refused.

**What I tried.** Some 13,000 generated games that mix totals, log lines, tuples, comprehensions and helpers, against Python run down every path: each average, "at least once" and exception matched. By hand: odd log arguments; tables with a BOM, repeated columns, ragged rows or an open quote; nested groups, shares and a groups file pasted twice; rewards with control characters; a link, a folder and the report piped back in; modules named `ast.py` and the like beside the game, none of which ran; and full-size banners with two counters, rerolls and thousands of items.

### Bugs
**1. A three-reward banner whose weights follow its counters takes minutes.** Run this with `--draws 180`, which its `within` 90 needs:

```python
import random
since_legendary = 0
since_epic = 0
def drop():
    global since_legendary, since_epic
    weights = [60 + 7 * since_legendary, 510 + 100 * since_epic, 9430]
    reward = random.choices(["legendary", "epic", "common"], weights)[0]
    if since_legendary == 89:
        reward = "legendary"
    elif since_epic == 9 and reward == "common":
        reward = "epic"
    since_legendary = 0 if reward == "legendary" else since_legendary + 1
    since_epic = since_epic + 1 if reward == "common" else 0
    return reward
```

- Right: a report in seconds. It has no more states than examples/banner.py, and a short Python script got the very same exact averages and "at least once" fractions in 2.6 s. With `60.0` for `60`, the program itself takes 0.1 s.
- It did: the right report, after 102 s. With the weights `[600 + 73 * since_legendary, 5100 + 1000 * since_epic, 94300]` it took 215 s.

A reroll loop over such rates is worse. This hadn't finished after 500 s with `--draws 180`, and took 34 s for 60 draws. The Python script took 73 s for 180.

```python
import random
since_legendary = 0
since_epic = 0
def tier():
    r = random.random()
    legendary = 0.006 + 0.001 * since_legendary
    if since_legendary == 89 or r < legendary:
        return "legendary"
    if since_epic == 9 or r < legendary + 0.051 + 0.01 * since_epic:
        return "epic"
    return "common" if random.random() < 0.9 else "retired"
def drop():
    global since_legendary, since_epic
    reward = tier()
    while reward == "retired":
        reward = tier()
    since_legendary = 0 if reward == "legendary" else since_legendary + 1
    since_epic = since_epic + 1 if reward == "common" else 0
    return reward
```

**2. A valid file is called invalid Python, with no line, for a character in a function that no draw calls.** The quotes in the last line hold one full-width space, U+3000, as Japanese text often does. An emoji with a joiner, U+200D, does the same.

```python
import random
def drop():
    return "gem" if random.randint(1, 100) <= 5 else "coal"
def label(names):
    return f"{'　'.join(names)}"
```

- Right: gem 5% and coal 95%. Python 3.11 runs the file, and README.md restricts only the top level and the functions that a draw can call.
- It did: exit 2, with `this isn't valid Python: Unable to avoid backslash in f-string expression part`.

**3. `print("=" * 20)` gets the file refused.** Put it above `def drop(): return "gem"`.
- Right: gem 100%. README.md allows strings with `*` and indexes, and allows `len`, and a log line may take whatever's accepted elsewhere.
- It did: exit 2, with ``can't follow `*` on a string and an int``. `"gem"[0]` and `len("gem")` are refused too.

**4. A bag of 240 items is refused, with no line.** The game is `BAG = ["item0"] * 1 + ["item1"] * 2 + ...` with 240 terms, and a `drop` that returns `random.choice(BAG)`.
- Right: each item's odds, as with 200 terms. It uses only what README.md allows, and neither that nor NOTES.md gives such a limit.
- It did: exit 2, with `the code is nested too deeply to read`.

### For the owner to decide
Each of these follows README.md or NOTES.md, and could still hurt a user.
1. **Should a log line widen the allowance?** With `random.randint(0, 1000000) == 0`, a table that says `1 in 1000000` is WRONG. Add `print(1/2)` and it agrees, though the odds haven't changed.
2. **Should a `~` figure allow for floats?** With `random.random() > 0.9875`, `1.25%` agrees, but `~1.3%` is WRONG: "advertised as ~1.3%, and is ~1.2500%". With `random.randint(1, 10000) > 9875`, `~1.3%` agrees.
3. **Should a number that's worked out only for a message leave its totals as tallies?** Beside a pity of 90, over 180 draws, `print(earned - spent)` leaves nothing unexplored. `net = earned - spent` and then `print(net)` leaves 70%, handing such sums to a helper that prints them leaves 72%, and `print(f"rate {gems / draws}")` leaves 41%. No table can be confirmed until those lines are stripped out.
4. **Should these ordinary rolls be followed to the end?** Beside a pity of 90, over 180 draws, `random.getrandbits(32) % 1000 < 6` and `random.choice(range(1000000)) < 6000` each take 45 s or more, and leave over 99% unexplored. A reroll loop on `random.random()` that counts its tries only to log them takes 45 s, and its guarantee is "unknown".
5. **Should recursion that Python can't finish be confirmed?** A helper that calls itself 600 deep through a comprehension agrees with a table of 100%, and raises RecursionError on every real draw.

The owner has already settled that a flaw after the last draw, and a rate set in the `__main__` block, aren't seen.
