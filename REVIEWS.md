# Reviews

## 2027-01-09, at 472fcdc
I found no wrong odds, no false table that agrees outside the documented gaps, no panic and no leaked message. I found one case of minutes where seconds would do, and three of valid code that's refused.

**What I tried.** Some 13,000 generated games that mix totals, log lines, tuples, comprehensions and helpers, against Python run down every path: each average, "at least once" and exception matched. By hand: odd log arguments; tables with a BOM, repeated columns, ragged rows or an open quote; nested groups, shares and a groups file pasted twice; rewards with control characters; a link, a folder and the report piped back in; modules named `ast.py` and the like beside the game, none of which ran; and full-size banners with two counters, rerolls and thousands of items.

### Bugs
**1. A three-reward banner whose weights follow its counters takes minutes.** Run this with `--draws 180`, which its `within` 90 needs:

```python
import random
since_legendary = 0
since_epic = 0
def drop():
    global since_legendary, since_epic
    weights = [60 + 7 * since_legendary, 510 + 100 * since_epic, 9430]
    reward = random.choices(["legendary", "epic", "common"], weights)[0]
    if since_legendary == 89:
        reward = "legendary"
    elif since_epic == 9 and reward == "common":
        reward = "epic"
    since_legendary = 0 if reward == "legendary" else since_legendary + 1
    since_epic = since_epic + 1 if reward == "common" else 0
    return reward
```

- Right: a report in seconds. It has no more states than examples/banner.py, and a short Python script got the very same exact averages and "at least once" fractions in 2.6 s. With `60.0` for `60`, the program itself takes 0.1 s.
- It did: the right report, after 102 s. With the weights `[600 + 73 * since_legendary, 5100 + 1000 * since_epic, 94300]` it took 215 s.

A reroll loop over such rates is worse. This hadn't finished after 500 s with `--draws 180`, and took 34 s for 60 draws. The Python script took 73 s for 180.

```python
import random
since_legendary = 0
since_epic = 0
def tier():
    r = random.random()
    legendary = 0.006 + 0.001 * since_legendary
    if since_legendary == 89 or r < legendary:
        return "legendary"
    if since_epic == 9 or r < legendary + 0.051 + 0.01 * since_epic:
        return "epic"
    return "common" if random.random() < 0.9 else "retired"
def drop():
    global since_legendary, since_epic
    reward = tier()
    while reward == "retired":
        reward = tier()
    since_legendary = 0 if reward == "legendary" else since_legendary + 1
    since_epic = since_epic + 1 if reward == "common" else 0
    return reward
```

**2. A valid file is called invalid Python, with no line, for a character in a function that no draw calls.** The quotes in the last line hold one full-width space, U+3000, as Japanese text often does. An emoji with a joiner, U+200D, does the same.

```python
import random
def drop():
    return "gem" if random.randint(1, 100) <= 5 else "coal"
def label(names):
    return f"{'　'.join(names)}"
```

- Right: gem 5% and coal 95%. Python 3.11 runs the file, and README.md restricts only the top level and the functions that a draw can call.
- It did: exit 2, with `this isn't valid Python: Unable to avoid backslash in f-string expression part`.

**3. `print("=" * 20)` gets the file refused.** Put it above `def drop(): return "gem"`.
- Right: gem 100%. README.md allows strings with `*` and indexes, and allows `len`, and a log line may take whatever's accepted elsewhere.
- It did: exit 2, with ``can't follow `*` on a string and an int``. `"gem"[0]` and `len("gem")` are refused too.

**4. A bag of 240 items is refused, with no line.** The game is `BAG = ["item0"] * 1 + ["item1"] * 2 + ...` with 240 terms, and a `drop` that returns `random.choice(BAG)`.
- Right: each item's odds, as with 200 terms. It uses only what README.md allows, and neither that nor NOTES.md gives such a limit.
- It did: exit 2, with `the code is nested too deeply to read`.

### For the owner to decide
Each of these follows README.md or NOTES.md, and could still hurt a user.
1. **Should a log line widen the allowance?** With `random.randint(0, 1000000) == 0`, a table that says `1 in 1000000` is WRONG. Add `print(1/2)` and it agrees, though the odds haven't changed.
2. **Should a `~` figure allow for floats?** With `random.random() > 0.9875`, `1.25%` agrees, but `~1.3%` is WRONG: "advertised as ~1.3%, and is ~1.2500%". With `random.randint(1, 10000) > 9875`, `~1.3%` agrees.
3. **Should a number that's worked out only for a message leave its totals as tallies?** Beside a pity of 90, over 180 draws, `print(earned - spent)` leaves nothing unexplored. `net = earned - spent` and then `print(net)` leaves 70%, handing such sums to a helper that prints them leaves 72%, and `print(f"rate {gems / draws}")` leaves 41%. No table can be confirmed until those lines are stripped out.
4. **Should these ordinary rolls be followed to the end?** Beside a pity of 90, over 180 draws, `random.getrandbits(32) % 1000 < 6` and `random.choice(range(1000000)) < 6000` each take 45 s or more, and leave over 99% unexplored. A reroll loop on `random.random()` that counts its tries only to log them takes 45 s, and its guarantee is "unknown".
5. **Should recursion that Python can't finish be confirmed?** A helper that calls itself 600 deep through a comprehension agrees with a table of 100%, and raises RecursionError on every real draw.

The owner has already settled that a flaw after the last draw, and a rate set in the `__main__` block, aren't seen.

## 2027-01-09, second review, at 4816bc3
I looked where the review above didn't, and repeat none of its findings. I found no wrong odds, no false table that agrees, and no panic. I found five cases of far more work than is needed, the worst of which also fails to give the odds, and more valid code that's refused.

**What I tried.** 4,000 generated games that scale, round and compare a float roll, whether it's fresh, stored for the run or rolled a draw ahead, against Python with each boundary found among the 2^53 floats. Four were refused for a number that's too large, and in the rest every exact figure, dry spell and guarantee matched. By hand: the same game written in several ways, for its answer and its time; pools of up to 10,000 items; runs of up to 100,000 draws; source in Latin-1, Shift JIS and UTF-16, with CR line ends, or cut short; malformed figures; the edges of each option; Python's environment variables; pipes as input; and a full disk as output. Times are from four cores, with up to four runs at once.

### Bugs
**1. Rolls that pass through a tuple or a list lose the game its odds.** Run this with `--draws 180`:

```python
import random
def drop(misses):
    tier, coin = random.randint(1, 1000), random.randint(1, 1000)
    if misses == 89 or tier <= 6:
        return "featured" if coin <= 500 else "standard", 0
    return "common", misses + 1
```

- Right: featured 0.3%, standard 0.3% and common 99.4% on the first draw, with nothing unexplored. The program gives that in 0.1 s if `tier` and `coin` are set on two lines, which is the same game.
- It did: took 120 s, and left ~99.86% of the average unexplored.

With `random.random()` for both rolls, and `tier < 0.006` and `coin < 0.5`, it exits with 2: `can't follow this use of a random float, which can only be scaled and compared`. But they are only compared, as README.md asks, and on two lines they're accepted. `for r in [random.random() for _ in range(3)]` gets the same refusal. So does `def lucky(r=random.random())`, though NOTES.md says that a roll in a default argument is stored for the run.

A roll that's kept for the next draw in a parameter is worse. Run this with no options:

```python
import random
def drop(roll=10000):
    return "gem" if roll <= 500 else "coal", random.randint(1, 10000)
```

- Right: gem 0% on the first draw and 4.95% on average. README.md offers globals and parameters alike, and with `roll` as a global the program gives that in 0.1 s and 2 MB.
- It did: had no report after 238 s, when I stopped it at 5 GB and growing. With `random.random()` it's refused as above, and the global is accepted.

**2. Remembering the last reward, which nothing reads, takes minutes.** Run this with `--draws 180`:

```python
import random
misses = 0
last_reward = None
def drop():
    global misses, last_reward
    if misses == 89 or random.randint(1, 1000) <= 6:
        reward, misses = "legendary", 0
    else:
        reward, misses = random.randrange(60), misses + 1
    last_reward = reward
    return reward
```

- Right: a report in seconds. Without the line `last_reward = reward`, the very same report takes 0.3 s. NOTES.md says that such a counter isn't a tally, but this game has only 61 rewards, and is far inside `--max-states`.
- It did: the right report, after 251 s.

**3. A reroll by recursion takes minutes.** Run this with `--draws 180`:

```python
import random
def drop(misses):
    r = random.random()
    if misses == 89 or r < 0.006:
        return "legendary", 0
    if r > 0.9:
        return drop(misses)
    return "epic" if r < 0.057 else "common", misses + 1
```

- Right: a report in seconds. README.md says that recursion is cut off, so a remainder is expected. But `--max-rolls 10` prints the same figures for each reward in 1.2 s, and with a `while` loop it takes 0.1 s.
- It did: took 194 s, to leave `<0.000000000001%` unexplored.

**4. The usual hand-written weighted pick takes minutes on a large pool.** Run this with `--draws 180`:

```python
import random
WEIGHTS = [1 + i % 7 for i in range(1500)]
def drop(misses):
    if misses == 89 or random.random() < 0.006:
        return "legendary", 0
    r = random.uniform(0, sum(WEIGHTS))
    for item, weight in enumerate(WEIGHTS):
        r -= weight
        if r < 0:
            break
    return item, misses + 1
```

- Right: a report in about the 20 s that the same pool takes with `random.choices(range(1500), WEIGHTS)[0]`.
- It did: took 174 s. A like game with 1,000 items took 70 s, and 14 s when it added the weights up and tested `r < total`.

**5. A long run of a game with no counters takes a minute and a half.** `drop` is just `return "gem" if random.random() < 0.00001 else "coal"`, with `--draws 100000`, as a drop that rare calls for.
- Right: gem at least once ~63.2122%, in seconds. Python works that out from exact integers in under a second.
- It did: the right report, after 94 s.

**6. More code that README.md allows is refused,** with exit 2 and its line. Each should get its odds, since README.md lists these functions with no limit on their arguments, and lets a random float be compared.
- `random.random() < round(0.126, 2)`: ``can't follow these arguments to `round` ``. `enumerate(items, 1)` and `sum(lists, [])` get the like.
- `random.randint(a=1, b=100)`: ``can't follow keywords to `random.randint` ``.
- `random.random() < random.uniform(0.01, 0.03)`: `can't follow this use of a random float, which can only be scaled and compared`.

### For the owner to decide
1. **Should a share of a rare group get a wider allowance with floats?** The game is `random.choices(["featured", "standard", "common"], [0.001, 0.002, 99.997])[0]`, and the group `mythic` holds the first two. The group's own 0.003% agrees, but the row that gives `featured` `1/3` of it is WRONG: "advertised as 1/3 of mythic, and is ~33.3333333335%". With the weights `[1, 2, 99997]` the table agrees. That follows README.md, but it fails an honest table for just the rounding that the allowance is meant to excuse.
2. **Should a no-break or a full-width space around a cell be dropped, as a plain one is?** Text that's pasted from a web page often has one. `gem` followed by U+00A0 is taken as another reward, so the report has two rows that both look like `gem`, and says "WRONG gem: it can drop, but isn't in the table".
3. **Should "ints of 64 bits" include `random.getrandbits(64)`?** It's refused as "a number this large", and so is `random.getrandbits(60) / 2**60`.
