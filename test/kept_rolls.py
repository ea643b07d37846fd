#!/usr/bin/env python3
"""Tries the built program, $PROGRAM, on generated games that keep rolls in collections. An argument sets how many.

Wherever a game keeps its rolls, it has to get the very report that it gets with plain variables, under a limit on
states that's far below the size of a roll. With small rolls, it also has to get the figures that Python gives.
"""
import re

from harness import Writer, case_count, require, run_program, try_seeds
from paths import compare_with_python

# Each «kept¦plain» is code that keeps a roll in a collection, and code that does the same without one. Each ‹x›
# is x, after it's been through one of the CARRIERS.
GAME = """\
import random
def first(a, b): return a
def both(a, b): return a, b
def lucky(«roll=ONCE¦»): return «roll¦stored» < LIMIT
«¦stored = ONCE»
«held = [0, {'roll': AHEAD}]¦held = AHEAD»
def drop(pity«, last=START¦»):
    global held«¦, last»
    STEP
    RULE
    RULE
    «held = [pity, {'roll': NEXT}]¦held = NEXT»
    «¦last = HANDED»
    return 'coal', min(pity + 1, 2)«, HANDED¦»
«¦last = START»
"""

CARRIERS = [
    "X", "(X, 0)[0]", "[0, X][-1]", "[[X]][0][0]", "([X] * 3)[1]", "((1,) + (X,))[1]", "tuple([X])[0]",
    "list(both(X, None))[0]", "first(b=[], a=[X])[0]", "[item for item in (X,)][0]", "[(X, n) for n in (1, 2)][1][0]",
    "list(enumerate([X]))[0][1]", "list(zip((X,), [1, 2]))[0][0]", "([X] or None)[0]", "{1: X}[1]", "{1: X}.get(1)",
    "{}.get(1, [X])[0]", "list({1: X}.values())[0]", "list({1: X}.items())[0][1]", "sum([X])",
]

TEMPLATES = {
    "LIMIT": ["0.25 * SIZE", "0.5 * SIZE", "0.75 * SIZE"],
    "STEP": [
        "«a, b = ‹ROLL›, ‹ROLL›¦a = ROLL; b = ROLL»", "«a, b = both(‹ROLL›, ROLL)¦a = ROLL; b = ROLL»",
        "«[a, (b, _)] = [ROLL, [‹ROLL›, 0]]¦a = ROLL; b = ROLL»", "«a, b = [‹ROLL›] * 2¦a = b = ROLL»",
        "«a, b = [ROLL for _ in range(2)]¦a = ROLL; b = ROLL»", "«b, a = ‹ROLL›, ‹last›¦b = ROLL; a = last»",
    ],
    "VARIABLE": ["a", "b", "a", "b", "last", "«held[1]['roll']¦held»"],
    "TEST": [
        "‹VARIABLE› < LIMIT", "SIZE - ‹VARIABLE› <= LIMIT", "lucky()", "(TEST and TEST)", "(pity == 1 or TEST)",
        "«(a < SIZE / 4, [b]) == (True, [])¦a < SIZE / 4 and False»", "«(a, b) < (SIZE / 2, -1)¦a < SIZE / 2»",
        "«[a, b] is not None and len((a, b)) == 2 and [a]¦True»", "«(a, b) != (-1, 2)¦True»", "«-1 in [a, b]¦False»",
        "«(a, 1) in [(-1, 1), None]¦False»", "«random.choice([a, b])¦(b if random.randint(0, 1) else a)» < LIMIT",
    ],
    "RULE": [
        "if TEST:\n    WIN", "if TEST:\n    WIN", "if TEST:\n    «a, b = b, a¦c = a; a = b; b = c»",
        "for «roll in [a, ‹b›, a]¦n in range(3)»:\n    «¦roll = b if n == 1 else a»\n    if roll < LIMIT:\n        WIN",
        "hits = 0\nfor «n, roll in enumerate([ROLL for _ in range(MANY)])¦n in range(MANY)»:\n"
        "    «¦roll = ROLL»\n    hits += roll < SIZE / 4\nif hits > 1:\n    WIN",
    ],
    "WIN": ["«¦last = b; »return 'gem', 0«, ‹b›¦»", "return 'ore', pity«, last¦»"],
    "GAME": [GAME],
}

# These are chosen once for each game, since each is in it twice.
ONCE_EACH = {
    "NEXT": ["a", "ROLL", "0"],
    "HANDED": ["b", "ROLL", "last"],
    "AHEAD": ["0", "ROLL"],
    "START": ["0", "ROLL"],
    "ONCE": ["0", "ROLL"],
}

LARGE = ["random.randrange(SIZE)", "random.random() * SIZE", "random.uniform(0, SIZE)", "int(random.random() * SIZE)"]
SMALL = ["random.randrange(0, SIZE, 3)", "random.choice([1, 2])"]


def write(seed, rolls, size, many):
    """Returns a game, and the same with plain variables."""
    writer = Writer(TEMPLATES, seed)
    source, dice = writer.fill("GAME"), writer.dice
    for name, options in {**ONCE_EACH, "ROLL": rolls, "SIZE": [str(size)], "MANY": [str(many)]}.items():
        source = source.replace(name, dice.choice(options))

    def carried(match):
        return dice.choice(CARRIERS).replace("X", dice.choice(CARRIERS).replace("X", match[1]))

    kept, plain = (re.sub("«([^«]*?)¦([^«]*?)»", side, source) for side in (r"\1", r"\2"))
    return re.sub("‹(.*?)›", carried, kept), re.sub("[‹›]", "", plain)


def check_large(seed):
    kept, plain = write(seed, LARGE, 10**9, 16)
    ran, expected = (run_program(game, "--draws", 3, "--max-states", 3000) for game in (kept, plain))
    require(expected.returncode == 0, plain, "a report", expected)
    if "--max-states" in expected.stdout:
        return "too many states with plain variables"
    require((ran.returncode, ran.stdout) == (0, expected.stdout), kept, expected.stdout, ran)
    return "as with plain variables"


def check_small(seed):
    (source, _), draws = write(seed, SMALL, 4, 2), 1 + seed % 2
    return compare_with_python(source, draws, run_program(source, "--draws", draws))


count = case_count(100)
kinds = try_seeds(count, check_large, check_small)
assert min(kinds["as with plain variables"], kinds["compared"]) > count * 0.7, "too few cases were compared"
