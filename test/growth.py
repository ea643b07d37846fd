#!/usr/bin/env python3
"""Checks that the work of the built program, $PROGRAM, grows in step with the size of a game's tables.

Each game is run at two sizes. Work that grows with the square of the size would take 64 times as long.
"""
import sys
from fractions import Fraction

from harness import processor_time, rows_of, run_program

SMALL, LARGE, MOST_GROWTH = 5_000, 40_000, 20
NOISE = 0.1  # A time shorter than this many seconds can't be measured well.

# Each has SIZE entries, of which one in a hundred is a gem.
BAG = "['gem'] * (SIZE // 100) + ['coal'] * (SIZE // 100 * 99)"
GAMES = {
    "a global": f"BAG = {BAG}\ndef drop(): return random.choice(BAG)",
    "a local": f"def drop(): return random.choice({BAG})",
    "a default": f"def pick(bag={BAG}): return bag[random.randrange(SIZE)]\ndef drop(): return pick()",
    "a counter": f"def drop(bag=tuple({BAG})): return random.choice(bag), bag",
    "a dict's value": f"BAGS = {{'sale': {BAG}}}\ndef drop(): return random.choice(BAGS['sale'])",
    "rows": f"ROWS = list(enumerate({BAG}))\ndef drop(): return random.choice(ROWS)[1]",
    "a comprehension": "BAG = ['coal' if at % 100 else 'gem' for at in range(SIZE)]\ndef drop(): return random.choice(BAG)",
    "a comprehension that calls": "def tier(at): return 'coal' if at % 100 else 'gem'\n"
    "def drop(): return random.choice([tier(at) for at in range(SIZE)])",
    "a generator": f"def drop(): return random.choice(tuple(name for name in {BAG} if name))",
    "rows that hold a roll": f"LUCK = random.random()\nROWS = [(name, LUCK) for name in {BAG}]\n"
    "def drop(): return random.choice(ROWS)[0]",
    "a loop over rolls": "def drop():\n    luck = random.randint(1, 2)\n    for roll in [luck + n for n in range(SIZE)]: pass\n"
    "    return 'coal' if random.randrange(100) else 'gem'",
    "a string": "BAG = 'g' * (SIZE // 100) + 'é' * (SIZE // 100 * 99)\n"
    "def drop(): return 'gem' if random.choice(BAG) == 'g' else 'coal'",
    "a sum of lists": f"BAG = sum([[name] for name in {BAG}], [])\ndef drop(): return random.choice(BAG)",
    "whole weights": "def drop(): return 'coal' if random.choices(range(SIZE), [3] * SIZE)[0] % 100 else 'gem'",
    "float weights": f"def drop(): return random.choices({BAG}, [0.1] * SIZE)[0]",
}


def seconds_for(game, size):
    source, before = "import random\n" + game.replace("SIZE", str(size)), processor_time()
    ran = run_program(source, "--draws", 1)
    if ran.returncode != 0 or abs(Fraction(rows_of(ran)["gem"][0]) - Fraction(1, 100)) > 1e-12:
        sys.exit(f"{source}\nexpected a gem in 100\n{ran.stdout}{ran.stderr}")
    return processor_time() - before


for name, game in GAMES.items():
    small, large = seconds_for(game, SMALL), seconds_for(game, LARGE)
    print(f"{name}: {small:.2f} s, then {large:.2f} s")
    if large > MOST_GROWTH * max(small, NOISE):
        sys.exit(f"{name}: {LARGE // SMALL} times the entries took {large / small:.0f} times as long")
