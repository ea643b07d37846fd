#!/usr/bin/env python3
"""Checks the verdicts of the built program, $PROGRAM, on figures at the very edge of their allowance.

Each is judged here by README.md's words, for several ways that the unexplored paths could go. It has to be WRONG
if it's off to the same side in all of them, agree if it's off in none, and otherwise be UNSURE. An argument sets
how many to try.
"""
import math
import random
from collections import namedtuple
from fractions import Fraction

from harness import case_count, require, run_program, try_seeds

SIDES, TRILLIONTH = 10**18, Fraction(1, 10**12)
EXACT = ["0/1", "1/1", "1/1000000000000", "999999999999/1000000000000", "1/999999999999", "1/3", "2/19", "1/2"]
ROUNDED = ["~0%", "~100%", "~1.3%", "~50%", "~33.3333%", "~0.000001%"]

# Only one of its two draws gives anything, so the first draw and the average differ.
GAME = """\
import random
UNUSED = {unused}
def drop(done):
    roll = random.randrange({sides})
    if done != {giving} or roll >= {group} + {unexplored}:
        return None, 1
    while roll >= {group}:
        pass
    return "sword" if roll < {own} else "bow", 1
"""

Figure = namedtuple("Figure", "text chance rounding is_share has_floats")


def figure_of(text, is_share, has_floats):
    if not text.startswith("~"):
        return Figure(text, Fraction(text), 0, is_share, has_floats)
    places = len(text[:-1].partition(".")[2])
    return Figure(text, Fraction(text[1:-1]) / 100, Fraction(1, 200 * 10**places), is_share, has_floats)


def margin(figure, group):
    if not figure.rounding and min(figure.chance, 1 - figure.chance) <= TRILLIONTH:
        return 0
    if not figure.has_floats:
        return figure.rounding or figure.chance * TRILLIONTH
    return figure.rounding + (min(TRILLIONTH / group, Fraction(1, 10**6)) if figure.is_share else TRILLIONTH)


def side(figure, own, group):
    """Returns which way the figure is off, or 0 if it's within its allowance."""
    error = (own / group if figure.is_share else own) - figure.chance
    return 0 if abs(error) <= margin(figure, group) else math.copysign(1, error)


def verdict(figure, own, group, unexplored):
    parts = [(mine * unexplored / 4, others * unexplored / 4) for mine in range(5) for others in range(5 - mine)]
    sides = {side(figure, own + mine, group + mine + others) for mine, others in parts}
    return "UNSURE" if len(sides) > 1 else "agrees" if sides == {0} else "WRONG"


def check(seed):
    dice = random.Random(seed)
    figure = figure_of(dice.choice(dice.choice([EXACT, ROUNDED])), dice.random() < 0.7, dice.random() < 0.75)
    giving = dice.randrange(2)
    whole = SIDES * (1 + giving)
    group = dice.randint(1, 9) * 10 ** dice.choice([8, 11, 12, 13, 17]) if figure.is_share else SIDES - 10**5
    unexplored = dice.choice([0, 0, 3, 10**5] + [group // 10] * figure.is_share)

    # This puts one end of the true figure's range within a step or two of one end of the allowance.
    total = group + unexplored if figure.is_share else whole
    edge = figure.chance + dice.choice([-1, 1]) * margin(figure, Fraction(total, whole))
    own = min(max(round(edge * total) - dice.choice([0, unexplored]) + dice.randint(-1, 1), 0), group)
    expected = verdict(figure, *(Fraction(count, whole) for count in (own, group, unexplored)))

    with open("groups.csv", "w") as file:
        file.write("group,member\nweapon,sword\nweapon,bow\n")
    with open("table.csv", "w") as file:
        file.write(f"reward,{['chance', 'average'][giving]},of\nsword,{figure.text},{'weapon' * figure.is_share}\n")
    unused = 0.5 if figure.has_floats else 1
    source = GAME.format(unused=unused, sides=SIDES, giving=giving, own=own, group=group, unexplored=unexplored)
    ran = run_program(source, "table.csv", "--groups", "groups.csv", "--draws", 2)
    found = [line.split()[0] for line in ran.stdout.splitlines() if " sword: " in line] or ["agrees"]
    require(ran.returncode in (0, 1, 3) and found == [expected], source, f"{expected} for {figure}", ran)
    return expected


count = case_count(600)
kinds = try_seeds(count, check)
assert all(kinds[kind] > count / 10 for kind in ("agrees", "UNSURE", "WRONG")), "a verdict is rare"
