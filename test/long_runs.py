#!/usr/bin/env python3
"""Compares the built program, $PROGRAM, with Python on long runs of generated drop functions.

These have what against_python.py can't list path by path: reroll loops with no limit, recursion, and
floats at any threshold. An argument sets how many to try.
"""
import sys
from collections import Counter

from harness import Writer, rows_of, run_program
from model import Model, TooLarge

sys.set_int_max_str_digits(0)

# Every variable stays in a small range, so that Python can visit each state.
TEMPLATES = {
    "VARIABLE": ["a", "b", "pity", "kept"],
    "STORE": ["a", "a", "b", "kept"],
    "SMALL": ["0", "1", "2", "3"],
    "ORDER": ["<", "<=", ">", ">=", "==", "!="],
    "SIDE": ["<", "<=", ">", ">="],
    "ODDS": ["0.006", "0.1", "0.3", "1 / 3", "0.5", "0.7 + 0.2 + 0.1", "0.9999", "1e-17"],
    "WEIGHT": ["0.1", "0.7", "0.006", "2", "1e-9", "33.3", "0.0"],
    "QUESTION": [
        "unit SIDE ODDS", "ODDS SIDE unit", "unit * 100 SIDE 33.3", "1 - unit SIDE ODDS", "unit / 3 SIDE 0.1",
        "unit < 0.1 + 0.3 * level", "int(unit * 3) > level", "round(unit * 2.6) >= 2", "0.1 + unit - 0.3 SIDE 0.4",
    ],
    "ROLL": [
        "random.randint(0, 2)", "random.getrandbits(1)", "random.randrange(3, 0, -2)", "random.choice([0, 3, 3])",
        "random.choices([0, 1, 2], [WEIGHT, 0.2, WEIGHT])[0]", "random.choices((2, 0, 1), cum_weights=(0.1, 0.3, 1.1))[0]",
        "random.choices([0, 1], [VARIABLE * 0.1, 0.25])[0]", "wins(VARIABLE % 3, ROLL)",
    ],
    "NUMBER": [
        "VARIABLE", "SMALL", "ROLL", "ROLL", "(NUMBER + NUMBER) % 3", "(NUMBER if TEST else NUMBER)", "max(NUMBER, NUMBER)",
    ],
    "FLOAT": ["unit", "luck", "random.random()", "random.random()", "random.uniform(-0.3, 1.7)"],
    "TEST": [
        "VARIABLE ORDER SMALL", "lucky(FLOAT, pity % 3)", "NUMBER ORDER NUMBER", "ROLL ORDER VARIABLE",
        "(TEST and TEST)", "(TEST or TEST)", "VARIABLE + ROLL ORDER 2",
    ],
    "STEP": [
        "STORE = NUMBER", "STORE = ROLL", "a = b = ROLL", "unit = random.random()", "luck = FLOAT",
        "if TEST:\n    STEP\nelse:\n    STEP", "if TEST:\n    return 'gem', 0", "if TEST:\n    return None, pity",
        "while TEST:\n    STEP", "while a == b:\n    a = ROLL", "while lucky(unit, 1):\n    unit = random.random()",
        "while True:\n    STEP\n    if ROLL:\n        break",
    ],
    "PITY": ["if pity >= SMALL:", "if pity == 4:", "if pity >= 5:", "if pity >= 2 and TEST:"],
    "MAYBE": ["SMALL", "SMALL", "random.randint(0, 1)"],
    "START": ["0.05", "0.6", "random.random()"],
    "MODULE": [
        "import random\ndef lucky(unit, level):\n    return QUESTION\n"
        "kept = MAYBE\nluck = START\n"
        "def wins(depth, stored):\n"
        "    if depth == 0:\n        return 0\n"
        "    return wins(depth - 1, stored) + (stored == random.getrandbits(1))\n"
        "def drop(pity):\n    global kept, luck\n    a, b, unit = MAYBE, 1, 0.2\n"
        "    PITY\n        return 'gem', 0\n"
        "    STEP\n    STEP\n    STEP\n    return 'gem' if TEST else VARIABLE % 2, min(pity + 1, 5)\n"
    ],
}


def expected_rows(model, draws):
    rows = {"(unexplored)": [str(chance) for chance in model.unexplored(draws)]}
    for reward in model.rewards(draws):
        odds = model.odds(reward, draws)
        rows[reward] = [str(odds.first), str(odds.average)]
        if reward != "(nothing)":
            spell = f"{odds.found}" if odds.found == odds.limit else f"{odds.found} to {odds.limit}"
            rows[reward] += [str(odds.at_least_once), spell, guarantee(odds, model.can_loop(draws), draws)]
    return rows


def guarantee(odds, can_loop, draws):
    if odds.sure_by:
        return f"almost surely by draw {odds.sure_by}" if can_loop else f"by draw {odds.sure_by}"
    return "no" if odds.found == draws else "unknown"


def check(seed):
    """Returns what this case had in it."""
    source, draws = Writer(TEMPLATES, seed).fill("MODULE"), (1, 4, 7, 12, 20)[seed % 5]
    try:
        model = Model(source)
        expected = expected_rows(model, draws)
    except TooLarge:
        return ["too large for Python"]

    ran = run_program(source, "--draws", draws)
    if ran.returncode != 0 or rows_of(ran) != expected:
        sys.exit(f"seed {seed}:\n{source}\nexpected {expected}\n{ran.stdout}{ran.stderr}")
    return ["compared", *(word for word in ("almost surely", "  by draw", "never ends") if word in ran.stdout)]


count = int(sys.argv[1]) if sys.argv[1:] else 150
kinds = Counter(kind for seed in range(count) for kind in check(seed))
print(dict(kinds))
assert kinds["compared"] > count * 0.8, "too few of the cases were compared"
assert all(kinds[kind] > count / 20 for kind in ("almost surely", "  by draw", "never ends")), "a kind of case is rare"
