#!/usr/bin/env python3
"""Compares the built program, $PROGRAM, with Python itself on generated drop functions.

Each one is really run, once for every sequence of random choices, with nothing merged. An argument
sets how many to try.
"""
from harness import Writer, case_count, require, run_program, try_seeds
from paths import compare_with_python

TEMPLATES = {
    "VARIABLE": ["a", "b", "pity", "kept"],
    "SMALL": ["0", "1", "2", "3", "-1"],
    "ORDER": ["<", "<=", ">", ">=", "==", "!="],
    "QUARTER": ["0.0", "0.25", "0.5", "0.75", "1.0"],
    "ROLL": [
        "random.randint(0, 2)", "random.randint(1, 2)", "random.randrange(4, 0, -2)", "random.choice([0, 3, 3])",
        "random.choices([0, 1, 2], [1, abs(VARIABLE), 2])[0]", "sum(random.choices((0, 1), weights=(3, 1), k=2))",
        "int(random.random() * 2)", "reroll(VARIABLE)", "reroll(limit=VARIABLE, first=SMALL)",
    ],
    "NUMBER": [
        "VARIABLE", "VARIABLE", "VARIABLE", "SMALL", "ROLL", "ROLL", "(NUMBER + NUMBER)", "(NUMBER - NUMBER)",
        "(NUMBER * SMALL)", "(NUMBER // 2)", "(NUMBER % 3)", "(6 // (VARIABLE - 2))", "min(NUMBER, NUMBER)",
        "(NUMBER if TEST else NUMBER)", "(NUMBER or NUMBER)", "round(NUMBER / 2)", "TABLE.get(NUMBER, 1)",
        "sum(NUMBER for a in range(2) if TEST)",
    ],
    "TEST": [
        "NUMBER ORDER NUMBER", "VARIABLE ORDER SMALL", "SMALL ORDER NUMBER ORDER NUMBER", "VARIABLE",
        "(TEST and TEST)", "(TEST or TEST)", "(not TEST)", "NUMBER in (1, 3)", "NUMBER * 0.1 ORDER 0.3",
        "unit < QUARTER", "1 - unit <= QUARTER", "random.random() >= QUARTER",
    ],
    "STEP": [
        "VARIABLE = NUMBER", "VARIABLE = NUMBER", "VARIABLE += NUMBER", "a, b = b, NUMBER", "a = b = ROLL",
        "unit = random.random()", "if TEST:\n    STEP", "if TEST:\n    STEP\nelif TEST:\n    STEP\nelse:\n    STEP",
        "if TEST:\n    return 'gem', 0", "if pity >= SMALL:\n    return 'gem', 0",
        "for _ in range(2):\n    STEP\n    if TEST:\n        break\nelse:\n    STEP",
        "while 0 < a < 3:\n    a += 1\n    if TEST:\n        continue\n    pity += 1",
    ],
    "MAYBE": ["SMALL", "SMALL", "random.randint(0, 1)"],
    "MODULE": [
        "import random\nTABLE = {0: 2, 2: 0}\nkept = MAYBE\n"
        "def reroll(limit, first=MAYBE):\n    return first if first > limit else random.randint(0, 1)\n"
        "def drop(pity):\n    global kept\n    a, b = MAYBE, 1\n    unit = UNIT\n"
        "    STEP\n    STEP\n    STEP\n    return 'gem' if TEST else VARIABLE % 2, pity + 1\n"
    ],
    "UNIT": ["0.375", "random.random()"],
}


def check(seed):
    """Returns what kind of case this was."""
    source, draws = Writer(TEMPLATES, seed).fill("MODULE"), 1 + seed % 3
    ran = run_program(source, "--draws", draws)
    try:
        return compare_with_python(source, draws, ran)
    except ZeroDivisionError:
        require(ran.returncode == 2 and "ZeroDivisionError" in ran.stderr, source, "ZeroDivisionError", ran)
        return "raises"


count = case_count(300)
kinds = try_seeds(count, check)
assert kinds["compared"] > count / 2, "too few of the cases were compared"
