#!/usr/bin/env python3
"""Tries games that bind and use names in any order, and that hide code where it may not be run.

The built program, $PROGRAM, has to refuse a game that Python raises an exception for, and otherwise
either refuse it or give Python's rewards. An argument sets how many to try.
"""
import random
import sys
import warnings

from harness import Writer, case_count, rows_of, run_program, try_seeds

warnings.simplefilter("ignore")

# Each roll has just one outcome, so one run in Python is all that there is to know.
TEMPLATES = {
    "NAME": ["a", "b"],
    "NUMBER": [
        "1", "2", "NAME", "random.randint(3, 3)", "choice([4])", "bump()", "(NUMBER + NUMBER)",
        "sum([NUMBER for NAME in (1, 2)])", "sum(NUMBER for NAME in [NUMBER] if NUMBER for NAME in [NUMBER])",
    ],
    "HIDDEN": ["int", "list[int]", "'text'"] * 3 + ["bump()", "(NAME := 7)", "(yield)", "[(yield from ())]"],
    "STEP": [
        "NAME = NUMBER", "NAME += NUMBER", "total += NUMBER", "assert total, HIDDEN", "NAME: HIDDEN = NUMBER",
        "if not total:\n    raise ValueError(HIDDEN)", "for NAME in (0, 1):\n    STEP",
        "for turn in (0, 1):\n    total += sum(1 for _ in [0] if not turn or NAME for NAME in [NUMBER])",
    ],
    "LINE": ["STEP", "STEP", "def unused(x: HIDDEN = NUMBER): pass", "def unused() -> HIDDEN: pass"],
    "SCOPE": ["global total", "global total, a", "global total, a, b", "global total, a, b"],
    "DROP": ["def drop():\n    SCOPE\n    STEP\n    STEP\n    return total + NUMBER"],
}
SETUP = [
    "import random", "from random import choice", "a, b, total = 1, 2, 3",
    "def bump():\n    global total\n    total += 10\n    return total",
]


def check(seed):
    """Returns what kind of case this was."""
    writer, dice = Writer(TEMPLATES, seed), random.Random(seed)
    lines = dice.sample(SETUP, len(SETUP))
    lines.insert(dice.randint(2, len(lines)), writer.fill("LINE"))
    source = "\n".join([*lines, writer.fill("DROP"), ""])
    try:
        exec(source, module := {})
        rewards = [str(module["drop"]() + 0) for _ in range(2)]
    except Exception:
        rewards = None

    ran = run_program(source, "--draws", 2)
    if ran.returncode == 2 and (not rewards or "can't follow" in ran.stderr):
        return "refused" if rewards else "raises"
    if ran.returncode == 0 and rewards:
        first_draws = {reward: row[0] for reward, row in rows_of(ran).items()}
        if first_draws == {"(unexplored)": "0", rewards[1]: "0", rewards[0]: "1"}:
            return "followed"
    sys.exit(f"{source}\nPython gives {rewards or 'an exception'}\n{ran.stdout}{ran.stderr}")


count = case_count(200)
kinds = try_seeds(count, check)
assert kinds["followed"] > count / 5 and kinds["raises"] > count / 5, "a kind of case is rare"
