#!/usr/bin/env python3
"""Tries the built program, $PROGRAM, on generated games that keep totals. An argument sets how many.

A game whose totals are all tallies has to get the very report that it gets without them, under limits that
their values would soon use up. One that may also read a total, or raise as it updates one, has to get the
figures that Python gives, or be refused at a line where Python raises.
"""
import re
import traceback

from harness import Writer, case_count, require, run_program, try_seeds
from paths import compare_with_python

# A line that ends in # is only there for the totals. `gold` and `best` are globals, and `gems` and `dust` are
# parameters.
GAME = """\
import random
PRICES = [3, 1, 2]
gold, best = 0, 1 #
def earn(amount): #
    global gold #
    gold += amount #
    return gold #
def plus(total, amount): return total + amount #
def both(first, second): return first + 1, second #
def drop(pity, gems, dust):
    global gold, best #
    UPDATE #
    roll = random.randint(0, 2)
    RULE
    UPDATE #
    RULE
    UPDATE #
    return REWARD, min(pity + 1, 4), (NEXT), (NEXT)
"""

KEPT = {
    "TOTAL": ["gold", "best", "gems", "dust"],
    "NEXT": ["TOTAL", "TOTAL + AMOUNT", "AMOUNT", "TOTAL - 1 if pity else TOTAL"],
    "UPDATE": [
        "TOTAL += AMOUNT", "TOTAL -= AMOUNT", "TOTAL = AMOUNT", "TOTAL = AMOUNT + TOTAL - AMOUNT", "TOTAL += TOTAL",
        "earn(AMOUNT)", "TOTAL = plus(TOTAL, AMOUNT)", "gems, gold = both(gems, gold)", "dust, best = dust + 1, AMOUNT",
        "won = AMOUNT; TOTAL += won; TOTAL -= won", "pair = (TOTAL + 1, 2); gems = pair[0]", "gold = gems = AMOUNT",
        "for _ in range(2): TOTAL += AMOUNT", "if pity == 1: TOTAL += AMOUNT",
    ],
    "AMOUNT": [
        "1", "pity", "(pity == 2)", "random.randint(1, LARGE)", "PRICES[pity % 3]", "random.choice(PRICES)",
        "random.choice(range(LARGE))", "random.choices(range(LARGE), k=1, weights=WEIGHTS)[0]",
        "random.randint(1, LARGE) * random.randint(1, LARGE)", "random.randrange(LARGE) % 7",
        "max(1, random.randrange(LARGE))", "sum(random.randint(1, LARGE) for _ in range(2))", "(AMOUNT - AMOUNT)",
    ],
    "RULE": [
        "if pity == 3:\n    UPDATE #\n    return 'gem', 0, (NEXT), (NEXT)",
        "if roll == 0:\n    return 'gem', 0, (NEXT), (NEXT)",
        "if roll > pity:\n    roll = 1\n    UPDATE #",
    ],
    "REWARD": ["'coal'", "roll", "'gem' if roll == pity else 'coal'"],
    "GAME": [GAME],
}

TALLIED = {
    **KEPT,
    "LARGE": ["500", "10**9"],
    "WEIGHTS": ["None"],
    "RULE": KEPT["RULE"] + [
        "while random.randint(0, 2) == 0:\n    UPDATE #\n    roll = 2",
        "if random.randint(0, 2) == 0:\n    return drop(pity, (NEXT), (NEXT))",
    ],
}

# With floats, totals that feed each other aren't always tallies, so here each only feeds itself.
TALLIED_FLOATS = {
    **TALLIED,
    "AMOUNT": TALLIED["AMOUNT"] + ["0.99", "random.random()", "random.uniform(1, 2) / random.randint(1, LARGE)"] * 2,
    "UPDATE": ["TOTAL += AMOUNT", "TOTAL -= AMOUNT", "TOTAL = AMOUNT", "earn(AMOUNT)"],
}

READ = {
    **KEPT,
    "LARGE": ["1", "1", "2"],
    "WEIGHTS": ["None", "None", "[1, 3]"],
    "AMOUNT": KEPT["AMOUNT"][:7] + KEPT["AMOUNT"][8:] + ["USE"] * 3 + ["(0 + RISK)"],
    "USE": [
        "TOTAL * 2", "TOTAL % 2", "PRICES[TOTAL % 3]", "(TOTAL > 1)", "(not TOTAL)", "(TOTAL or 2)", "abs(TOTAL)",
        "min(TOTAL, 2)", "(TOTAL in (1, 2))", "(TOTAL is True)", "sum([TOTAL, 1])", "sum((TOTAL, 1))", "earn(1)",
        "plus(TOTAL, 1)", "both(TOTAL, TOTAL)[pity % 2]", "both(TOTAL, TOTAL)[0 if pity else 1]",
        "both(TOTAL, TOTAL)[1]", "((1,) + (TOTAL,))[1]", "((TOTAL, 1), 2)[0][0]", "[TOTAL for _ in PRICES][1]",
        "sum(TOTAL for _ in PRICES)", "{1: TOTAL}[1]", "{TOTAL: 1}.get(2, 0)", "((TOTAL, 1) == (2, 1))",
        "(1 if pity else TOTAL)", "(0 < TOTAL < 3)", "len(range(TOTAL))", "random.choice((TOTAL, 1))",
    ],
    "RISK": [
        "PRICES[TOTAL]", "6 // (TOTAL - 2)", "{0: 1, 1: 2}[pity]", "(None if pity == 1 else 1)", "6 % random.randint(0, 1)",
        "random.choice([1, 'a'])", "PRICES[random.randint(2, 3)]", "PRICES[random.randint(-4, -3)]",
        "random.randint(1, 1 - pity)", "max(random.randint(0, 1), None)", "sum(n for n in (1, None))",
        "PRICES[random.randint(0, 1) / 1]", "random.randint(1, 2) * PRICES",
    ],
    "RULE": KEPT["RULE"] + [
        "if USE == 2:\n    return 'gem', 0, (NEXT), (NEXT)", "pity += USE % 2", "roll = USE + 0", "assert USE != 3",
        "roll, dust = both(USE, TOTAL)", "roll, dust = [TOTAL + 0 for _ in (1, 2)]", "(roll, dust), gems = (USE + 0, 1), 2",
    ],
    "REWARD": KEPT["REWARD"] + ["TOTAL - 0", "USE + 0"],
}


def without_totals(source):
    """Each (NEXT) was written between « and »."""
    kept = "".join(line for line in source.splitlines(keepends=True) if not line.endswith("#\n"))
    return re.sub(", «.*?»", "", kept).replace(", gems, dust", "")


def write(templates, seed):
    marked = {name: [text.replace("(NEXT)", "«NEXT»") for text in texts] for name, texts in templates.items()}
    source = Writer(marked, seed).fill("GAME")
    return source.replace("«", "(").replace("»", ")"), without_totals(source)


def check_tallied(seed):
    source, plain = write(TALLIED if seed % 3 else TALLIED_FLOATS, seed)
    ran, expected = (run_program(game, "--draws", 30, "--max-states", 300, "--max-rolls", 6) for game in (source, plain))
    require((ran.returncode, ran.stdout) == (0, expected.stdout), source, expected.stdout + expected.stderr, ran)
    return "tallied"


def check_read(seed):
    """Returns what kind of case this was."""
    (source, _), draws = write(READ, seed), 2 + seed % 2
    ran = run_program(source, "--draws", draws)
    try:
        return compare_with_python(source, draws, ran)
    except Exception as error:
        line = [frame.lineno for frame in traceback.extract_tb(error.__traceback__) if frame.filename == "game.py"][-1]
        require(ran.returncode == 2, source, f"{error!r} at line {line}", ran)

        # Another path may raise sooner.
        return "raises at that line" if f"game.py:{line}: " in ran.stderr else "raises"


count = case_count(200)
kinds = try_seeds(count, check_read) + try_seeds(count // 2, check_tallied)
assert kinds["compared"] > count / 3, "too few of the cases were compared"
assert kinds["raises at that line"] > max(count / 20, 3 * kinds["raises"]), "too few refusals have Python's line"
