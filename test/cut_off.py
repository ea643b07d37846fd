#!/usr/bin/env python3
"""Checks that what the built program, $PROGRAM, says is still true when it can't follow every path.

The drop functions recurse and count their tries without limit, and are cut off by --max-rolls and
--max-states. Python's model has their true odds. An argument sets how many to try.
"""
import random
from fractions import Fraction

from harness import Writer, case_count, require, rows_of, run_program, try_seeds
from model import TEMPLATES, Model, TooLarge

UNLIMITED = [
    "if ROLL == 0:\n    return drop(pity)",
    "if TEST and ROLL:\n    return drop(min(pity + 1, 5))",
    "tries = 0\nwhile ROLL == 0:\n    tries += 1\n    STEP",
]


def problems(rows, model, draws):
    """Yields whatever in the report isn't true of the model."""
    first, average = map(Fraction, rows["(unexplored)"])
    for column in range(2):
        if sum(Fraction(row[column]) for row in rows.values()) != 1:
            yield "the chances don't add up to one"

    for reward in (model.rewards(draws) | set(rows)) - {"(unexplored)"}:
        odds, row = model.odds(reward, draws), rows.get(reward, ["0", "0"])
        if not (0 <= odds.first - Fraction(row[0]) <= first and 0 <= odds.average - Fraction(row[1]) <= average):
            yield f"{reward} has a chance outside its range"
        if len(row) == 2:
            continue

        at_least_once, spells, guarantee = Fraction(row[2]), row[3].split(" to "), row[4]
        if not 0 <= odds.at_least_once - at_least_once <= average * draws:
            yield f"{reward} is given at least once with a chance outside its range"
        if not int(spells[0]) <= odds.found <= odds.limit <= int(spells[-1]):
            yield f"{reward} has a dry spell outside its range"
        if guarantee != "unknown" and guarantee.split()[-1] != str(odds.sure_by or "no"):
            yield f"{reward} has the wrong guarantee"
        if guarantee.startswith("by draw") and model.can_stall(reward, odds.sure_by):
            yield f"{reward} is avoided by a path that rerolls forever"


def true_table(model, draws):
    """Returns the chance, the average and any `within` that the run can confirm, by reward."""
    table = {}
    for reward in sorted(model.rewards(draws) - {"(nothing)"}):
        odds = model.odds(reward, draws)
        table[reward] = [odds.first, odds.average, odds.limit + 1 if 2 * (odds.limit + 1) <= draws else ""]
    return table


def with_one_lie(table, model, draws, dice):
    reward = dice.choice(list(table))
    row, column = list(table[reward]), dice.randrange(4)
    if column < 2:
        row[column] += Fraction(1 if row[column] < 0.5 else -1, 10**11)
    elif column == 2 and model.odds(reward, draws).found:
        row[column] = model.odds(reward, draws).found
    else:
        return {name: row for name, row in table.items() if name != reward}
    return {**table, reward: row}


def write_table(table):
    with open("table.csv", "w") as file:
        print("reward,chance,average,within", file=file)
        for reward, (first, average, within) in table.items():
            cells = (f"{chance.numerator}/{chance.denominator}" for chance in (first, average))
            print(reward, *cells, within, sep=",", file=file)


def check(seed):
    """Returns what this case had in it."""
    dice = random.Random(seed)
    templates = {**TEMPLATES, "STEP": TEMPLATES["STEP"] + UNLIMITED * 2}
    source, draws = Writer(templates, seed).fill("MODULE"), dice.choice((1, 3, 6, 12))
    rolls, states = dice.choice([(1, 2000), (3, 2000), (12, 4), (12, 40), (12, 2000), (20, 2000), (20, 2000)])
    limits = ["--max-rolls", rolls, "--max-states", states]
    try:
        model = Model(source)
        can_hang = model.unexplored(draws)[1] > 0
    except TooLarge:
        return ["too large for Python"]

    shown = f"{source}\nwith {limits}"
    ran = run_program(source, "--draws", draws, *limits)
    require(ran.returncode == 0, shown, "a report", ran)
    found = list(problems(rows_of(ran), model, draws))
    require(not found, shown, f"a true report, but {found}", ran)

    unexplored = Fraction(rows_of(ran)["(unexplored)"][1])
    kinds = ["none cut off" if unexplored == 0 else "a little cut off" if unexplored < 0.1 else "much cut off"]
    table = true_table(model, draws)
    if can_hang or not table or any(len(str(row[1].denominator)) > 4000 for row in table.values()):
        return kinds  # It has no true table, or none with short enough numbers.

    write_table(table)
    ran = run_program(source, "table.csv", "--draws", draws, *limits)
    require(ran.returncode == (3 if unexplored else 0), shown, f"this table to be true: {table}", ran)

    table = with_one_lie(table, model, draws, dice)
    write_table(table)
    ran = run_program(source, "table.csv", "--draws", draws, *limits)

    # An unexplored path can hide the lie.
    require(ran.returncode in ((1, 3) if unexplored else (1,)), shown, f"this table to be false: {table}", ran)
    return kinds + ["tables"]


count = case_count(120)
kinds = try_seeds(count, check)
for kind in ("none cut off", "a little cut off", "much cut off", "tables"):
    assert kinds[kind] > count / 10, f"too few cases have {kind}"
