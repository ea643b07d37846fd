#!/usr/bin/env python3
"""Compares the built program, $PROGRAM, with Python on long runs of generated drop functions.

These have what against_python.py can't list path by path: reroll loops with no limit, recursion, and
floats at any threshold. An argument sets how many to try.
"""
from harness import Writer, case_count, require, rows_of, run_program, try_seeds
from model import TEMPLATES, Model, TooLarge


def expected_rows(model, draws):
    rows = {"(unexplored)": [str(chance) for chance in model.unexplored(draws)]}
    for reward in model.rewards(draws):
        odds = model.odds(reward, draws)
        rows[reward] = [str(odds.first), str(odds.average)]
        if reward != "(nothing)":
            spell = f"{odds.found}" if odds.found == odds.limit else f"{odds.found} to {odds.limit}"
            rows[reward] += [str(odds.at_least_once), spell, guarantee(odds, model.can_loop(draws), draws)]
    return rows


def guarantee(odds, can_loop, draws):
    if odds.sure_by:
        return f"almost surely by draw {odds.sure_by}" if can_loop else f"by draw {odds.sure_by}"
    return "no" if odds.found == draws else "unknown"


def check(seed):
    """Returns what this case had in it."""
    source, draws = Writer(TEMPLATES, seed).fill("MODULE"), (1, 4, 7, 12, 20)[seed % 5]
    try:
        model = Model(source)
        expected = expected_rows(model, draws)
    except TooLarge:
        return ["too large for Python"]

    ran = run_program(source, "--draws", draws)
    require(ran.returncode == 0 and rows_of(ran) == expected, source, expected, ran)
    return ["compared", *(word for word in ("almost surely", "  by draw", "never ends") if word in ran.stdout)]


count = case_count(150)
kinds = try_seeds(count, check)
assert kinds["compared"] > count * 0.8, "too few of the cases were compared"
assert all(kinds[kind] > count / 20 for kind in ("almost surely", "  by draw", "never ends")), "a kind of case is rare"
