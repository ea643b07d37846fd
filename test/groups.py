#!/usr/bin/env python3
"""Checks the groups and shares of the built program, $PROGRAM, on generated games.

A group has to get the row that one reward does when the game renames the group's rewards to it. A table
has to get the findings that a look at each path calls for. An argument sets how many games to try.
"""
import random
from fractions import Fraction
from itertools import groupby

from harness import case_count, require, rows_of, run_program, try_seeds

ITEMS = ["sword", "bow", "helm", "coal", "5"]
HANGS = "hangs"  # This leaves the draw unexplored.
STEP = Fraction(1, 10**9)

GAME = """import random
ROWS, RENAMED = {rows}, {renamed}
def drop(state):
    while {rerolls} and random.randint(0, 2) == 0:
        pass
    reward, state = random.choice(ROWS[state])
    while reward == "hangs":
        pass
    return RENAMED.get(reward, reward), state
"""


def walks_of(rows, draws):
    """Walks a game's rows, and returns each path's chance, its rewards up to a draw that hangs, and its state."""
    if draws == 0:
        return [(Fraction(1), [], 0)]
    paths = []
    for chance, given, state in walks_of(rows, draws - 1):
        for reward, after in [(HANGS, None)] if state is None else rows[state]:
            share = chance / (1 if state is None else len(rows[state]))
            paths.append((share, given, None) if reward == HANGS else (share, given + [reward], after))
    return paths


def chance_of(paths, rewards, draws):
    return sum(chance * sum(reward in rewards for reward in given[:draws]) for chance, given, _ in paths) / draws


def dry_spell(paths, rewards):
    runs = (groupby(reward not in rewards for reward in given) for _, given, _ in paths)
    return max((sum(run) for each in runs for _, run in each), default=0)


def possible(paths, rewards, group, draws):
    """Returns the ends of a chance's range, or a share's if there's a group. There may be none."""
    own, unexplored = chance_of(paths, rewards, draws), 1 - chance_of(paths, {None, *ITEMS}, draws)
    whole = chance_of(paths, group, draws) + unexplored if group else 1
    return (own / whole, (own + unexplored) / whole) if whole else ()


def write_groups(dice):
    """Returns each group's rewards."""
    groups, lines = {}, []
    for name in dice.sample(["rare", "epic or better", "gear", "loot"], dice.randint(1, 4)):
        members = dice.choices([*ITEMS, "sheild", *groups, *groups], k=dice.randint(1, 5))
        groups[name] = set().union(*(groups.get(member, {member}) for member in members))
        lines += [f"{name},{member}\n" for member in members]
    dice.shuffle(lines)
    with open("groups.csv", "w") as file:
        file.writelines(["group,member\n", *lines])
    return groups


def write_table(dice, paths, groups, draws):
    """Returns how each finding has to begin."""
    covers = {**{item: {item} for item in ITEMS}, **groups}
    names = [(name, of) for name in covers for of in ["", *groups] if not of or covers[name] <= groups[of]]
    names, lies = dice.sample(names, dice.randint(len(names) // 2, len(names))), dice.choice([0, 0, 0.1])
    lines, findings = [], []
    for name, of in names:
        cells, within = [], ""
        for column, count in (("the first draw", 1), ("the average", draws)):
            ends = possible(paths, covers[name], groups.get(of), count)
            shown = dice.choice(ends or [Fraction(0), Fraction(1)])
            if dice.random() < lies:
                shown = min(max(shown + dice.choice([-STEP, STEP]), Fraction(0)), Fraction(1))
            cells.append(f"{shown.numerator}/{shown.denominator}")
            start = f"{name}: {column} is advertised as {cells[-1]}{of and ' of ' + of}, and "
            if not ends:
                findings.append(f"WRONG   {start}{of} has no chance")
            elif not ends[0] <= shown <= ends[1]:
                findings.append(f"WRONG   {start}is ")
            elif ends[0] < ends[1]:
                findings.append(f"UNSURE  {start}is between ")

        spell = dry_spell(paths, covers[name])
        if not of and spell and dice.random() < lies:
            within = spell
            findings.append(f"WRONG   {name}: it's advertised within {spell} ")
        elif not of and 2 * (spell + 1) <= draws and all(len(given) == draws for _, given, _ in paths):
            within = spell + 1
        lines.append(f"{name},{cells[0]},{cells[1]},{within},{of}\n")

    for item in ITEMS:
        if chance_of(paths, {item}, draws) and not any(item in covers[name] for name, _ in names):
            findings.append(f"WRONG   {item}: it can drop")
    if any(len(given) < draws for _, given, _ in paths):
        findings.append("UNSURE  an unexplored path")
    with open("table.csv", "w") as file:
        file.writelines(["reward,chance,average,within,of\n", *lines])
    return findings


def check(seed):
    """Returns the table's exit code."""
    dice = random.Random(seed)
    draws, rerolls, outcomes = dice.randint(1, 5), dice.random() < 0.2, [*ITEMS, dice.choice([None, None, HANGS])]
    rows = [[(dice.choice(outcomes), dice.randrange(3)) for _ in range(dice.randint(1, 3))] for _ in range(3)]
    groups, paths = write_groups(dice), walks_of(rows, draws)

    def run(*arguments, renamed={}):
        return run_program(GAME.format(rows=rows, renamed=renamed, rerolls=rerolls), "--draws", draws, *arguments)

    shown = f"{rows}\n{groups}"
    findings = write_table(dice, paths, groups, draws)
    ran = run("table.csv", "--groups", "groups.csv")
    code = 1 if any(finding.startswith("WRONG") for finding in findings) else 3 if findings else 0
    require(ran.returncode == code, shown, f"the exit code {code}", ran)
    printed = [line for line in ran.stdout.splitlines() if line.startswith(("WRONG", "UNSURE"))]
    require(len(printed) == len(findings), shown, findings, ran)
    for finding in findings:
        require(any(line.startswith(finding) for line in printed), shown, finding, ran)

    ran = run("--groups", "groups.csv")
    never = {reward: ["0", "0"] for reward in set().union(*groups.values())}
    plain = rows_of(run())
    listed = {name: row if name in plain else row[:2] for name, row in rows_of(ran).items()}
    require(listed == never | plain, shown, "the rewards' rows to stay as they were", ran)

    grouped = rows_of(ran, table=1)
    in_order = sorted(groups, key=lambda name: (chance_of(paths, groups[name], draws), name))
    require(list(grouped) == in_order, shown, in_order, ran)
    for name, rewards in groups.items():
        with open("table.csv", "w") as file:
            file.write(f"reward,chance\n{name},0%\n")  # This lists it even if it never drops.
        alone = run("table.csv", renamed=dict.fromkeys(rewards, name))
        require(grouped[name] == rows_of(alone)[name], shown, f"the row of {name} in\n{alone.stdout}", ran)
        require("A reroll loop" in ran.stdout or "almost surely" not in grouped[name][-1], shown, "a note", ran)
    return code


count = case_count(80)
codes = try_seeds(count, check)
for code in (0, 1, 3):
    assert codes[code] > count / 20, f"too few tables exit with {code}"
