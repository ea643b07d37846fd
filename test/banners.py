#!/usr/bin/env python3
"""Tries the built program, $PROGRAM, on generated banners whose whole-number odds follow their counters.

Nearly every state has its own denominator. A short run has to get the exact figures that Python's fractions give,
and the run that the guarantee needs has to take under ten seconds. An argument sets how many to try.
"""
import random
import sys
from collections import Counter
from fractions import Fraction

from harness import case_count, processor_time, rows_of, run_program

sys.set_int_max_str_digits(0)

SHORT_RUN, MOST_SECONDS = 20, 10
REWARDS = ["legendary", "epic", "common"]

GAME = """\
import random
def weights(dry, drier):
    if drier == {pity} - 1:
        return [1, 0, 0]
    return [{rare} + {rare_step} * drier, {epic} + {epic_step} * dry, 0 if dry == 9 else {common}]
def after(reward, dry, drier):
    return dry + 1 if reward == "common" else 0, 0 if reward == "legendary" else drier + 1
def drop(dry, drier):
    a, b, c = weights(dry, drier)
    {pick}
    dry, drier = after(reward, dry, drier)
    return reward, dry, drier
"""

PICKS = [
    f"reward = random.choices({REWARDS}, [a, b, c])[0]",
    "roll = random.randrange(a + b + c); reward = 'legendary' if roll < a else 'epic' if roll < a + b else 'common'",
    "reward = 'legendary' if random.randint(1, a + b + c) <= a else 'epic' if random.randrange(b + c) < b else 'common'",
]


def chances_by_draw(game, reward, is_first_only):
    states = {(0, 0): Fraction(1)}
    for _ in range(SHORT_RUN):
        before, states, found = states, Counter(), 0
        for state, chance in before.items():
            weights = game["weights"](*state)
            for given, weight in zip(REWARDS, weights):
                share = chance * weight / sum(weights)
                found += share * (given == reward)
                if weight and not (is_first_only and given == reward):
                    states[game["after"](given, *state)] += share
        yield found


def check(seed):
    dice = random.Random(seed)
    scale, pity = dice.choice([1, 10]), dice.randint(70, 90)
    source = GAME.format(
        pity=pity, pick=PICKS[seed % len(PICKS)], rare=60 * scale, epic=510 * scale, common=9430 * scale,
        rare_step=dice.randint(1, 9 * scale), epic_step=dice.randint(50, 150 * scale),
    )
    exec(source, game := {})
    rows = rows_of(run_program(source, "--draws", SHORT_RUN))
    for reward in REWARDS:
        every, first = (list(chances_by_draw(game, reward, is_first_only)) for is_first_only in (False, True))
        if rows[reward][:3] != [str(every[0]), str(sum(every) / SHORT_RUN), str(sum(first))]:
            sys.exit(f"seed {seed}: {reward} has the wrong figures\n{source}")

    before = processor_time()
    rows = rows_of(run_program(source, "--draws", 2 * pity))
    seconds = processor_time() - before
    if rows["legendary"][-1] != f"by draw {pity}" or seconds > MOST_SECONDS:
        sys.exit(f"seed {seed}: {2 * pity} draws took {seconds:.0f} s, and gave {rows['legendary'][-1]}\n{source}")
    return round(seconds, 1)


print([check(seed) for seed in range(case_count(6))])
