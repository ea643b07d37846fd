#!/usr/bin/env python3
"""Tries the built program, $PROGRAM, on generated games that log. An argument sets how many.

A game whose log lines only name variables and literals has to get the very report that it gets without them,
however tight the limits. One whose log lines roll, change counters or raise has to get what Python gives. One
with a line that isn't allowed has to be refused there. No output may ever hold a message.
"""
import contextlib
import io
import logging
import re

from harness import Writer, case_count, require, run_program, try_seeds
from paths import compare_with_python

logging.disable()

GAME = """\
import random
import logging
from logging import error as complain
log = logging.getLogger(__name__)
gold, kept, roll, luck, pity = 0, random.randint(0, 1), 1, 0.5, 0
LOG
def earn(amount):
    global gold
    gold += amount
    return gold
def flip():
    global kept
    kept = 1 - kept
    return kept
def pick(roll, luck):
    LOG
    choice = random.randint(0, 1)
    LOG
    return choice
def drop(pity):
    roll = random.randint(1, SIDES)
    luck = random.random()
    LOG
    STEP
    STEP
    LOG
    return REWARD, min(pity + 1, 3)
"""

SHARED = {
    "CALL": ["print", "print", "log.info", "logging.debug", "complain"],
    "LOG": ["CALL(ARGUMENT) #", "CALL('secret %d', ARGUMENT, ARGUMENT) #"],
    "ARGUMENT": ["VALUE", "VALUE", 'f"secret { VALUE } and { VALUE }"'],
    "VARIABLE": ["gold", "kept", "roll", "luck", "pity"],
    "STEP": [
        "earn(random.randint(1, SIDES))", "pity += pick(1, 2)", "if roll == 1:\n    LOG\n    return 'gem', 0",
        "if luck < 0.25:\n    pity = 0\nelse:\n    LOG", "pity += [0, 1][roll % 2 if roll < 4 else 0]\nLOG",
        "for _ in range(TURNS):\n    LOG",
    ],
    "REWARD": ["pity", "'gem' if pick(0, 0) else kept", "'gem' if roll == pity else 'coal'"],
    "GAME": [GAME],
}

PLAIN = {
    **SHARED,
    "SIDES": ["6", "10**9"],
    "TURNS": ["7", "40"],
    "VALUE": ["VARIABLE"] * 4 + ["'secret'", "None", "(VALUE, VALUE)", "[VALUE]", "{'secret': VALUE}"],
    "STEP": SHARED["STEP"] + [
        "while random.randint(0, 1):\n    LOG", "if random.randint(0, 2) == 0:\n    LOG\n    return drop(pity)",
        "tries = 0\nwhile random.randint(0, 1):\n    tries += 1\n    CALL(tries) #",
    ],
}

WORKED_OUT = {
    **SHARED,
    "SIDES": ["1", "2"],
    "TURNS": ["1", "2"],
    "NUMBER": ["gold", "kept", "roll", "pity", "earn(1)", "flip()", "random.randint(0, 1)", "(NUMBER + NUMBER)"],
    "VALUE": [
        "VARIABLE", "NUMBER", "NUMBER", "NUMBER - 0.5", "NUMBER * 2", "luck * 100", "(VALUE, VALUE)", "{NUMBER: NUMBER}",
        "'secret' if NUMBER else gold", "[gold + n for n in (1, 2)]", "NUMBER % 2", "max(NUMBER, 1)",
    ] * 3 + ["6 // NUMBER", "[0, 1][NUMBER]", "'secret' + NUMBER", "{[]: 1}"],
}

NOT_ALLOWED = [
    "print('secret', end='secret')", "log.info('secret', **{'secret': 1})", "print(*['secret'])", "print(b'secret')",
    "print(f'secret {roll!r}')", "print(f'secret {roll:secret}')", "print(f'secret {roll >> 1}')", "print({'secret'})",
    "text = f'secret {roll}'", "pick(f'secret {roll}', 1)", "print(f'''secret\\n{roll}''' * 2)", "print('secret'[1:])",
    "print('secret %d' % roll)", "print('secret {}'.format(roll))", "print(f'secret \\ud800')", "log.warn('secret')",
    "later = lambda: print('secret')", "roll = complain('secret')", "(roll := print('secret'))", "del log['secret']",
    "assert not roll, log.error('secret')", "raise ValueError(f'secret {roll}')", "log.secrets['secret'] = 1",
]


def run(source, *arguments):
    ran = run_program(source, *arguments)
    require(not re.search(r"secret\b", ran.stdout + ran.stderr), source, "no message", ran)
    return ran


def check_plain(seed):
    source = Writer(PLAIN, seed).fill("GAME")
    limits = "--draws", 6, "--max-states", 4 + seed % 17, "--max-rolls", 4 + seed % 7
    ran, expected = run(source, *limits), run(re.sub(r"\S.* #", "pass", source), *limits)
    require((ran.returncode, ran.stdout) == (0, expected.stdout), source, expected.stdout, ran)
    return "out of states" if "--max-states" in ran.stdout else "plain"


def check_worked_out(seed):
    source, draws = Writer(WORKED_OUT, seed).fill("GAME"), 1 + seed % 2
    ran = run(source, "--draws", draws)
    try:
        with contextlib.redirect_stdout(io.StringIO()):
            return compare_with_python(source, draws, ran)
    except (ZeroDivisionError, IndexError, TypeError) as error:
        require(ran.returncode == 2, source, repr(error), ran)
        return "raises"


for line in NOT_ALLOWED:
    source = GAME.replace("STEP", line, 1)
    source = re.sub("LOG|STEP|REWARD|SIDES", "1", source)
    ran = run(source)
    require(ran.returncode == 2 and ran.stderr.startswith("odds: game.py:24: "), source, "a refusal", ran)

count = case_count(100)
kinds = try_seeds(count, check_plain, check_worked_out)
assert all(kinds[kind] > count / 10 for kind in ("plain", "out of states", "raises", "compared")), "a kind of case is rare"
