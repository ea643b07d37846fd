#!/usr/bin/env python3
"""Tries each way of building a collection, and of using a range, at sizes around the limit and far beyond it.

The built program, $PROGRAM, has to refuse a list, tuple or string of more than 10,000,000 items at its line,
and follow the rest. Python checks each form at a small size.
"""
import sys

from harness import rows_of, run_program

LIMIT, SMALL = 10_000_000, 1000

# Each has SIZE items.
BUILT = [
    "[0] * SIZE", "SIZE * (1,)", "[0] * (SIZE // 2) + [1] * (SIZE - SIZE // 2)", "(0,) * (SIZE - 1) + (1,)",
    "list(range(SIZE))", "tuple(range(SIZE, 0, -1))", "[0 for _ in range(SIZE)]", "tuple(0 for _ in range(SIZE))",
    "[0 for count in (1, SIZE - 1) for _ in range(count)]", "[0 for n in range(SIZE + 1) if n]",
    "[0 for n in range(0, SIZE, 300) for _ in range(min(300, SIZE - n))]", "'=' * SIZE", "SIZE * 'é'",
    "sum([[0] * (SIZE // 2), [1]], [2] * (SIZE - SIZE // 2 - 1))",
]

# So have these, which would take too long at the limit itself.
SLOWLY_BUILT = [
    "list(enumerate(range(SIZE)))", "tuple(zip(range(SIZE), range(2 * SIZE)))", "random.choices([1, 2], k=SIZE)",
    "[random.randint(1, 6) for _ in range(SIZE)]", "random.choices(range(SIZE), range(SIZE)) * SIZE",
]

# This leaves SIZE characters, of two bytes each, in `text`.
TEXT = """\
text, piece, left = '', 'é', SIZE
while left:
    text += piece if left % 2 else ''
    left //= 2
    piece += piece if left else ''
"""

# Each is true, and builds nothing large.
UNBUILT = [
    "len(range(SIZE)) == SIZE", "range(SIZE)[-1] == SIZE - 1", "[] * SIZE == []", "'' * SIZE == ''",
    "random.randrange(SIZE) in range(SIZE)",
    "5.0 in range(SIZE)", "0.5 not in range(SIZE)", "-1.0 not in range(SIZE)", "1e300 not in range(SIZE)",
    "'gem' not in range(SIZE)", "None not in range(SIZE)",
    "max(range(SIZE)) == SIZE - 1", "min(range(SIZE, 0, -1)) == 1", "sum(range(-SIZE, SIZE + 3, 2)) == SIZE + 2",
    "max(enumerate(range(0, -SIZE, -1))) == (SIZE - 1, 1 - SIZE)", "list(zip(range(SIZE), [7])) == [(0, 7)]",
    "third(range(SIZE)) == 2", "third_pair(range(SIZE)) == (2, (2, 2))",
    "random.choices(range(2), cum_weights=range(0, 2 * SIZE, SIZE)) == [1]",
]
HELPERS = """\
def third(items):
    for item in items:
        if item == 2:
            return item
def third_pair(items):
    for pair in enumerate(zip(items, items)):
        if pair[0] == 2:
            return pair
"""

# A path of these is cut off by --max-states, as a long loop's is, but there's nothing to refuse.
UNFINISHED = [
    "random.choice(range(SIZE))", "random.choices(range(SIZE))[0]", "sum(1 for _ in range(SIZE))",
    "random.choices(range(SIZE), cum_weights=range(1, SIZE + 1))[0]", "len([n for n in range(SIZE) if n < 3])",
]


def game(code, size):
    return "import random\n" + code.replace("SIZE", str(size)) + "\ndef drop(): return 'yes' if found else 'no'\n"


def check(code, size, is_right, *options):
    exec(game(code, SMALL), module := {})
    assert module["found"], f"Python disagrees with:\n{code}"
    ran = run_program(game(code, size), "--draws", 1, *options)
    if not is_right(ran):
        sys.exit(f"{game(code, size)}\nexited with {ran.returncode}\n{ran.stdout}{ran.stderr[:300]}")


def is_followed(ran):
    return ran.returncode == 0 and set(rows_of(ran)) == {"yes", "(unexplored)"} and rows_of(ran)["yes"][0] == "1"


def is_cut_off(ran):
    return ran.returncode == 0 and "--max-states" in ran.stdout


def refused_at(line):
    message = f"odds: game.py:{line}: can't follow a list, tuple or string of more than 10,000,000 items\n"
    return lambda ran: (ran.returncode, ran.stdout, ran.stderr) == (2, "", message)


for form in BUILT + SLOWLY_BUILT:
    for size in (10**12, LIMIT + 1):
        check(f"found = len({form}) == SIZE", size, refused_at(2))
for form in BUILT:
    check(f"found = len({form}) == SIZE", LIMIT, is_followed)

check(TEXT + "found = text", LIMIT, is_followed)
check(TEXT + "found = text", LIMIT + 1, refused_at(4))
check(TEXT + "found = text", 2**40, refused_at(6))
check(f"found = '{'x' * (LIMIT + 1)}'", 0, refused_at(2))

for form in UNBUILT:
    check(f"{HELPERS}found = {form}", 10**12, is_followed)
for form in UNFINISHED:
    check(f"found = {form} >= 0", 10**12, is_cut_off, "--max-states", 100)
