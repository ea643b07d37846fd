#!/usr/bin/env python3
"""Tries each operator and function on odd values. The built program, $PROGRAM, has to refuse whatever
Python raises an exception for, and otherwise either refuse it or give Python's answer.

It takes a sample of each form. An argument sets how many, and 1000 is all of them.
"""
import random
import re
import sys
import warnings
from collections import Counter

from harness import rows_of, run_program

warnings.simplefilter("ignore")

VALUES = [
    "0", "1", "-3", "2", "True", "None", "0.5", "-0.0", "2.5", "'a'", "''", "()", "(0, 1)", "(1, [2])", "([1], 2)",
    "[]", "[1, 2]", "[0, 0]", "[[1]]", "{}", "{0: 1, 1: 3}", "{0: 1, 1: 3}.keys()", "{0: 1, 1: 3}.values()",
    "{0: 1}.items()", "range(2)", "range(3, 0, -1)",
]

FORMS = [
    *(f"A {operator} B" for operator in "+ - * / // % ** == != < <= in".split()),
    *(f"{function}(A)" for function in "abs int len list tuple max min round sum - not".split()),
    *(f"random.{function}(A)" for function in "choice choices randrange getrandbits".split()),
    "A[B]", "min(A, B)", "max([A, B])", "list(zip(A, B))", "list(enumerate(A))", "A.get(B)", "list(range(A, B))",
    "list({A: 1, B: 2}.items())", "[x for x in A]", "random.randint(A, B)", "random.randrange(A, B)",
    "random.uniform(A, B) < 1", "random.choices(A, B)", "random.choices(A, k=B)", "random.choices([5, 6], A, k=B)",
    "random.choices([5, 6], A, cum_weights=B)",
]


def check(expression):
    """Returns what kind of case this was."""
    random.seed(0)
    try:
        answers = [eval(expression) for _ in range(20)]
    except Exception:
        answers = None

    source = f"import random\ndef drop():\n    found = {expression}\n"

    # The program can't compare a dict, a view, a set, a range or a complex number.
    is_compared = answers and "random" not in expression and not re.search("{|dict|set|range|j", repr(answers))
    if is_compared:
        source += f"    return 'same' if found == {answers[0]!r} else 'different'\n"
    ran = run_program(source, "--draws", 1)

    # The message has to be about the expression, and not about the test's own comparison.
    if ran.returncode == 2:
        if answers and "game.py:3: can't follow" in ran.stderr or not answers and "game.py:3: " in ran.stderr:
            return "refused" if answers else "raises"
    elif ran.returncode == 0 and answers and (not is_compared or "same" in rows_of(ran)):
        return "followed"
    sys.exit(f"{source}\nPython gives {answers[0] if answers else 'an exception'}\n{ran.stdout}{ran.stderr}")


count = int(sys.argv[1]) if sys.argv[1:] else 10
kinds, dice = Counter(), random.Random(0)
for form in FORMS:
    cases = sorted({form.replace("A", f"({a})").replace("B", f"({b})") for a in VALUES for b in VALUES})
    kinds.update(map(check, dice.sample(cases, min(count, len(cases)))))
print(dict(kinds))
assert kinds["followed"] > 2 * kinds["refused"], "too much that Python accepts is refused"
