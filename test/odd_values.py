#!/usr/bin/env python3
"""Tries each operator and function on odd values. The built program, $PROGRAM, has to refuse whatever
Python raises an exception for, and otherwise give Python's answer, unless README.md gives a limit that rules it out.

It takes a sample of each form, and another of those that Python runs. An argument sets how many, and 1000 is all of them.
"""
import random
import re
import sys
import warnings
from collections import Counter
from pathlib import Path

from harness import case_count, rows_of, run_program

warnings.simplefilter("ignore")

VALUES = [
    "0", "1", "-3", "2", "True", "None", "0.5", "-0.0", "2.5", "'a'", "''", "'é日'", "1250", "2.675",
    "()", "(0, 1)", "(1, [2])", "([1], 2)",
    "[]", "[1, 2]", "[0, 0]", "[[1]]", "{}", "{0: 1, 1: 3}", "{0: 1, 1: 3}.keys()", "{0: 1, 1: 3}.values()",
    "{0: 1}.items()", "range(2)", "range(3, 0, -1)",
]

FORMS = [
    *(f"A {operator} B" for operator in "+ - * / // % ** == != < <= in".split()),
    *(f"{function}(A)" for function in "abs int len list tuple max min round sum - not".split()),
    *(f"random.{function}(A)" for function in "choice choices randrange getrandbits".split()),
    "A[B]", "min(A, B)", "max([A, B])", "list(zip(A, B))", "list(enumerate(A))", "A.get(B)", "list(range(A, B))",
    "list({A: 1, B: 2}.items())", "[x for x in A]", "random.randint(A, B)", "random.randrange(A, B)",
    "random.uniform(A, B) < 1", "random.choices(A, B)", "random.choices(A, k=B)", "random.choices([5, 6], A, k=B)",
    "random.choices([5, 6], A, cum_weights=B)", "round(A, B)", "round(ndigits=B, number=A)", "sum(A, B)",
    "sum((x for x in A), start=B)", "list(enumerate(A, B))", "list(enumerate(A, start=B))", "random.randint(b=B, a=A)",
    "random.randrange(A, stop=B)", "random.randrange(A, step=B)", "random.randrange(step=B, stop=9, start=A)",
    "random.randrange(stop=A)", "random.uniform(a=A, b=B) < 1", "random.choice(seq=A)", "random.getrandbits(k=A)",
    "sum(iterable=A)", "len(obj=A)",
]

# Each refusal of code that Python runs has to be one of these, and README.md has to have the words beside it.
LIMITS = {
    r"`(//|%|\*\*)` on a float|`%` on a string": "`//`, `%` and `**` are only for ints",
    "a negative power": "a power can't be negative",
    "a number this large": "has to fit in 64 bits",
    "`-` on .*view": "`-` is only for numbers",
    "a comparison of a (dict|dict's view|range) with|the order of a dict's view": "can't be compared with another",
    "a range as a key|a dict's view as a key": "A dict's key is",
    "a float in place of an int": "a float such as `2.0`",
    "a negative weight|as `cum_weights`": "Weights can't be negative, and `cum_weights`",
}
README = (Path(__file__).parent.parent / "README.md").read_text()


def answers_of(expression):
    """Returns None if Python raises."""
    random.seed(0)
    try:
        code = compile(expression, "game.py", "eval")
        return [eval(code) for _ in range(20)]
    except Exception:
        return None


def check(expression):
    """Returns what kind of case this was."""
    answers = answers_of(expression)
    source = f"import random\ndef drop():\n    found = {expression}\n"

    # The program can't compare a dict, a view, a set, a range, a complex number or a huge int.
    is_compared = answers and "random" not in expression and not re.search(r"{|dict|set|range|j|\d{30}", repr(answers))
    if is_compared:
        source += f"    return 'same' if found == {answers[0]!r} else 'different'\n"
    ran = run_program(source, "--draws", 1)

    # The message has to be about the expression, and not about the test's own comparison.
    if ran.returncode == 2:
        limits = [words for refusal, words in LIMITS.items() if re.search(refusal, ran.stderr) and words in README]
        if answers and "game.py:3: can't follow" in ran.stderr and limits or not answers and "game.py:3: " in ran.stderr:
            return "refused" if answers else "raises"
    elif ran.returncode == 0 and answers and (not is_compared or "same" in rows_of(ran)):
        return "followed"
    sys.exit(f"{source}\nPython gives {answers[0] if answers else 'an exception'}\n{ran.stdout}{ran.stderr}")


def check_rounding(dice):
    """Many of these numbers are ties, or the floats that are nearest to one."""
    lines = []
    for _ in range(500):
        whole = dice.randint(-9999, 9999)
        number = dice.choice([whole * 5, whole / 8, whole / 1000, dice.random() * 10.0 ** dice.randint(-320, 300)])
        digits = dice.choice([dice.randint(-4, 4), dice.randint(-330, 330)])
        lines.append(f"assert round({number!r}, {digits}) == {round(number, digits)!r}\n")
    ran = run_program("".join(lines) + "def drop(): pass", "--draws", 1)
    if ran.returncode != 0:
        sys.exit(ran.stderr)


count = case_count(10)
kinds, dice = Counter(), random.Random(0)
for form in FORMS:
    cases = sorted({form.replace("A", f"({a})").replace("B", f"({b})") for a in VALUES for b in VALUES})
    valid = [case for case in cases if answers_of(case)]
    for some in (cases, valid):
        kinds.update(map(check, dice.sample(some, min(count, len(some)))))
for _ in range(count):
    check_rounding(dice)
print(dict(kinds))
assert kinds["followed"] > 2 * kinds["refused"], "too much that Python accepts is refused"
