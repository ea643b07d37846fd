"""What the scripts that compare the built program with Python have in common."""
import os
import random
import re
import resource
import subprocess
import sys
from collections import Counter
from fractions import Fraction


class ScriptedRandom:
    """Stands in for the random module. It makes the choices in `script`, and then always the first."""

    def __init__(self, script):
        self.script, self.made, self.untried, self.chance = script, [], [], Fraction(1)

    def pick(self, items, weights=None):
        weights = list(weights or [1] * len(items))
        possible = [index for index, weight in enumerate(weights) if weight]
        if len(self.made) < len(self.script):
            index = self.script[len(self.made)]
        else:
            index = possible[0]
            self.untried += [self.made + [other] for other in possible[1:]]
        self.made.append(index)
        self.chance *= Fraction(weights[index], sum(weights))
        return items[index]

    def randint(self, low, high):
        return self.pick(range(low, high + 1))

    def randrange(self, *bounds):
        return self.pick(range(*bounds))

    def choice(self, items):
        return self.pick(items)

    def choices(self, items, weights, k=1):
        return [self.pick(items, weights) for _ in range(k)]

    def random(self):
        """The generated code only asks which quarter this is in."""
        return self.pick([0.125, 0.375, 0.625, 0.875])


class Writer:
    """Writes drop functions by filling in templates at random."""

    def __init__(self, templates, seed):
        self.templates, self.dice = templates, random.Random(seed)

    def fill(self, name, depth=0):
        options = self.templates[name]
        template = self.dice.choice(options if depth < 4 else options[:4])
        return "\n".join(self.fill_line(line, depth) for line in template.split("\n"))

    def fill_line(self, line, depth):
        indent = re.match(" *", line).group()
        filled = re.sub("|".join(self.templates), lambda name: self.fill(name.group(), depth + 1), line)
        return filled.replace("\n", "\n" + indent)


def run_program(source, *arguments):
    with open("game.py", "w") as file:
        file.write(source)
    command = [os.environ["PROGRAM"], "game.py", "--exact", *map(str, arguments)]
    return subprocess.run(command, capture_output=True, text=True)


def require(is_right, source, expected, ran):
    """Ends the script unless the program's run on this source was right."""
    if not is_right:
        sys.exit(f"{source}\nexpected {expected}\nexited with {ran.returncode}\n{ran.stdout}{ran.stderr}")


def case_count(usual):
    """Returns how many cases to try, which the script's argument can change."""
    return int(sys.argv[1]) if sys.argv[1:] else usual


def try_seeds(count, *checks):
    """Gives each check that many seeds. It returns its case's kind, or a list of them, and this counts those."""
    kinds = Counter()
    for check in checks:
        for seed in range(count):
            try:
                found = check(seed)
            except SystemExit as failure:
                sys.exit(f"{check.__name__}, seed {seed}:\n{failure}")
            kinds.update(found if isinstance(found, list) else [found])
    print(dict(kinds))
    return kinds


def processor_time():
    """Returns the seconds that the program's runs have taken so far."""
    usage = resource.getrusage(resource.RUSAGE_CHILDREN)
    return usage.ru_utime + usage.ru_stime


def rows_of(ran, table=0):
    """Returns the cells of the report's first table by reward, or of its second by group."""
    lines = "".join(ran.stdout.split("\n\n")[1 + table : 2 + table]).splitlines()[1:]
    return {row[0]: row[1:] for row in (re.split("  +", line) for line in lines)}
