"""Works out a generated drop function's odds by really running it, on real ints and floats.

A draw is stopped at each turn of a `while` and each call of `drop`, and runs that have the same variables
there are merged. So the loops have to be in `drop` itself and not inside a `for`, and it can only call
itself as `return drop(...)`. The variable `tries` is left out, so nothing may depend on it.
"""
import random
import re
import sys
from bisect import bisect_left
from collections import Counter, namedtuple
from fractions import Fraction
from functools import cache

from harness import ScriptedRandom

sys.set_int_max_str_digits(0)

UNITS = 2**53  # random.random() is one of this many floats
MOST_RUNS = 20_000
HANGS = ("(unexplored)", None)  # the reward and the next state of a draw that never ends

# Every variable stays in a small range, so that Python can visit each state.
TEMPLATES = {
    "VARIABLE": ["a", "b", "pity", "kept"],
    "STORE": ["a", "a", "b", "kept"],
    "SMALL": ["0", "1", "2", "3"],
    "ORDER": ["<", "<=", ">", ">=", "==", "!="],
    "SIDE": ["<", "<=", ">", ">="],
    "ODDS": ["0.006", "0.1", "0.3", "1 / 3", "0.5", "0.7 + 0.2 + 0.1", "0.9999", "1e-17"],
    "WEIGHT": ["0.1", "0.7", "0.006", "2", "1e-9", "33.3", "0.0"],
    "QUESTION": [
        "unit SIDE ODDS", "ODDS SIDE unit", "unit * 100 SIDE 33.3", "1 - unit SIDE ODDS", "unit / 3 SIDE 0.1",
        "unit < 0.1 + 0.3 * level", "int(unit * 3) > level", "round(unit * 2.6) >= 2", "0.1 + unit - 0.3 SIDE 0.4",
        "unit + 1000 - 999 SIDE 1.3",
    ],
    "ROLL": [
        "random.randint(0, 2)", "random.getrandbits(1)", "random.randrange(3, 0, -2)", "random.choice([0, 3, 3])",
        "random.choices([0, 1, 2], [WEIGHT, 0.2, WEIGHT])[0]", "random.choices((2, 0, 1), cum_weights=(0.1, 0.3, 1.1))[0]",
        "random.choices([0, 1], [VARIABLE * 0.1, 0.25])[0]", "wins(VARIABLE % 3, ROLL)",
    ],
    "NUMBER": [
        "VARIABLE", "SMALL", "ROLL", "ROLL", "(NUMBER + NUMBER) % 3", "(NUMBER if TEST else NUMBER)", "max(NUMBER, NUMBER)",
    ],
    "FLOAT": ["unit", "luck", "random.random()", "random.random()", "random.uniform(-0.3, 1.7)"],
    "TEST": [
        "VARIABLE ORDER SMALL", "lucky(FLOAT, pity % 3)", "NUMBER ORDER NUMBER", "ROLL ORDER VARIABLE",
        "(TEST and TEST)", "(TEST or TEST)", "VARIABLE + ROLL ORDER 2",
    ],
    "STEP": [
        "STORE = NUMBER", "STORE = ROLL", "a = b = ROLL", "unit = random.random()", "luck = FLOAT",
        "if TEST:\n    STEP\nelse:\n    STEP", "if TEST:\n    return 'gem', 0", "if TEST:\n    return None, pity",
        "while TEST:\n    STEP", "while a == b:\n    a = ROLL", "while lucky(unit, 1):\n    unit = random.random()",
        "while True:\n    STEP\n    if ROLL:\n        break",
    ],
    "PITY": ["if pity >= SMALL:", "if pity == 4:", "if pity >= 5:", "if pity >= 2 and TEST:"],
    "MAYBE": ["SMALL", "SMALL", "random.randint(0, 1)"],
    "START": ["0.05", "0.6", "random.random()"],
    "MODULE": [
        "import random\ndef lucky(unit, level):\n    return QUESTION\n"
        "kept = MAYBE\nluck = START\n"
        "def wins(depth, stored):\n"
        "    if depth == 0:\n        return 0\n"
        "    return wins(depth - 1, stored) + (stored == random.getrandbits(1))\n"
        "def drop(pity):\n    global kept, luck\n    a, b, unit = MAYBE, 1, 0.2\n"
        "    PITY\n        return 'gem', 0\n"
        "    STEP\n    STEP\n    STEP\n    return 'gem' if TEST else VARIABLE % 2, min(pity + 1, 5)\n"
    ],
}


# `found` is the longest dry spell among finished draws, and `limit` counts those that hang too.
Odds = namedtuple("Odds", "first average at_least_once found limit sure_by")
Turn = namedtuple("Turn", "line variables")


class TooLarge(Exception):
    pass


class Stopped(Exception):
    pass


def fixed(unit, dice=random.Random()):
    """Returns CPython's own generator, with this as its next float."""
    dice.random = lambda: unit
    return dice


def edges_of(answer):
    """Returns where each run of units with one answer begins. No answer may come back after another."""
    edges = [0]
    while answer(edges[-1] / UNITS) != answer((UNITS - 1) / UNITS):
        same = answer(edges[-1] / UNITS)
        edges.append(bisect_left(range(UNITS), True, edges[-1], key=lambda unit: answer(unit / UNITS) != same))
    return edges


@cache
def choices_edges(size, weights, cum_weights):
    """Returns where the units that pick each index begin."""

    def index_at(unit):
        return fixed(unit).choices(range(size), weights, cum_weights=cum_weights)[0]

    return [(edge, index_at(edge / UNITS)) for edge in edges_of(index_at)]


class Dice(ScriptedRandom):
    """Its floats are one from each range that the code can tell apart."""

    def __init__(self, script, edges_between):
        super().__init__(script)
        self.edges_between = edges_between

    def pick_range(self, items, edges):
        return self.pick(items, [high - low for low, high in zip(edges, edges[1:] + [UNITS])])

    def random(self):
        return self.uniform(0, 1)

    def uniform(self, low, high):
        edges = self.edges_between(low, high)
        return self.pick_range([fixed(edge / UNITS).uniform(low, high) for edge in edges], edges)

    def getrandbits(self, bits):
        return self.randrange(2**bits)

    def choices(self, items, weights=None, cum_weights=None):
        found = choices_edges(len(items), weights and tuple(weights), cum_weights)
        return [self.pick_range([items[index] for _, index in found], [edge for edge, _ in found])]


class Model:
    """A state is the values of `pity`, `kept` and `luck`. The code only asks `lucky` about a float."""

    def __init__(self, source):
        self.runs, self.module, self.loops = 0, {}, set()
        self.draw, self.states, self.edges_between = cache(self.draw), cache(self.states), cache(self.edges_between)
        source = re.sub("while (.*):", lambda loop: f"while turn({loop.start()}, locals()) and ({loop[1]}):", source)
        source = source.replace("def drop(pity):\n", "def drop(pity):\n    turn(0, locals())\n")
        self.code = compile(source.replace("import random", ""), "game.py", "exec")
        self.start = Counter()
        for dice, state in self.every_way(self.top_level):
            self.start[state] += dice.chance

    def edges_between(self, low, high):
        def answers(level):
            return lambda unit: self.module["lucky"](fixed(unit).uniform(low, high), level)

        return sorted({edge for level in range(3) for edge in edges_of(answers(level))})

    def top_level(self):
        exec(self.code, self.module)
        return 0, self.module["kept"], self.module["luck"]

    def every_way(self, run, script=()):
        """Returns the dice and the result of each run that begins with the choices in `script`."""
        ways, scripts = [], [list(script)]
        while scripts:
            self.runs += 1
            if self.runs > MOST_RUNS:
                raise TooLarge
            dice = self.module["random"] = Dice(scripts.pop(), self.edges_between)
            ways.append((dice, run()))
            scripts += dice.untried
        return ways

    def run(self, state, turns):
        """Makes a draw, and returns its reward and next state, or else the Turn after this many."""

        def turn(line, variables):
            nonlocal turns
            turns -= 1
            if turns < 0:
                locals_ = sorted(item for item in variables.items() if item[0] != "tries")
                raise Stopped(Turn(line, (*locals_, self.module["kept"], self.module["luck"])))
            return True

        self.module.update(turn=turn, kept=state[1], luck=state[2])
        try:
            reward, pity = self.module["drop"](state[0])
        except Stopped as stopped:
            return stopped.args[0]
        return "(nothing)" if reward is None else str(reward), (pity, self.module["kept"], self.module["luck"])

    def draw(self, state):
        """Returns the chance of each reward and next state."""
        if state is None:
            return {HANGS: 1}
        entry = Turn(None, None)
        onward, waiting = {entry: Counter()}, [(entry, [], 1, 0)]
        for node, script, chance, turns in waiting:
            for dice, end in self.every_way(lambda: self.run(state, turns), script):
                onward[node][end] += dice.chance / chance
                if isinstance(end, Turn) and end not in onward:
                    onward[end] = Counter()
                    waiting.append((end, dice.made, dice.chance, turns + 1))

        # Each Turn has an equation, which is solved and put into the others.
        for node in list(onward)[:0:-1]:
            row = onward.pop(node)
            back = row.pop(node, 0)
            if back:
                self.loops.add(state)
            solved = {end: chance / (1 - back) for end, chance in row.items()} or {HANGS: 1}
            for other in onward.values():
                if through := other.pop(node, 0):
                    other.update({end: through * chance for end, chance in solved.items()})
        return onward[entry]

    def states(self, done):
        """Returns the chance of each state after this many draws."""
        if done == 0:
            return self.start
        after = Counter()
        for _, state, chance in self.moves(self.states(done - 1)):
            after[state] += chance
        return after

    def moves(self, states):
        return [(*end, before * chance) for state, before in states.items() for end, chance in self.draw(state).items()]

    def reached(self, draws):
        return {state for done in range(draws) for state in self.states(done)}

    def rewards(self, draws):
        return {reward for state in self.reached(draws) for reward, _ in self.draw(state)} - {HANGS[0]}

    def can_loop(self, draws):
        return any(self.draw(state) and state in self.loops for state in self.reached(draws))

    def unexplored(self, draws):
        return self.odds(HANGS[0], draws)[:2]

    def can_stall(self, reward, draws):
        """Says whether a player who hasn't had the reward can reroll forever within this many draws."""
        waiting = set(self.start)
        for _ in range(draws):
            if any(self.draw(state) and state in self.loops for state in waiting):
                return True
            waiting = {after for state in waiting for given, after in self.draw(state) if given != reward}
        return False

    def odds(self, reward, draws):
        chances = [
            sum(chance for given, _, chance in self.moves(self.states(done)) if given == reward) for done in range(draws)
        ]
        waiting, spells, found, limit, sure_by = self.start, {(state, 0) for state in self.start}, 0, 0, None
        at_least_once = 0
        for number in range(1, draws + 1):
            moves, waiting = self.moves(waiting), Counter()
            for given, state, chance in moves:
                if given == reward:
                    at_least_once += chance
                else:
                    waiting[state] += chance
            if not waiting:
                sure_by = sure_by or number

            spells = {
                (after, 0 if given == reward else spell + 1) for state, spell in spells for given, after in self.draw(state)
            }
            found = max([found, *(spell for state, spell in spells if state)])
            limit = max([limit, *(spell for _, spell in spells)])
        return Odds(chances[0], Fraction(sum(chances), draws), at_least_once, found, limit, sure_by)
