"""Works out a generated drop function's odds by really running it, on real ints and floats.

A draw is stopped at each turn of a `while`, and runs that have the same variables there are merged. So
the function's loops have to be in `drop` itself, and not inside a `for`.
"""
import random
import re
from bisect import bisect_left
from collections import Counter, namedtuple
from fractions import Fraction
from functools import cache

from harness import ScriptedRandom

UNITS = 2**53  # random.random() is one of this many floats
MOST_RUNS = 20_000
HANGS = ("(unexplored)", None)  # the reward and the next state of a draw that never ends

# `found` is the longest dry spell among finished draws, and `limit` counts those that hang too.
Odds = namedtuple("Odds", "first average at_least_once found limit sure_by")
Turn = namedtuple("Turn", "line variables")


class TooLarge(Exception):
    pass


class Stopped(Exception):
    pass


def fixed(unit, dice=random.Random()):
    """Returns CPython's own generator, with this as its next float."""
    dice.random = lambda: unit
    return dice


def edges_of(answer):
    """Returns where each run of units with one answer begins. No answer may come back after another."""
    edges = [0]
    while answer(edges[-1] / UNITS) != answer((UNITS - 1) / UNITS):
        same = answer(edges[-1] / UNITS)
        edges.append(bisect_left(range(UNITS), True, edges[-1], key=lambda unit: answer(unit / UNITS) != same))
    return edges


@cache
def choices_edges(size, weights, cum_weights):
    """Returns where the units that pick each index begin."""

    def index_at(unit):
        return fixed(unit).choices(range(size), weights, cum_weights=cum_weights)[0]

    return [(edge, index_at(edge / UNITS)) for edge in edges_of(index_at)]


class Dice(ScriptedRandom):
    """Its floats are one from each range that the code can tell apart."""

    def __init__(self, script, edges_between):
        super().__init__(script)
        self.edges_between = edges_between

    def pick_range(self, items, edges):
        return self.pick(items, [high - low for low, high in zip(edges, edges[1:] + [UNITS])])

    def random(self):
        return self.uniform(0, 1)

    def uniform(self, low, high):
        edges = self.edges_between(low, high)
        return self.pick_range([fixed(edge / UNITS).uniform(low, high) for edge in edges], edges)

    def getrandbits(self, bits):
        return self.randrange(2**bits)

    def choices(self, items, weights=None, cum_weights=None):
        found = choices_edges(len(items), weights and tuple(weights), cum_weights)
        return [self.pick_range([items[index] for _, index in found], [edge for edge, _ in found])]


class Model:
    """A state is the values of `pity`, `kept` and `luck`. The code only asks `lucky` about a float."""

    def __init__(self, source):
        self.runs, self.module, self.loops = 0, {}, set()
        self.draw, self.states, self.edges_between = cache(self.draw), cache(self.states), cache(self.edges_between)
        source = re.sub("while (.*):", lambda loop: f"while turn({loop.start()}, locals()) and ({loop[1]}):", source)
        self.code = compile(source.replace("import random", ""), "game.py", "exec")
        self.start = Counter()
        for dice, state in self.every_way(self.top_level):
            self.start[state] += dice.chance

    def edges_between(self, low, high):
        def answers(level):
            return lambda unit: self.module["lucky"](fixed(unit).uniform(low, high), level)

        return sorted({edge for level in range(3) for edge in edges_of(answers(level))})

    def top_level(self):
        exec(self.code, self.module)
        return 0, self.module["kept"], self.module["luck"]

    def every_way(self, run, script=()):
        """Returns the dice and the result of each run that begins with the choices in `script`."""
        ways, scripts = [], [list(script)]
        while scripts:
            self.runs += 1
            if self.runs > MOST_RUNS:
                raise TooLarge
            dice = self.module["random"] = Dice(scripts.pop(), self.edges_between)
            ways.append((dice, run()))
            scripts += dice.untried
        return ways

    def run(self, state, turns):
        """Makes a draw, and returns its reward and next state, or else the Turn after this many."""

        def turn(line, variables):
            nonlocal turns
            turns -= 1
            if turns < 0:
                raise Stopped(Turn(line, (*sorted(variables.items()), self.module["kept"], self.module["luck"])))
            return True

        self.module.update(turn=turn, kept=state[1], luck=state[2])
        try:
            reward, pity = self.module["drop"](state[0])
        except Stopped as stopped:
            return stopped.args[0]
        return "(nothing)" if reward is None else str(reward), (pity, self.module["kept"], self.module["luck"])

    def draw(self, state):
        """Returns the chance of each reward and next state."""
        if state is None:
            return {HANGS: 1}
        entry = Turn(None, None)
        onward, waiting = {entry: Counter()}, [(entry, [], 1, 0)]
        for node, script, chance, turns in waiting:
            for dice, end in self.every_way(lambda: self.run(state, turns), script):
                onward[node][end] += dice.chance / chance
                if isinstance(end, Turn) and end not in onward:
                    onward[end] = Counter()
                    waiting.append((end, dice.made, dice.chance, turns + 1))

        # Each Turn has an equation, which is solved and put into the others.
        for node in list(onward)[:0:-1]:
            row = onward.pop(node)
            back = row.pop(node, 0)
            if back:
                self.loops.add(state)
            solved = {end: chance / (1 - back) for end, chance in row.items()} or {HANGS: 1}
            for other in onward.values():
                if through := other.pop(node, 0):
                    other.update({end: through * chance for end, chance in solved.items()})
        return onward[entry]

    def states(self, done):
        """Returns the chance of each state after this many draws."""
        if done == 0:
            return self.start
        after = Counter()
        for _, state, chance in self.moves(self.states(done - 1)):
            after[state] += chance
        return after

    def moves(self, states):
        return [(*end, before * chance) for state, before in states.items() for end, chance in self.draw(state).items()]

    def reached(self, draws):
        return {state for done in range(draws) for state in self.states(done)}

    def rewards(self, draws):
        return {reward for state in self.reached(draws) for reward, _ in self.draw(state)} - {HANGS[0]}

    def can_loop(self, draws):
        return any(self.draw(state) and state in self.loops for state in self.reached(draws))

    def unexplored(self, draws):
        return self.odds(HANGS[0], draws)[:2]

    def odds(self, reward, draws):
        chances = [
            sum(chance for given, _, chance in self.moves(self.states(done)) if given == reward) for done in range(draws)
        ]
        waiting, spells, found, limit, sure_by = self.start, {(state, 0) for state in self.start}, 0, 0, None
        at_least_once = 0
        for number in range(1, draws + 1):
            moves, waiting = self.moves(waiting), Counter()
            for given, state, chance in moves:
                if given == reward:
                    at_least_once += chance
                else:
                    waiting[state] += chance
            if not waiting:
                sure_by = sure_by or number

            spells = {
                (after, 0 if given == reward else spell + 1) for state, spell in spells for given, after in self.draw(state)
            }
            found = max([found, *(spell for state, spell in spells if state)])
            limit = max([limit, *(spell for _, spell in spells)])
        return Odds(chances[0], Fraction(sum(chances), draws), at_least_once, found, limit, sure_by)
