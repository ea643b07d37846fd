"""Works out a drop function's odds by really running it, once for every sequence of random choices."""
from collections import defaultdict
from itertools import groupby

from harness import ScriptedRandom, require, rows_of

MOST_PATHS = 1500


def compare_with_python(source, draws, ran):
    """Requires the program's run to give Python's figures, and returns the case's kind. The code may raise."""
    paths = every_path(source, draws)
    if paths is None:
        return "too many paths for Python"
    expected = expected_rows(paths, draws)
    require(ran.returncode == 0 and rows_of(ran) == expected, source, expected, ran)
    return "compared"


def every_path(source, draws):
    """Returns each path's chance and rewards, or None if there are too many. The code may raise."""
    code = compile(source.replace("import random", ""), "game.py", "exec")
    paths, scripts = [], [[]]
    while scripts:
        dice = ScriptedRandom(scripts.pop())
        module = {"__name__": "game", "random": dice}
        exec(code, module)
        defaults = list(module["drop"].__defaults__ or [])
        rewards, counters = [], [0] * (module["drop"].__code__.co_argcount - len(defaults)) + defaults
        for _ in range(draws):
            reward, *counters = module["drop"](*counters)
            rewards.append(str(reward))
        paths.append((dice.chance, rewards))
        scripts += dice.untried
        if len(paths) > MOST_PATHS:
            return None
    return paths


def expected_rows(paths, draws):
    chances = defaultdict(lambda: [0, 0, 0])
    for chance, rewards in paths:
        for reward in set(rewards):
            chances[reward][0] += chance * (rewards[0] == reward)
            chances[reward][1] += chance * rewards.count(reward) / draws
            chances[reward][2] += chance

    rows = {"(unexplored)": ["0", "0"]}
    for reward, figures in chances.items():
        runs = (groupby(each != reward for each in rewards) for _, rewards in paths)
        dry_spell = max(sum(run) for groups in runs for _, run in groups)
        guarantee = "no"
        if all(reward in rewards for _, rewards in paths):
            guarantee = f"by draw {max(rewards.index(reward) for _, rewards in paths) + 1}"
        rows[reward] = [*map(str, figures), str(dry_spell), guarantee]
    return rows
