import random

LEGENDARY_IN_1000 = 6
EPIC_IN_1000 = 51
SOFT_PITY = 73  # After this many misses, each draw adds 6% to the legendary's chance.

since_legendary = 0
since_epic = 0


def tier():
    roll = random.randrange(1000)
    legendary = LEGENDARY_IN_1000 + 60 * max(0, since_legendary + 1 - SOFT_PITY)
    if roll < legendary:
        return "legendary"
    if roll < legendary + EPIC_IN_1000 or since_epic >= 9:
        return "epic"
    return "common"


def drop():
    global since_legendary, since_epic
    reward = tier()
    since_legendary = 0 if reward == "legendary" else since_legendary + 1
    since_epic = 0 if reward == "epic" else since_epic + 1
    return reward
