// Which of the game's code is followed, and which is refused.
import server/scenarios { run_command }
import ../main { printed, refused, with_game }

test "neither the main block nor a function that no draw calls is followed" with scenarios {
  source = """
    import random

    RATE = 25

    def save(rewards):
        with open("rewards.txt", "w") as file:
            file.write(", ".join(sorted(rewards)))

    def drop():
        return "gem" if random.uniform(0, 100) < RATE else "coal"

    if __name__ == "__main__":
        RATE = 100
        save([drop()])
    """
  with_game(source, () => {
    expect run_command("game.py --draws 2") == printed("""
      Odds over 2 draws

      Reward        First draw  Average  At least once  Longest dry spell  Guaranteed
      gem                  25%      25%         43.75%                  2  no
      coal                 75%      75%         93.75%                  2  no
      (unexplored)          0%       0%
      """)
  })
}

test "strings, digits, starts and keywords are followed" with scenarios {
  source = """
    import random

    print("=" * 20)
    BAG = sum([["gem"], ["gold", "gold"]], ["coal"])

    def drop():
        if random.random() < round(0.126, 2):
            return "*" * len("gem")
        roll = random.randint(a=1, b=4)
        for place, item in enumerate(BAG, 1):
            if place == roll:
                return item[0] + item[-1]
    """
  with_game(source, () => {
    expect run_command("game.py --draws 2") == printed("""
      Odds over 2 draws

      Reward        First draw    Average  At least once  Longest dry spell  Guaranteed
      ***            ~13.0000%  ~13.0000%      ~24.3100%                  2  no
      cl             ~21.7500%  ~21.7500%      ~38.7694%                  2  no
      gm             ~21.7500%  ~21.7500%      ~38.7694%                  2  no
      gd             ~43.5000%  ~43.5000%      ~68.0775%                  2  no
      (unexplored)          0%         0%
      """)
  })
}

test "arguments by keyword are worked out in the order that they're written" with scenarios {
  source = """
    import random

    taken = 0

    def take():
        global taken
        taken += 1
        return taken

    def drop():
        bonus = random.randrange(step=take(), start=take(), stop=take() + 1)
        picks = random.choices(k=take() - 2, cum_weights=[1, take() - 1], population=[0, 10])
        return sum(picks, start=bonus)
    """
  with_game(source, () => {
    expect run_command("game.py --draws 1 --exact") == printed("""
      Odds over 1 draw

      Reward        First draw  Average  At least once  Longest dry spell  Guaranteed
      2                   1/32     1/32           1/32                  1  no
      3                   1/32     1/32           1/32                  1  no
      12                  3/16     3/16           3/16                  1  no
      13                  3/16     3/16           3/16                  1  no
      22                  9/32     9/32           9/32                  1  no
      23                  9/32     9/32           9/32                  1  no
      (unexplored)           0        0
      """)
  })
}

test "a banner whose whole weights follow two counters gets its odds" with scenarios {
  source = """
    import random
    since_legendary = 0
    since_epic = 0
    def drop():
        global since_legendary, since_epic
        weights = [60 + 7 * since_legendary, 510 + 100 * since_epic, 9430]
        reward = random.choices(["legendary", "epic", "common"], weights)[0]
        if since_legendary == 89:
            reward = "legendary"
        elif since_epic == 9 and reward == "common":
            reward = "epic"
        since_legendary = 0 if reward == "legendary" else since_legendary + 1
        since_epic = since_epic + 1 if reward == "common" else 0
        return reward
    """
  with_game(source, () => {
    expect run_command("game.py --draws 20") == printed("""
      Odds over 20 draws

      Reward        First draw    Average  At least once  Longest dry spell  Guaranteed
      legendary           0.6%   ~1.1636%      ~21.6468%                 20  no
      epic                5.1%  ~11.8763%      ~99.8916%                 20  no
      common             94.3%  ~86.9602%      >99.9999%                 20  no
      (unexplored)          0%         0%
      """)
  })
}

test "a huge list is refused with its line" with scenarios {
  source = """
    import random
    BAG = ["coal"] * 10**12 + ["gem"]

    def drop():
        return random.choice(BAG)
    """
  with_game(source, () => {
    expect run_command("game.py --draws 1")
      == refused("game.py:2: can't follow a list, tuple or string of more than 10,000,000 items")
  })
}
