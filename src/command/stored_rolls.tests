// Rolls that a game keeps in collections, parameters and defaults.
import server/scenarios { run_command }
import ../main { printed, with_game }

test "two rolls on one line get the odds that they do on two" with scenarios {
  source = """
    import random

    def drop(misses):
        tier, coin = random.randint(1, 1000), random.randint(1, 1000)
        if misses == 89 or tier <= 6:
            return "featured" if coin <= 400 else "standard", 0
        return "common", misses + 1
    """
  with_game(source, () => {
    expect run_command("game.py --draws 180") == printed("""
      Odds over 180 draws

      Reward        First draw    Average  At least once  Longest dry spell  Guaranteed
      featured           0.24%   ~0.5143%      ~68.0712%                180  no
      standard           0.36%   ~0.7715%      ~86.5783%                180  no
      common             99.4%  ~98.7142%      >99.9999%                180  no
      (unexplored)          0%         0%
      """)
  })
}

test "rolls in a collection are the same rolls when they're summed or compared" with scenarios {
  source = """
    import random

    def drop():
        first, second = random.randint(1, 3), random.randint(1, 3)
        dice = [first, second, first]
        if sum(dice) >= 7:
            return "gem"
        return "ore" if (first, 2) < (2, second) else "coal"
    """
  with_game(source, () => {
    expect run_command("game.py --draws 2 --exact") == printed("""
      Odds over 2 draws

      Reward        First draw  Average  At least once  Longest dry spell  Guaranteed
      coal                 2/9      2/9          32/81                  2  no
      ore                  1/3      1/3            5/9                  2  no
      gem                  4/9      4/9          56/81                  2  no
      (unexplored)           0        0
      """)
  })
}

test "a roll can be kept for the next draw in a parameter" with scenarios {
  source = """
    import random

    def drop(roll=10000):
        return "gem" if roll <= 500 else "coal", random.randint(1, 10000)
    """
  with_game(source, () => {
    expect run_command("game.py") == printed("""
      Odds over 100 draws

      Reward        First draw  Average  At least once  Longest dry spell  Guaranteed
      gem                   0%    4.95%      ~99.3768%                100  no
      coal                100%   95.05%           100%                 99  by draw 1
      (unexplored)          0%       0%
      """)
  })
}

test "a call that leaves out an argument gets the roll that the default stored" with scenarios {
  source = """
    import random

    def pull(luck=random.randint(1, 1000)):
        if luck > 1000:
            return pull()
        return "gem" if luck <= 250 else "coal", 1001
    """
  with_game(source, () => {
    expect run_command("game.py --function pull --draws 3 --exact") == printed("""
      Odds over 3 draws

      Reward        First draw  Average  At least once  Longest dry spell  Guaranteed
      gem                  1/4      1/4            1/4                  3  no
      coal                 3/4      3/4            3/4                  3  no
      (unexplored)           0        0
      """)
  })
}

test "random floats can be returned, listed, looped over and be a default" with scenarios {
  source = """
    import random

    def lucky(r=random.random()):
        return r < 0.25

    def pair():
        return random.random(), random.random()

    def drop():
        first, second = pair()
        rolls = [first, second, first]
        if lucky() and rolls[0] < 0.5:
            return "gem"
        for r in rolls:
            if r >= 0.75:
                return "coal"
        return "ore"
    """
  with_game(source, () => {
    expect run_command("game.py --draws 2 --exact") == printed("""
      Odds over 2 draws

      Reward        First draw  Average  At least once  Longest dry spell  Guaranteed
      gem                  1/8      1/8           3/16                  2  no
      coal               13/32    13/32        165/256                  2  no
      ore                15/32    15/32        177/256                  2  no
      (unexplored)           0        0
      """)
  })
}
