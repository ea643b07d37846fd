// Totals that a game keeps beside its counters.
import server/scenarios { run_command, write_file }
import ../main { printed, refused, with_game }

test "totals in globals don't hide a true table" with scenarios {
  source = """
    import random

    misses = 0
    draws = 0
    gems = 0
    gold = 0

    def drop():
        global misses, draws, gems, gold
        draws += 1
        gold = gold + random.randint(10, 500)
        if misses == 89 or random.randint(1, 1000) <= 6:
            misses = 0
            gems += 1
            return "gem"
        misses += 1
        return "coal"
    """
  with_game(source, () => {
    write_file("table.csv", "reward,chance,within\ngem,0.6%,90\ncoal,99.4%,\n")
    expect run_command("game.py table.csv --draws 180") == printed("""
      Odds over 180 draws

      Reward        First draw    Average  At least once  Longest dry spell  Guaranteed
      gem                 0.6%   ~1.2858%           100%                 89  by draw 90
      coal               99.4%  ~98.7142%      >99.9999%                180  no
      (unexplored)          0%         0%

      The advertised table agrees with the code.
      """)
  })
}

test "totals in parameters don't hide a true table" with scenarios {
  source = """
    import random

    def drop(misses, draws, gems):
        if misses == 89 or random.randint(1, 1000) <= 6:
            return "gem", 0, draws + 1, gems + 1
        return "coal", misses + 1, draws + 1, gems
    """
  with_game(source, () => {
    write_file("table.csv", "reward,chance,within\ngem,0.6%,90\ncoal,99.4%,\n")
    expect run_command("game.py table.csv --draws 180") == printed("""
      Odds over 180 draws

      Reward        First draw    Average  At least once  Longest dry spell  Guaranteed
      gem                 0.6%   ~1.2858%           100%                 89  by draw 90
      coal               99.4%  ~98.7142%      >99.9999%                180  no
      (unexplored)          0%         0%

      The advertised table agrees with the code.
      """)
  })
}

test "a total that's added to a bad-luck counter is followed" with scenarios {
  source = """
    import random

    draws = 0
    dust = 0

    def drop():
        global draws, dust
        draws += 1
        dust += draws
        if dust >= 6:
            dust = 0
            return "gem"
        return "gem" if random.randint(1, 4) == 1 else "coal"
    """
  with_game(source, () => {
    expect run_command("game.py --draws 6") == printed("""
      Odds over 6 draws

      Reward        First draw  Average  At least once  Longest dry spell  Guaranteed
      coal                 75%    37.5%       98.4375%                  6  no
      gem                  25%    62.5%           100%                  2  by draw 3
      (unexplored)          0%       0%
      """)
  })
}

test "code that can raise as it updates a total is refused" with scenarios {
  source = """
    import random

    PRICE = \{"gem": 100}
    spent = 0

    def drop():
        global spent
        reward = "gem" if random.randint(1, 100) > 1 else "coal"
        spent += PRICE[reward]
        return reward
    """
  with_game(source, () => {
    expect run_command("game.py --draws 3") == refused("game.py:9: Python raises KeyError here")
  })
}
