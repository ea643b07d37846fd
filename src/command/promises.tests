// Guarantees, and the `within` that a table promises.
import server/scenarios { run_command, write_file }
import ../main { printed, with_game }
import ../sample_games { gem_or_coal }

const rerolls = """
  from random import getrandbits

  def by_loop():
      while getrandbits(1):
          pass
      return "gem"

  def by_recursion():
      return by_recursion() if getrandbits(1) else "gem"
  """

test "unlimited rerolls are never called a guarantee" with scenarios {
  with_game(rerolls, () => {
    expect run_command("game.py -n 1 -f by_loop") == printed("""
      Odds over 1 draw

      Reward        First draw  Average  At least once  Longest dry spell  Guaranteed
      gem                 100%     100%           100%                  0  almost surely by draw 1
      (unexplored)          0%       0%

      A reroll loop has no limit. It ends with probability 1, but not on every path.
      """)
    expect run_command("game.py -n 1 -f by_recursion --max-rolls 3") == printed("""
      Odds over 1 draw

      Reward        First draw  Average  At least once  Longest dry spell  Guaranteed
      gem                87.5%    87.5%          87.5%             0 to 1  unknown
      (unexplored)       12.5%    12.5%

      Each chance is a lower bound, since some paths are unexplored:
      - A draw can make more rolls than --max-rolls allows.
      """)
  })
}

test "a true promise is confirmed once the run has twice its draws" with scenarios {
  with_game(gem_or_coal, () => {
    write_file("table.csv", "reward,chance,within\ngem,25%,3\ncoal,75%,\n")
    expect run_command("game.py table.csv --draws 2") == printed(
      text: """
        Odds over 2 draws

        Reward        First draw  Average  At least once  Longest dry spell  Guaranteed
        gem                  25%      25%         43.75%                  2  no
        coal                 75%      75%         93.75%                  2  no
        (unexplored)          0%       0%

        The advertised table couldn't be confirmed.
        UNSURE  gem: it's advertised within 3 draws, which needs --draws 6 or more to confirm
        """,
      exit_code: 3,
    )
    expect run_command("game.py table.csv --draws 5") == printed(
      text: """
        Odds over 5 draws

        Reward        First draw    Average  At least once  Longest dry spell  Guaranteed
        gem                  25%  ~37.6563%           100%                  2  by draw 3
        coal                 75%  ~62.3438%      ~99.9023%                  5  no
        (unexplored)          0%         0%

        The advertised table couldn't be confirmed.
        UNSURE  gem: it's advertised within 3 draws, which needs --draws 6 or more to confirm
        """,
      exit_code: 3,
    )
    expect run_command("game.py table.csv --draws 6") == printed(
      text: """
        Odds over 6 draws

        Reward        First draw    Average  At least once  Longest dry spell  Guaranteed
        gem                  25%  ~40.2710%           100%                  2  by draw 3
        coal                 75%  ~59.7290%      ~99.9756%                  6  no
        (unexplored)          0%         0%

        The advertised table agrees with the code.
        """,
      exit_code: 0,
    )
  })
}

test "even a promise of every draw needs a second draw" with scenarios {
  with_game("def drop():\n    return \"gem\"\n", () => {
    write_file("table.csv", "reward,chance,within\ngem,100%,1\n")
    expect run_command("game.py table.csv --draws 1") == printed(
      text: """
        Odds over 1 draw

        Reward        First draw  Average  At least once  Longest dry spell  Guaranteed
        gem                 100%     100%           100%                  0  by draw 1
        (unexplored)          0%       0%

        The advertised table couldn't be confirmed.
        UNSURE  gem: it's advertised within 1 draw, which needs --draws 2 or more to confirm
        """,
      exit_code: 3,
    )
  })
}

test "what's wrong is still wrong on a run that's too short to confirm a promise" with scenarios {
  with_game(gem_or_coal, () => {
    write_file("table.csv", "reward,chance,within\ngem,25%,2\ncoal,75%,\n")
    expect run_command("game.py table.csv --draws 2") == printed(
      text: """
        Odds over 2 draws

        Reward        First draw  Average  At least once  Longest dry spell  Guaranteed
        gem                  25%      25%         43.75%                  2  no
        coal                 75%      75%         93.75%                  2  no
        (unexplored)          0%       0%

        The advertised table disagrees with the code.
        WRONG   gem: it's advertised within 2 draws, and a player can go 2 without it
        """,
      exit_code: 1,
    )

    write_file("table.csv", "reward,chance,within\ngem,30%,3\ncoal,75%,\n")
    expect run_command("game.py table.csv --draws 4") == printed(
      text: """
        Odds over 4 draws

        Reward        First draw    Average  At least once  Longest dry spell  Guaranteed
        gem                  25%  ~38.1836%           100%                  2  by draw 3
        coal                 75%  ~61.8164%      ~99.6094%                  4  no
        (unexplored)          0%         0%

        The advertised table disagrees with the code.
        WRONG   gem: the first draw is advertised as 30%, and is 25%
        UNSURE  gem: it's advertised within 3 draws, which needs --draws 6 or more to confirm
        """,
      exit_code: 1,
    )
  })
}

// The forced gem doesn't reset the count, so the player who gets it never has a guarantee again.
const pity_only_once = """
  import random

  def drop(misses):
      if misses == 89:
          return "gem", misses + 1
      if random.randint(1, 1000) <= 6:
          return "gem", 0
      return "coal", misses + 1
  """

test "a guarantee that works only once isn't passed as true" with scenarios {
  with_game(pity_only_once, () => {
    write_file("table.csv", "reward,chance,within\ngem,0.6%,90\ncoal,99.4%,\n")
    expect run_command("game.py table.csv") == printed(
      text: """
        Odds over 100 draws

        Reward        First draw    Average  At least once  Longest dry spell  Guaranteed
        gem                 0.6%   ~1.2167%           100%                 89  by draw 90
        coal               99.4%  ~98.7833%      >99.9999%                100  no
        (unexplored)          0%         0%

        The advertised table couldn't be confirmed.
        UNSURE  gem: it's advertised within 90 draws, which needs --draws 180 or more to confirm
        """,
      exit_code: 3,
    )
    expect run_command("game.py table.csv --draws 180") == printed(
      text: """
        Odds over 180 draws

        Reward        First draw    Average  At least once  Longest dry spell  Guaranteed
        gem                 0.6%   ~1.0966%           100%                 90  by draw 90
        coal               99.4%  ~98.9034%      >99.9999%                180  no
        (unexplored)          0%         0%

        The advertised table disagrees with the code.
        WRONG   gem: it's advertised within 90 draws, and a player can go 90 without it
        """,
      exit_code: 1,
    )
  })
}
