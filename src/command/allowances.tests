// How far off an advertised figure may be, and whether the code has floats.
import server/scenarios { run_command, write_file }
import ../main { printed, with_game }

test "a long decimal passes for one in three" with scenarios {
  source = """
    import random

    def drop():
        return "gem" if random.randint(1, 3) == 1 else "coal"
    """
  with_game(source, () => {
    write_file(
      "table.csv",
      "reward,chance,average\ngem,33.3333333333333%,1 in 3\ncoal,66.6666666666667%,2/3\n",
    )
    expect run_command("game.py table.csv --draws 2") == printed("""
      Odds over 2 draws

      Reward        First draw    Average  At least once  Longest dry spell  Guaranteed
      gem            ~33.3333%  ~33.3333%      ~55.5556%                  2  no
      coal           ~66.6667%  ~66.6667%      ~88.8889%                  2  no
      (unexplored)          0%         0%

      The advertised table agrees with the code.
      """)
  })
}

test "an off-by-one in rare odds is wrong" with scenarios {
  source = """
    import random

    def drop():
        return "jackpot" if random.randint(0, 1_000_000) == 0 else None
    """
  with_game(source, () => {
    write_file("table.csv", "reward,chance\njackpot,1 in 1000000\n")
    expect run_command("game.py table.csv --draws 1") == printed(
      text: """
        Odds over 1 draw

        Reward        First draw     Average  At least once  Longest dry spell  Guaranteed
        jackpot       ~0.000100%  ~0.000100%     ~0.000100%                  1  no
        (nothing)      ~99.9999%   ~99.9999%
        (unexplored)          0%          0%

        The advertised table disagrees with the code.
        WRONG   jackpot: the first draw is advertised as 1 in 1000000, and is ~0.0000999999%
        """,
      exit_code: 1,
    )
  })
}

test "rare odds that a float only comes close to are right" with scenarios {
  source = """
    import random

    def drop():
        return "jackpot" if random.random() < 0.000001 else None
    """
  with_game(source, () => {
    write_file("table.csv", "reward,chance\njackpot,1 in 1000000\n")
    expect run_command("game.py table.csv --draws 1") == printed("""
      Odds over 1 draw

      Reward        First draw     Average  At least once  Longest dry spell  Guaranteed
      jackpot       ~0.000100%  ~0.000100%     ~0.000100%                  1  no
      (nothing)      ~99.9999%   ~99.9999%
      (unexplored)          0%          0%

      The advertised table agrees with the code.
      """)
  })
}

// Code that leaves a game's odds alone.
table Extra | code: Str                        | has_floats: Bool {
  nothing   | "pass"                           | false
  whole     | "x = round(7 // 2) % int(2)"     | false
  weights   | "random.choices([1, 2], [1, 3])" | false
  text      | "x = '0.5 / random()'"           | false
  literal   | "x = [1e3]"                      | true
  division  | "x = 4 / 2"                      | true
  update    | "x = 4; x /= 2"                  | true
  random    | "random.random()"                | true
  uniform   | "between(1, 2)"                  | true
}

// Where it goes, in place of CODE.
table Spot    | code: Str                                      | is_followed: Bool {
  top_level   | "CODE\ndef step(): pass"                       | true
  function    | "def step(): CODE"                             | true
  dead_branch | "def step():\n if False: CODE"                 | true
  set_up      | "def start(): CODE\nstart()\ndef step(): pass" | true
  uncalled    | "def show(): CODE\ndef step(): pass"           | false
  main_block  | "def step(): pass\nif __name__ == '__main__': CODE" | false
}

type OneIn = Int where 2 <= it <= 9_000_000

test "an exact figure may be off by 10^-12 of itself, or by 10^-12 if the code has floats" (
  extra: Extra,
  spot: Spot,
  shown: OneIn,
  is_average: Bool,
  is_over: Bool,
) with scenarios {
  // The true chance is off by `slip` times 10^-12 of the figure.
  slip = each(1, 2, shown, shown + 1)
  source = """
    import random
    from random import uniform as between
    {spot.code.replace("CODE", extra.code)}
    def drop():
        step()
        if random.randrange({shown} * 10**12) < 10**12 + {if is_over { slip } else { -slip }}:
            return "gem"
    """
  with_game(source, () => {
    write_file("table.csv", "reward,{if is_average { "average" } else { "chance" }}\ngem,1/{shown}")
    allowed = if extra.has_floats and spot.is_followed { shown } else { 1 }
    expect run_command("game.py table.csv -n 2").exit_code == if slip <= allowed { 0 } else { 1 }
  })
}

test "a rounded figure isn't wrong for the rounding of floats" with scenarios {
  source = """
    import random

    def drop():
        return "gem" if random.random() > 0.9875 else "coal"
    """
  with_game(source, () => {
    write_file("advertised.csv", "reward,chance,average\ngem,~1.3%,~1.2%\ncoal,~98.7%,~98.8%\n")
    expect run_command("game.py advertised.csv --draws 2") == printed("""
      Odds over 2 draws

      Reward        First draw    Average  At least once  Longest dry spell  Guaranteed
      gem             ~1.2500%   ~1.2500%       ~2.4844%                  2  no
      coal           ~98.7500%  ~98.7500%      ~99.9844%                  2  no
      (unexplored)          0%         0%

      The advertised table agrees with the code.
      """)
  })
}

test "with floats, `~0%` and `~100%` get an allowance, and 0% and 100% don't" with scenarios {
  source = """
    import random

    def drop():
        return "gem" if random.random() < 1e-13 else "coal"
    """
  with_game(source, () => {
    write_file(
      "advertised.csv",
      "reward,chance,average\ngem,0%,~0.000000000000%\ncoal,~100.000000000000%,100%\n",
    )
    expect run_command("game.py advertised.csv --draws 1") == printed(
      text: """
        Odds over 1 draw

        Reward              First draw           Average     At least once  Longest dry spell  Guaranteed
        gem           ~0.000000000010%  ~0.000000000010%  ~0.000000000010%                  1  no
        coal                 >99.9999%         >99.9999%         >99.9999%                  1  no
        (unexplored)                0%                0%

        The advertised table disagrees with the code.
        WRONG   gem: the first draw is advertised as 0%, and is ~0.000000000010%
        WRONG   coal: the average is advertised as 100%, and is ~99.99999999999%
        """,
      exit_code: 1,
    )
  })
}

test "a share of a rare group isn't wrong for the rounding of floats" with scenarios {
  source = """
    import random

    def drop():
        return random.choices(["featured", "standard", "common"], [0.001, 0.002, 99.997])[0]
    """
  with_game(source, () => {
    write_file(
      "advertised.csv",
      """
        reward,chance,of
        mythic,0.003%,
        featured,1/3,mythic
        standard,66.6667%,mythic
        common,99.997%,
        """,
    )
    write_file("groups.csv", "group,member\nmythic,featured\nmythic,standard\n")
    expect run_command("game.py advertised.csv --groups groups.csv --draws 1") == printed(
      text: """
        Odds over 1 draw

        Reward        First draw    Average  At least once  Longest dry spell  Guaranteed
        featured       ~0.00100%  ~0.00100%      ~0.00100%                  1  no
        standard       ~0.00200%  ~0.00200%      ~0.00200%                  1  no
        common         ~99.9970%  ~99.9970%      ~99.9970%                  1  no
        (unexplored)          0%         0%

        Group   First draw    Average  At least once  Longest dry spell  Guaranteed
        mythic   ~0.00300%  ~0.00300%      ~0.00300%                  1  no

        The advertised table disagrees with the code.
        WRONG   standard: the first draw is advertised as 66.6667% of mythic, and is ~66.66667%
        """,
      exit_code: 1,
    )
  })
}

test "a float in a message doesn't make a false table agree" with scenarios {
  source = """
    import random

    def drop():
        roll = random.randint(0, 1000000)
        print("scaled", roll / 10000, 0.5)
        return "jackpot" if roll == 0 else None
    """
  with_game(source, () => {
    write_file("advertised.csv", "reward,chance\njackpot,1 in 1000000\n")
    expect run_command("game.py advertised.csv --draws 1") == printed(
      text: """
        Odds over 1 draw

        Reward        First draw     Average  At least once  Longest dry spell  Guaranteed
        jackpot       ~0.000100%  ~0.000100%     ~0.000100%                  1  no
        (nothing)      ~99.9999%   ~99.9999%
        (unexplored)          0%          0%

        The advertised table disagrees with the code.
        WRONG   jackpot: the first draw is advertised as 1 in 1000000, and is ~0.0000999999%
        """,
      exit_code: 1,
    )
  })
}

// An expression that leaves a game's odds alone.
table Term | code: Str                                   | has_floats: Bool {
  whole    | "7 // 2"                                    | false
  literal  | "0.5"                                       | true
  division | "4 / 2"                                     | true
  random   | "random.random()"                           | true
  uniform  | "int(random.uniform(1, 2))"                 | true
  weights  | "random.choices([1, 2], [0.5, 1])"          | true
  nested   | "[(n, \{0.5: n}) for n in range(2) if 1.0]" | true
}

// A line that works it out, in place of TERM.
table Line    | code: Str                       | can_reach_odds: Bool {
  printed     | "print(TERM)"                   | false
  level       | "logging.info('%s', [TERM], 1)" | false
  field       | "print(f'a \{ TERM }')"         | false
  built_in    | "print(len([TERM]))"            | false
  beside_call | "keep(1); print(TERM); keep(2)" | false
  handed_over | "print(keep(TERM))"             | true
  with_call   | "print(TERM, f'\{keep(1)}')"    | true
  after_log   | "print(1); x = TERM"            | true
  before_log  | "x = TERM; print(x)"            | true
}

test "a float in a log line widens the allowance only if that line calls the game's own code"
    with scenarios {
  (term, line, spot) = (each(Term.all), each(Line.all), each(Spot.top_level, Spot.function))
  source = """
    import logging, random
    def keep(x): return x
    {spot.code.replace("CODE", line.code.replace("TERM", term.code))}
    def drop():
        step()
        if random.randint(0, 1_000_000) == 0:
            return "gem"
    """
  with_game(source, () => {
    write_file("table.csv", "reward,chance\ngem,1 in 1000000")
    expect run_command("game.py table.csv -n 1").exit_code
      == if term.has_floats and line.can_reach_odds { 0 } else { 1 }
  })
}
