// These tests run the real main on a simulated machine. The report and the exit codes are tested
// here, and each other subject has a file in command/.
import server/scenarios { CommandResult, run_command, write_file }
import ./sample_chains { Sample }
import ./sample_tables { Row, SampleTable }

pub fn with_game(source: Str, scene: fn()) {
  scenarios.run(main, autostart: false, files: [("game.py", source)], scene)
}

pub fn printed(text: Str, exit_code: u8 = 0) -> CommandResult {
  CommandResult { exit_code, stdout: "{text}\n" }
}

pub fn refused(message: Str) -> CommandResult {
  CommandResult { exit_code: 2, stderr: "odds: {message}\n" }
}

const gem_coal_or_nothing = """
  import random

  def drop(misses):
      if misses == 2 or random.randint(1, 4) == 1:
          return "gem", 0
      return random.choice(["coal", "coal", None]), misses + 1
  """

test "the report, in percentages and in fractions" with scenarios {
  with_game(gem_coal_or_nothing, () => {
    expect run_command("game.py -n 3") == printed("""
      Odds over 3 draws

      Reward        First draw   Average  At least once  Longest dry spell  Guaranteed
      (nothing)            25%  20.3125%
      gem                  25%  39.0625%           100%                  2  by draw 3
      coal                 50%   40.625%        84.375%                  3  no
      (unexplored)          0%        0%
      """)
    expect run_command("game.py -n 2 --exact") == printed("""
      Odds over 2 draws

      Reward        First draw  Average  At least once  Longest dry spell  Guaranteed
      (nothing)            1/4      1/4
      gem                  1/4      1/4           7/16                  2  no
      coal                 1/2      1/2            3/4                  2  no
      (unexplored)           0        0
      """)
  })
}

test "what can't be analyzed gets a message and no report" with scenarios {
  with_game("import os\ndef drop():\n  return os.system('true')", () => {
    expect run_command("game.py") == refused("game.py:3: can't follow `os.system`")
    expect run_command("gone.py") == refused("gone.py: no such file or folder")
    expect run_command("game.py -n 0").exit_code == 2
  })
}

// Returns the exit code, and the last paragraph of the report or the error.
fn compared(rows: Str) -> (Int, Text) {
  write_file("shown.csv", "reward,chance,within\n{rows}")
  ran = run_command("game.py shown.csv -n 6")
  (ran.exit_code, ran.stderr + (ran.stdout.split_text("\n\n").last() else ""))
}

test "each verdict on the table has its exit code" with scenarios {
  with_game(gem_coal_or_nothing, () => {
    expect compared("gem,25%,3\ncoal,1/2,") == (0, "The advertised table agrees with the code.\n")
    expect compared("gem,30%,7\ncoal,1/2,")
      == (
        1,
        """
          The advertised table disagrees with the code.
          WRONG   gem: the first draw is advertised as 30%, and is 25%
          UNSURE  gem: it's advertised within 7 draws, which needs --draws 14 or more to confirm

          """,
      )
    expect compared("gem,25%,7\ncoal,1/2,").0 == 3
    expect compared("gem,25%,soon") == (2, "odds: shown.csv:2: `soon` isn't a number of draws\n")
  })
}

test "any game and table get the exit code and the WRONG lines that their paths call for" (
  sample: Sample,
  can_hang: Bool,
  draws: sample_chains.DrawCount,
  rows: [Row; 2],
) with scenarios {
  shown = SampleTable(sample, can_hang, draws, rows)
  with_game(sample.source(can_hang), () => {
    write_file("table.csv", shown.csv)
    ran = run_command("game.py table.csv --draws {draws}")
    wrong = ran.stdout.lines().filter(line => line.starts_with("WRONG"))
    expect wrong.size == shown.wrong.size
    expect shown.wrong.all(start => wrong.any(line => line.starts_with("WRONG   {start}")))

    // With an expect for each code, the summary says so if one is never reached.
    match shown.exit_code() {
      0 => expect ran.exit_code == 0
      1 => expect ran.exit_code == 1
      else => expect ran.exit_code == 3
    }
  })
}

test "a huge list is refused with its line" with scenarios {
  source = """
    import random
    BAG = ["coal"] * 10**12 + ["gem"]

    def drop():
        return random.choice(BAG)
    """
  with_game(source, () => {
    expect run_command("game.py --draws 1")
      == refused("game.py:2: can't follow a list, tuple or string of more than 10,000,000 items")
  })
}

test "totals in globals don't hide a true table" with scenarios {
  source = """
    import random

    misses = 0
    draws = 0
    gems = 0
    gold = 0

    def drop():
        global misses, draws, gems, gold
        draws += 1
        gold = gold + random.randint(10, 500)
        if misses == 89 or random.randint(1, 1000) <= 6:
            misses = 0
            gems += 1
            return "gem"
        misses += 1
        return "coal"
    """
  with_game(source, () => {
    write_file("table.csv", "reward,chance,within\ngem,0.6%,90\ncoal,99.4%,\n")
    expect run_command("game.py table.csv --draws 180") == printed("""
      Odds over 180 draws

      Reward        First draw    Average  At least once  Longest dry spell  Guaranteed
      gem                 0.6%   ~1.2858%           100%                 89  by draw 90
      coal               99.4%  ~98.7142%      >99.9999%                180  no
      (unexplored)          0%         0%

      The advertised table agrees with the code.
      """)
  })
}

test "totals in parameters don't hide a true table" with scenarios {
  source = """
    import random

    def drop(misses, draws, gems):
        if misses == 89 or random.randint(1, 1000) <= 6:
            return "gem", 0, draws + 1, gems + 1
        return "coal", misses + 1, draws + 1, gems
    """
  with_game(source, () => {
    write_file("table.csv", "reward,chance,within\ngem,0.6%,90\ncoal,99.4%,\n")
    expect run_command("game.py table.csv --draws 180") == printed("""
      Odds over 180 draws

      Reward        First draw    Average  At least once  Longest dry spell  Guaranteed
      gem                 0.6%   ~1.2858%           100%                 89  by draw 90
      coal               99.4%  ~98.7142%      >99.9999%                180  no
      (unexplored)          0%         0%

      The advertised table agrees with the code.
      """)
  })
}

test "a total that's added to a bad-luck counter is followed" with scenarios {
  source = """
    import random

    draws = 0
    dust = 0

    def drop():
        global draws, dust
        draws += 1
        dust += draws
        if dust >= 6:
            dust = 0
            return "gem"
        return "gem" if random.randint(1, 4) == 1 else "coal"
    """
  with_game(source, () => {
    expect run_command("game.py --draws 6") == printed("""
      Odds over 6 draws

      Reward        First draw  Average  At least once  Longest dry spell  Guaranteed
      coal                 75%    37.5%       98.4375%                  6  no
      gem                  25%    62.5%           100%                  2  by draw 3
      (unexplored)          0%       0%
      """)
  })
}

test "code that can raise as it updates a total is refused" with scenarios {
  source = """
    import random

    PRICE = \{"gem": 100}
    spent = 0

    def drop():
        global spent
        reward = "gem" if random.randint(1, 100) > 1 else "coal"
        spent += PRICE[reward]
        return reward
    """
  with_game(source, () => {
    expect run_command("game.py --draws 3") == refused("game.py:9: Python raises KeyError here")
  })
}

test "a game's prints are accepted, and never shown" with scenarios {
  source = """
    import random

    print("loading the banner")

    def drop(misses):
        print("misses so far:", misses)
        if misses == 2 or random.randint(1, 4) == 1:
            print()
            return "gem", 0
        return "coal", misses + 1
    """
  with_game(source, () => {
    expect run_command("game.py --draws 4 --exact") == printed("""
      Odds over 4 draws

      Reward        First draw   Average  At least once  Longest dry spell  Guaranteed
      gem                  1/4  391/1024              1                  2  by draw 3
      coal                 3/4  633/1024        255/256                  4  no
      (unexplored)           0         0
      """)
  })
}

test "a log line with a keyword is refused" with scenarios {
  source = """
    import random

    def drop():
        print("drawing")
        print("still drawing", end="")
        return random.choice(["gem", "coal"])
    """
  with_game(source, () => {
    expect run_command("game.py") == refused("game.py:5: can't follow keywords in a log line")
  })
}

test "a log line's result can't be used" with scenarios {
  source = """
    import logging

    log = logging.getLogger(__name__)

    def drop():
        log.info("drawing")
        said = log.info("done")
        return "coal"
    """
  with_game(source, () => {
    expect run_command("game.py") == refused("game.py:7: can't follow a use of a log line's result")
  })
}

test "a game that logs at every level agrees with its table" with scenarios {
  source = """
    import logging
    import random

    log = logging.getLogger(__name__)
    pity = 0

    def pick():
        log.debug("rolling")
        return random.choice(["sword", "coal", "coal", "coal", "coal"])

    def drop():
        global pity
        pity += 1
        if pity == 3:
            log.warning("the guarantee was needed at %d", pity)
            item = "sword"
        else:
            item = pick()
        if item == "sword":
            logging.critical("a sword dropped")
            pity = 0
        if pity > 3:
            log.error("the counter is past its limit")
        logging.info(f"gave \{item}, and the counter is \{pity}")
        return item
    """
  with_game(source, () => {
    write_file("advertised.csv", "reward,chance,within\nsword,20%,3\ncoal,80%,\n")
    expect run_command("game.py advertised.csv --draws 6") == printed("""
      Odds over 6 draws

      Reward        First draw   Average  At least once  Longest dry spell  Guaranteed
      sword                20%  38.0224%           100%                  2  by draw 3
      coal                 80%  61.9776%       99.9936%                  6  no
      (unexplored)          0%        0%

      The advertised table agrees with the code.
      """)
  })
}

test "a total that's logged is still a tally" with scenarios {
  source = """
    import logging
    import random

    log = logging.getLogger("drops")
    draws = 0
    gold = 0

    def drop():
        global draws, gold
        draws += 1
        gold += random.randint(10, 500)
        log.info("draw %d", draws)
        print(f"\{gold} gold after \{draws} draws")
        return "gem" if random.randint(1, 10) == 1 else "coal"
    """
  with_game(source, () => {
    expect run_command("game.py --draws 20 --max-states 50") == printed("""
      Odds over 20 draws

      Reward        First draw  Average  At least once  Longest dry spell  Guaranteed
      gem                  10%      10%      ~87.8423%                 20  no
      coal                 90%      90%      >99.9999%                 20  no
      (unexplored)          0%       0%
      """)
  })
}

test "a field with a precision is refused" with scenarios {
  source = """
    import random

    def drop():
        luck = random.random()
        print(f"luck is \{luck}")
        print(f"luck is about \{luck:.2f}")
        return "gem" if luck < 0.5 else "coal"
    """
  with_game(source, () => {
    expect run_command("game.py")
      == refused("game.py:6: can't follow a field with a conversion or a format")
  })
}

test "a formatted string can't be a reward" with scenarios {
  source = """
    import random

    def drop():
        level = random.randint(1, 3)
        print(f"level \{level}")
        return f"sword \{level}"
    """
  with_game(source, () => {
    expect run_command("game.py") == refused(
      "game.py:6: can't follow a formatted string that isn't a log line's whole argument"
    )
  })
}

test "a large roll that's logged isn't followed number by number" with scenarios {
  source = """
    import logging
    import random

    log = logging.getLogger()

    def drop():
        roll = random.randint(1, 1000000)
        log.debug(f"rolled \{roll}")
        if roll <= 6000:
            return "legendary"
        luck = random.random()
        print("luck is", luck, "after", roll)
        if roll <= 500000 and luck < 0.25:
            return "epic"
        return "common"
    """
  with_game(source, () => {
    write_file("advertised.csv", "reward,chance\nlegendary,0.6%\nepic,12.5%\ncommon,87.05%\n")
    expect run_command("game.py advertised.csv --draws 2 --max-states 50") == printed(
      text: """
        Odds over 2 draws

        Reward        First draw  Average  At least once  Longest dry spell  Guaranteed
        legendary           0.6%     0.6%        1.1964%                  2  no
        epic              12.35%   12.35%      ~23.1748%                  2  no
        common            87.05%   87.05%      ~98.3230%                  2  no
        (unexplored)          0%       0%

        The advertised table disagrees with the code.
        WRONG   epic: the first draw is advertised as 12.5%, and is 12.35%
        """,
      exit_code: 1,
    )
  })
}

test "a total that doubles can be printed, unless the run could make Python raise" with scenarios {
  with_game("def drop(n=1):\n  print(n)\n  return 'gem', n + n", () => {
    expect run_command("game.py --draws 100 --max-states 2").stdout
      .ends_with("(unexplored)          0%       0%\n")
    expect run_command("game.py --draws 14286")
      == refused("game.py:3: can't follow a number this large")
  })
}

test "two rolls on one line get the odds that they do on two" with scenarios {
  source = """
    import random

    def drop(misses):
        tier, coin = random.randint(1, 1000), random.randint(1, 1000)
        if misses == 89 or tier <= 6:
            return "featured" if coin <= 400 else "standard", 0
        return "common", misses + 1
    """
  with_game(source, () => {
    expect run_command("game.py --draws 180") == printed("""
      Odds over 180 draws

      Reward        First draw    Average  At least once  Longest dry spell  Guaranteed
      featured           0.24%   ~0.5143%      ~68.0712%                180  no
      standard           0.36%   ~0.7715%      ~86.5783%                180  no
      common             99.4%  ~98.7142%      >99.9999%                180  no
      (unexplored)          0%         0%
      """)
  })
}

test "a roll can be kept for the next draw in a parameter" with scenarios {
  source = """
    import random

    def drop(roll=10000):
        return "gem" if roll <= 500 else "coal", random.randint(1, 10000)
    """
  with_game(source, () => {
    expect run_command("game.py") == printed("""
      Odds over 100 draws

      Reward        First draw  Average  At least once  Longest dry spell  Guaranteed
      gem                   0%    4.95%      ~99.3768%                100  no
      coal                100%   95.05%           100%                 99  by draw 1
      (unexplored)          0%       0%
      """)
  })
}

test "random floats can be returned, listed, looped over and be a default" with scenarios {
  source = """
    import random

    def lucky(r=random.random()):
        return r < 0.25

    def pair():
        return random.random(), random.random()

    def drop():
        first, second = pair()
        rolls = [first, second, first]
        if lucky() and rolls[0] < 0.5:
            return "gem"
        for r in rolls:
            if r >= 0.75:
                return "coal"
        return "ore"
    """
  with_game(source, () => {
    expect run_command("game.py --draws 2 --exact") == printed("""
      Odds over 2 draws

      Reward        First draw  Average  At least once  Longest dry spell  Guaranteed
      gem                  1/8      1/8           3/16                  2  no
      coal               13/32    13/32        165/256                  2  no
      ore                15/32    15/32        177/256                  2  no
      (unexplored)           0        0
      """)
  })
}

test "a banner whose whole weights follow two counters gets its odds" with scenarios {
  source = """
    import random
    since_legendary = 0
    since_epic = 0
    def drop():
        global since_legendary, since_epic
        weights = [60 + 7 * since_legendary, 510 + 100 * since_epic, 9430]
        reward = random.choices(["legendary", "epic", "common"], weights)[0]
        if since_legendary == 89:
            reward = "legendary"
        elif since_epic == 9 and reward == "common":
            reward = "epic"
        since_legendary = 0 if reward == "legendary" else since_legendary + 1
        since_epic = since_epic + 1 if reward == "common" else 0
        return reward
    """
  with_game(source, () => {
    expect run_command("game.py --draws 20") == printed("""
      Odds over 20 draws

      Reward        First draw    Average  At least once  Longest dry spell  Guaranteed
      legendary           0.6%   ~1.1636%      ~21.6468%                 20  no
      epic                5.1%  ~11.8763%      ~99.8916%                 20  no
      common             94.3%  ~86.9602%      >99.9999%                 20  no
      (unexplored)          0%         0%
      """)
  })
}

test "strings, digits, starts and keywords are followed" with scenarios {
  source = """
    import random

    print("=" * 20)
    BAG = sum([["gem"], ["gold", "gold"]], ["coal"])

    def drop():
        if random.random() < round(0.126, 2):
            return "*" * len("gem")
        roll = random.randint(a=1, b=4)
        for place, item in enumerate(BAG, 1):
            if place == roll:
                return item[0] + item[-1]
    """
  with_game(source, () => {
    expect run_command("game.py --draws 2") == printed("""
      Odds over 2 draws

      Reward        First draw    Average  At least once  Longest dry spell  Guaranteed
      ***            ~13.0000%  ~13.0000%      ~24.3100%                  2  no
      cl             ~21.7500%  ~21.7500%      ~38.7694%                  2  no
      gm             ~21.7500%  ~21.7500%      ~38.7694%                  2  no
      gd             ~43.5000%  ~43.5000%      ~68.0775%                  2  no
      (unexplored)          0%         0%
      """)
  })
}

test "a call that leaves out an argument gets the roll that the default stored" with scenarios {
  source = """
    import random

    def pull(luck=random.randint(1, 1000)):
        if luck > 1000:
            return pull()
        return "gem" if luck <= 250 else "coal", 1001
    """
  with_game(source, () => {
    expect run_command("game.py --function pull --draws 3 --exact") == printed("""
      Odds over 3 draws

      Reward        First draw  Average  At least once  Longest dry spell  Guaranteed
      gem                  1/4      1/4            1/4                  3  no
      coal                 3/4      3/4            3/4                  3  no
      (unexplored)           0        0
      """)
  })
}

test "arguments by keyword are worked out in the order that they're written" with scenarios {
  source = """
    import random

    taken = 0

    def take():
        global taken
        taken += 1
        return taken

    def drop():
        bonus = random.randrange(step=take(), start=take(), stop=take() + 1)
        picks = random.choices(k=take() - 2, cum_weights=[1, take() - 1], population=[0, 10])
        return sum(picks, start=bonus)
    """
  with_game(source, () => {
    expect run_command("game.py --draws 1 --exact") == printed("""
      Odds over 1 draw

      Reward        First draw  Average  At least once  Longest dry spell  Guaranteed
      2                   1/32     1/32           1/32                  1  no
      3                   1/32     1/32           1/32                  1  no
      12                  3/16     3/16           3/16                  1  no
      13                  3/16     3/16           3/16                  1  no
      22                  9/32     9/32           9/32                  1  no
      23                  9/32     9/32           9/32                  1  no
      (unexplored)           0        0
      """)
  })
}

test "rolls in a collection are the same rolls when they're summed or compared" with scenarios {
  source = """
    import random

    def drop():
        first, second = random.randint(1, 3), random.randint(1, 3)
        dice = [first, second, first]
        if sum(dice) >= 7:
            return "gem"
        return "ore" if (first, 2) < (2, second) else "coal"
    """
  with_game(source, () => {
    expect run_command("game.py --draws 2 --exact") == printed("""
      Odds over 2 draws

      Reward        First draw  Average  At least once  Longest dry spell  Guaranteed
      coal                 2/9      2/9          32/81                  2  no
      ore                  1/3      1/3            5/9                  2  no
      gem                  4/9      4/9          56/81                  2  no
      (unexplored)           0        0
      """)
  })
}

test "endless loops and endless recursion are unexplored, each with its reason" with scenarios {
  source = """
    import random

    def dig():
        return 1 + dig()

    def drop():
        roll = random.randint(1, 4)
        while roll == 1:
            pass
        return dig() if roll == 2 else "gem"
    """
  with_game(source, () => {
    expect run_command("game.py --draws 2") == printed("""
      Odds over 2 draws

      Reward        First draw  Average  At least once  Longest dry spell  Guaranteed
      gem                  50%    37.5%            50%             0 to 2  unknown
      (unexplored)         50%    62.5%

      Each chance is a lower bound, since some paths are unexplored:
      - Calls can nest more deeply than Python allows.
      - A draw can enter a loop that never ends.
      """)
  })
}

test "neither the main block nor a function that no draw calls is followed" with scenarios {
  source = """
    import random

    RATE = 25

    def save(rewards):
        with open("rewards.txt", "w") as file:
            file.write(", ".join(sorted(rewards)))

    def drop():
        return "gem" if random.uniform(0, 100) < RATE else "coal"

    if __name__ == "__main__":
        RATE = 100
        save([drop()])
    """
  with_game(source, () => {
    expect run_command("game.py --draws 2") == printed("""
      Odds over 2 draws

      Reward        First draw  Average  At least once  Longest dry spell  Guaranteed
      gem                  25%      25%         43.75%                  2  no
      coal                 75%      75%         93.75%                  2  no
      (unexplored)          0%       0%
      """)
  })
}

test "in a game that can't log, a formatted string's refusal quotes it" with scenarios {
  source = """
    import random

    def drop():
        level = random.randint(1, 3)
        return f"sword \{level}"
    """
  with_game(source, () => {
    expect run_command("game.py") == refused("game.py:5: can't follow `f'sword \{level}'`")
  })
}
