// Log lines and formatted strings. allowances.tests has those on their floats.
import server/scenarios { run_command, write_file }
import ../main { printed, refused, with_game }

test "a game's prints are accepted, and never shown" with scenarios {
  source = """
    import random

    print("loading the banner")

    def drop(misses):
        print("misses so far:", misses)
        if misses == 2 or random.randint(1, 4) == 1:
            print()
            return "gem", 0
        return "coal", misses + 1
    """
  with_game(source, () => {
    expect run_command("game.py --draws 4 --exact") == printed("""
      Odds over 4 draws

      Reward        First draw   Average  At least once  Longest dry spell  Guaranteed
      gem                  1/4  391/1024              1                  2  by draw 3
      coal                 3/4  633/1024        255/256                  4  no
      (unexplored)           0         0
      """)
  })
}

test "a game that logs at every level agrees with its table" with scenarios {
  source = """
    import logging
    import random

    log = logging.getLogger(__name__)
    pity = 0

    def pick():
        log.debug("rolling")
        return random.choice(["sword", "coal", "coal", "coal", "coal"])

    def drop():
        global pity
        pity += 1
        if pity == 3:
            log.warning("the guarantee was needed at %d", pity)
            item = "sword"
        else:
            item = pick()
        if item == "sword":
            logging.critical("a sword dropped")
            pity = 0
        if pity > 3:
            log.error("the counter is past its limit")
        logging.info(f"gave \{item}, and the counter is \{pity}")
        return item
    """
  with_game(source, () => {
    write_file("advertised.csv", "reward,chance,within\nsword,20%,3\ncoal,80%,\n")
    expect run_command("game.py advertised.csv --draws 6") == printed("""
      Odds over 6 draws

      Reward        First draw   Average  At least once  Longest dry spell  Guaranteed
      sword                20%  38.0224%           100%                  2  by draw 3
      coal                 80%  61.9776%       99.9936%                  6  no
      (unexplored)          0%        0%

      The advertised table agrees with the code.
      """)
  })
}

test "a total that's logged is still a tally" with scenarios {
  source = """
    import logging
    import random

    log = logging.getLogger("drops")
    draws = 0
    gold = 0

    def drop():
        global draws, gold
        draws += 1
        gold += random.randint(10, 500)
        log.info("draw %d", draws)
        print(f"\{gold} gold after \{draws} draws")
        return "gem" if random.randint(1, 10) == 1 else "coal"
    """
  with_game(source, () => {
    expect run_command("game.py --draws 20 --max-states 50") == printed("""
      Odds over 20 draws

      Reward        First draw  Average  At least once  Longest dry spell  Guaranteed
      gem                  10%      10%      ~87.8423%                 20  no
      coal                 90%      90%      >99.9999%                 20  no
      (unexplored)          0%       0%
      """)
  })
}

test "a total that doubles can be printed, unless the run could make Python raise" with scenarios {
  with_game("def drop(n=1):\n  print(n)\n  return 'gem', n + n", () => {
    expect run_command("game.py --draws 100 --max-states 2").stdout
      .ends_with("(unexplored)          0%       0%\n")
    expect run_command("game.py --draws 14286")
      == refused("game.py:3: can't follow a number this large")
  })
}

test "a large roll that's logged isn't followed number by number" with scenarios {
  source = """
    import logging
    import random

    log = logging.getLogger()

    def drop():
        roll = random.randint(1, 1000000)
        log.debug(f"rolled \{roll}")
        if roll <= 6000:
            return "legendary"
        luck = random.random()
        print("luck is", luck, "after", roll)
        if roll <= 500000 and luck < 0.25:
            return "epic"
        return "common"
    """
  with_game(source, () => {
    write_file("advertised.csv", "reward,chance\nlegendary,0.6%\nepic,12.5%\ncommon,87.05%\n")
    expect run_command("game.py advertised.csv --draws 2 --max-states 50") == printed(
      text: """
        Odds over 2 draws

        Reward        First draw  Average  At least once  Longest dry spell  Guaranteed
        legendary           0.6%     0.6%        1.1964%                  2  no
        epic              12.35%   12.35%      ~23.1748%                  2  no
        common            87.05%   87.05%      ~98.3230%                  2  no
        (unexplored)          0%       0%

        The advertised table disagrees with the code.
        WRONG   epic: the first draw is advertised as 12.5%, and is 12.35%
        """,
      exit_code: 1,
    )
  })
}

test "a log line with a keyword is refused" with scenarios {
  source = """
    import random

    def drop():
        print("drawing")
        print("still drawing", end="")
        return random.choice(["gem", "coal"])
    """
  with_game(source, () => {
    expect run_command("game.py") == refused("game.py:5: can't follow keywords in a log line")
  })
}

test "a log line's result can't be used" with scenarios {
  source = """
    import logging

    log = logging.getLogger(__name__)

    def drop():
        log.info("drawing")
        said = log.info("done")
        return "coal"
    """
  with_game(source, () => {
    expect run_command("game.py") == refused("game.py:7: can't follow a use of a log line's result")
  })
}

test "a field with a precision is refused" with scenarios {
  source = """
    import random

    def drop():
        luck = random.random()
        print(f"luck is \{luck}")
        print(f"luck is about \{luck:.2f}")
        return "gem" if luck < 0.5 else "coal"
    """
  with_game(source, () => {
    expect run_command("game.py")
      == refused("game.py:6: can't follow a field with a conversion or a format")
  })
}

test "a formatted string can't be a reward" with scenarios {
  source = """
    import random

    def drop():
        level = random.randint(1, 3)
        print(f"level \{level}")
        return f"sword \{level}"
    """
  with_game(source, () => {
    expect run_command("game.py") == refused(
      "game.py:6: can't follow a formatted string that isn't a log line's whole argument"
    )
  })
}

test "in a game that can't log, a formatted string's refusal quotes it" with scenarios {
  source = """
    import random

    def drop():
        level = random.randint(1, 3)
        return f"sword \{level}"
    """
  with_game(source, () => {
    expect run_command("game.py") == refused("game.py:5: can't follow `f'sword \{level}'`")
  })
}
