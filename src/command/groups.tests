// Groups, and a table's shares of them.
import server/scenarios { run_command, write_file }
import ../main { printed, refused, with_game }

test "groups get a table of their own, and a misspelled member shows" with scenarios {
  source = """
    import random

    def drop():
        return random.choice(["sword", "bow", "helm", "coal", "coal", None])
    """
  with_game(source, () => {
    write_file(
      "groups.csv",
      """
        group,member
        weapon,sword
        weapon,bow
        weapon,sword
        metal,sword
        metal,helm
        metal,sheild
        gear,weapon
        gear,metal
        """,
    )
    expect run_command("game.py --groups groups.csv --draws 2 --exact") == printed("""
      Odds over 2 draws

      Reward        First draw  Average  At least once  Longest dry spell  Guaranteed
      sheild                 0        0              0                  2  no
      (nothing)            1/6      1/6
      bow                  1/6      1/6          11/36                  2  no
      helm                 1/6      1/6          11/36                  2  no
      sword                1/6      1/6          11/36                  2  no
      coal                 1/3      1/3            5/9                  2  no
      (unexplored)           0        0

      Group   First draw  Average  At least once  Longest dry spell  Guaranteed
      metal          1/3      1/3            5/9                  2  no
      weapon         1/3      1/3            5/9                  2  no
      gear           1/2      1/2            3/4                  2  no
      """)
  })
}

test "a group's guarantee and promise are treated as a reward's are" with scenarios {
  source = """
    import random

    def drop():
        while True:
            roll = random.randint(1, 3)
            if roll < 3:
                return "sword" if roll == 1 else "bow"
    """
  with_game(source, () => {
    write_file("groups.csv", "group,member\nweapon,sword\nweapon,bow\n")
    write_file("advertised.csv", "reward,chance,within\nweapon,100%,2\n")
    expect run_command("game.py advertised.csv --groups groups.csv --draws 3") == printed(
      text: """
        Odds over 3 draws

        Reward        First draw  Average  At least once  Longest dry spell  Guaranteed
        bow                  50%      50%          87.5%                  3  no
        sword                50%      50%          87.5%                  3  no
        (unexplored)          0%       0%

        Group   First draw  Average  At least once  Longest dry spell  Guaranteed
        weapon        100%     100%           100%                  0  almost surely by draw 1

        A reroll loop has no limit. It ends with probability 1, but not on every path.

        The advertised table couldn't be confirmed.
        UNSURE  weapon: it's advertised within 2 draws, which needs --draws 4 or more to confirm
        """,
      exit_code: 3,
    )
  })
}

const coal_first = """
  import random

  first = True

  def drop():
      global first
      if first:
          first = False
          return "coal"
      return random.choice(["sword", "bow"])
  """

test "a group can't have the name of a reward that drops" with scenarios {
  with_game(coal_first, () => {
    write_file("groups.csv", "group,member\nlegendary,bow\nsword,staff\n")
    expect run_command("game.py --groups groups.csv --draws 2")
      == refused("groups.csv:3: sword is a reward, so it can't be a group")
  })
}

test "a group may have the name of a reward that the run doesn't reach" with scenarios {
  with_game(coal_first, () => {
    write_file("groups.csv", "group,member\nsword,coal\n")
    expect run_command("game.py --groups groups.csv --draws 1").exit_code == 0
  })
}

test "a groups file that can't be used gets a message and no report" with scenarios {
  with_game(coal_first, () => {
    expect run_command("game.py --groups gone.csv") == refused("gone.csv: no such file or folder")
    write_file("groups.csv", "group,member\nrare,epic\nepic,rare\n")
    expect run_command("game.py --groups groups.csv")
      == refused("groups.csv:3: epic contains itself")
  })
}

test "a true table of tiers and shares agrees" with scenarios {
  source = """
    import random

    since_legendary = 0
    since_epic = 0

    def drop():
        global since_legendary, since_epic
        since_legendary += 1
        since_epic += 1
        tier = random.choices(["legendary", "epic", "common"], weights=[6, 51, 943])[0]
        if tier == "legendary" or since_legendary >= 90:
            since_legendary = 0
            since_epic = 0
            return random.choice(["sword", "sword", "bow", "staff"])
        if tier == "epic" or since_epic >= 10:
            since_epic = 0
            return random.choice(["helm", "boots"])
        return "coal"
    """
  with_game(source, () => {
    write_file(
      "groups.csv",
      """
        group,member
        epic or better,legendary
        epic or better,epic
        legendary,sword
        legendary,bow
        legendary,staff
        epic,helm
        epic,boots
        """,
    )
    write_file(
      "advertised.csv",
      """
        reward,chance,within,of
        legendary,0.6%,90,
        epic,5.1%,,
        epic or better,5.7%,10,
        sword,0.3%,,
        sword,50%,,legendary
        legendary,2/19,,epic or better
        coal,94.3%,,
        """,
    )
    expect run_command("game.py advertised.csv --groups groups.csv --draws 180") == printed("""
      Odds over 180 draws

      Reward        First draw    Average  At least once  Longest dry spell  Guaranteed
      bow                0.15%   ~0.3215%      ~47.8852%                180  no
      staff              0.15%   ~0.3215%      ~47.8852%                180  no
      sword               0.3%   ~0.6429%      ~78.4439%                180  no
      boots              2.55%   ~5.8875%      ~99.9999%                180  no
      helm               2.55%   ~5.8875%      ~99.9999%                180  no
      coal               94.3%  ~86.9392%      >99.9999%                180  no
      (unexplored)          0%         0%

      Group           First draw    Average  At least once  Longest dry spell  Guaranteed
      legendary             0.6%   ~1.2858%           100%                 89  by draw 90
      epic                  5.1%  ~11.7749%      >99.9999%                180  no
      epic or better        5.7%  ~13.0608%           100%                  9  by draw 10

      The advertised table agrees with the code.
      """)
  })
}

test "a share is judged on the first draw and on average, and its `of` lists nothing"
    with scenarios {
  source = """
    import random

    owed = False

    def drop():
        global owed
        if random.randint(1, 2) == 1:
            return "coal"
        if owed or random.randint(1, 2) == 1:
            owed = False
            return "sword"
        owed = True
        return "bow"
    """
  with_game(source, () => {
    write_file(
      "groups.csv",
      """
        group,member
        legendary,sword
        legendary,bow
        loot,legendary
        loot,coal
        """,
    )
    write_file(
      "advertised.csv",
      """
        reward,chance,average,within,of
        legendary,50%,50%,2,
        sword,50%,50%,,legendary
        bow,25%,,,loot
        """,
    )
    expect run_command("game.py advertised.csv --groups groups.csv --draws 2") == printed(
      text: """
        Odds over 2 draws

        Reward        First draw  Average  At least once  Longest dry spell  Guaranteed
        bow                  25%  21.875%         43.75%                  2  no
        sword                25%  28.125%            50%                  2  no
        coal                 50%      50%            75%                  2  no
        (unexplored)          0%       0%

        Group      First draw  Average  At least once  Longest dry spell  Guaranteed
        legendary         50%      50%            75%                  2  no
        loot             100%     100%           100%                  0  by draw 1

        The advertised table disagrees with the code.
        WRONG   legendary: it's advertised within 2 draws, and a player can go 2 without it
        WRONG   sword: the average is advertised as 50% of legendary, and is 56.25%
        WRONG   coal: it can drop, but isn't in the table
        """,
      exit_code: 1,
    )
  })
}

test "unexplored paths give a group and a share a range" with scenarios {
  source = """
    import random

    def drop():
        roll = random.randint(1, 10)
        if roll == 1:
            return drop()
        if roll == 2:
            return "sword"
        return "bow" if roll <= 5 else "coal"
    """
  with_game(source, () => {
    write_file("groups.csv", "group,member\nweapon,sword\nweapon,bow\nloot,weapon\nloot,coal\n")
    write_file(
      "advertised.csv",
      """
        reward,chance,of
        weapon,4/9,
        sword,25%,weapon
        bow,50%,weapon
        coal,5/9,
        """,
    )
    expect run_command("game.py advertised.csv --groups groups.csv --draws 1 --max-rolls 1")
      == printed(
        text: """
          Odds over 1 draw

          Reward        First draw  Average  At least once  Longest dry spell  Guaranteed
          sword                10%      10%            10%                  1  no
          bow                  30%      30%            30%                  1  no
          coal                 50%      50%            50%                  1  no
          (unexplored)         10%      10%

          Group   First draw  Average  At least once  Longest dry spell  Guaranteed
          weapon         40%      40%            40%                  1  no
          loot           90%      90%            90%             0 to 1  unknown

          Each chance is a lower bound, since some paths are unexplored:
          - A draw can make more rolls than --max-rolls allows.

          The advertised table disagrees with the code.
          UNSURE  weapon: the first draw is advertised as 4/9, and is between 40% and 50%
          UNSURE  sword: the first draw is advertised as 25% of weapon, and is between 20% and 40%
          WRONG   bow: the first draw is advertised as 50% of weapon, and is between 60% and 80%
          UNSURE  coal: the first draw is advertised as 5/9, and is between 50% and 60%
          UNSURE  an unexplored path could give a reward that isn't in the table
          """,
        exit_code: 1,
      )
  })
}

test "a share of a group that has no chance is wrong" with scenarios {
  with_game(coal_first, () => {
    write_file("groups.csv", "group,member\nlegendary,sword\nlegendary,bow\n")
    write_file(
      "advertised.csv",
      """
        reward,chance,average,of
        legendary,0%,50%,
        sword,50%,50%,legendary
        coal,100%,,
        """,
    )
    expect run_command("game.py advertised.csv --groups groups.csv --draws 2") == printed(
      text: """
        Odds over 2 draws

        Reward        First draw  Average  At least once  Longest dry spell  Guaranteed
        bow                   0%      25%            50%                  2  no
        sword                 0%      25%            50%                  2  no
        coal                100%      50%           100%                  1  by draw 1
        (unexplored)          0%       0%

        Group      First draw  Average  At least once  Longest dry spell  Guaranteed
        legendary          0%      50%           100%                  1  by draw 2

        The advertised table disagrees with the code.
        WRONG   sword: the first draw is advertised as 50% of legendary, and legendary has no chance
        """,
      exit_code: 1,
    )
  })
}

test "a share has to be of a group that holds the reward" with scenarios {
  with_game(coal_first, () => {
    write_file("groups.csv", "group,member\nlegendary,sword\nlegendary,bow\n")
    write_file("advertised.csv", "reward,chance,of\nlegendary,0%,\ncoal,100%,legendary\n")
    expect run_command("game.py advertised.csv --groups groups.csv --draws 2")
      == refused("advertised.csv:3: legendary doesn't hold coal")
  })
}
