// These tests run the real main on a simulated machine. The report and the exit codes are tested
// here, and each other subject has a file in command/.
import server/scenarios { CommandResult, run_command, write_file }
import ./sample_chains { Sample }
import ./sample_tables { Row, SampleTable }

pub fn with_game(source: Str, scene: fn()) {
  scenarios.run(main, autostart: false, files: [("game.py", source)], scene)
}

pub fn printed(text: Str, exit_code: u8 = 0) -> CommandResult {
  CommandResult { exit_code, stdout: "{text}\n" }
}

pub fn refused(message: Str) -> CommandResult {
  CommandResult { exit_code: 2, stderr: "odds: {message}\n" }
}

const gem_coal_or_nothing = """
  import random

  def drop(misses):
      if misses == 2 or random.randint(1, 4) == 1:
          return "gem", 0
      return random.choice(["coal", "coal", None]), misses + 1
  """

test "the report, in percentages and in fractions" with scenarios {
  with_game(gem_coal_or_nothing, () => {
    expect run_command("game.py -n 3") == printed("""
      Odds over 3 draws

      Reward        First draw   Average  At least once  Longest dry spell  Guaranteed
      (nothing)            25%  20.3125%
      gem                  25%  39.0625%           100%                  2  by draw 3
      coal                 50%   40.625%        84.375%                  3  no
      (unexplored)          0%        0%
      """)
    expect run_command("game.py -n 2 --exact") == printed("""
      Odds over 2 draws

      Reward        First draw  Average  At least once  Longest dry spell  Guaranteed
      (nothing)            1/4      1/4
      gem                  1/4      1/4           7/16                  2  no
      coal                 1/2      1/2            3/4                  2  no
      (unexplored)           0        0
      """)
  })
}

test "endless loops and endless recursion are unexplored, each with its reason" with scenarios {
  source = """
    import random

    def dig():
        return 1 + dig()

    def drop():
        roll = random.randint(1, 4)
        while roll == 1:
            pass
        return dig() if roll == 2 else "gem"
    """
  with_game(source, () => {
    expect run_command("game.py --draws 2") == printed("""
      Odds over 2 draws

      Reward        First draw  Average  At least once  Longest dry spell  Guaranteed
      gem                  50%    37.5%            50%             0 to 2  unknown
      (unexplored)         50%    62.5%

      Each chance is a lower bound, since some paths are unexplored:
      - Calls can nest more deeply than Python allows.
      - A draw can enter a loop that never ends.
      """)
  })
}

test "what can't be analyzed gets a message and no report" with scenarios {
  with_game("import os\ndef drop():\n  return os.system('true')", () => {
    expect run_command("game.py") == refused("game.py:3: can't follow `os.system`")
    expect run_command("gone.py") == refused("gone.py: no such file or folder")
    expect run_command("game.py -n 0").exit_code == 2
  })
}

// Returns the exit code, and the last paragraph of the report or the error.
fn compared(rows: Str) -> (Int, Text) {
  write_file("shown.csv", "reward,chance,within\n{rows}")
  ran = run_command("game.py shown.csv -n 6")
  (ran.exit_code, ran.stderr + (ran.stdout.split_text("\n\n").last() else ""))
}

test "each verdict on the table has its exit code" with scenarios {
  with_game(gem_coal_or_nothing, () => {
    expect compared("gem,25%,3\ncoal,1/2,") == (0, "The advertised table agrees with the code.\n")
    expect compared("gem,30%,7\ncoal,1/2,")
      == (
        1,
        """
          The advertised table disagrees with the code.
          WRONG   gem: the first draw is advertised as 30%, and is 25%
          UNSURE  gem: it's advertised within 7 draws, which needs --draws 14 or more to confirm

          """,
      )
    expect compared("gem,25%,7\ncoal,1/2,").0 == 3
    expect compared("gem,25%,soon") == (2, "odds: shown.csv:2: `soon` isn't a number of draws\n")
  })
}

test "any game and table get the exit code and the WRONG lines that their paths call for" (
  sample: Sample,
  can_hang: Bool,
  draws: sample_chains.DrawCount,
  rows: [Row; 2],
) with scenarios {
  shown = SampleTable(sample, can_hang, draws, rows)
  with_game(sample.source(can_hang), () => {
    write_file("table.csv", shown.csv)
    ran = run_command("game.py table.csv --draws {draws}")
    wrong = ran.stdout.lines().filter(line => line.starts_with("WRONG"))
    expect wrong.size == shown.wrong.size
    expect shown.wrong.all(start => wrong.any(line => line.starts_with("WRONG   {start}")))

    // With an expect for each code, the summary says so if one is never reached.
    match shown.exit_code() {
      0 => expect ran.exit_code == 0
      1 => expect ran.exit_code == 1
      else => expect ran.exit_code == 3
    }
  })
}
