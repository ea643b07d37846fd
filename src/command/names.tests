// What a reward is called, in the report and in the table.
import server/scenarios { run_command, write_file }
import ../main { printed, with_game }

// Returns the exit code for a game that gives a gem one time in four, and otherwise `other`.
fn exit_code_for(other: Str, label: Str) -> Int {
  write_file("game.py", "import random\ndef drop(): return random.choice(['gem'] + [{other}] * 3)")
  write_file("table.csv", "reward,chance\ngem,25%\n{label},75%\n")
  run_command("game.py table.csv").exit_code
}

test "a reward with an odd name can be advertised" with scenarios {
  with_game("", () => {
    expect exit_code_for("'(nothing)'", "(nothing)") == 0
    expect exit_code_for("''", "''") == 0
    expect exit_code_for("'coal '", "'coal '") == 0
    expect exit_code_for("'coal '", "coal") == 1
  })
}

test "rewards that share a label are one, and a table can quote an odd name" with scenarios {
  source = """
    import random

    def drop():
        return random.choice([5, "5", "", "gem ", None, "(nothing)"])
    """
  with_game(source, () => {
    write_file("advertised.csv", "Chance, Reward\n1 in 3,5\n1/6,''\n~16.7%, 'gem ' \n")
    expect run_command("game.py advertised.csv --draws 1 --exact") == printed("""
      Odds over 1 draw

      Reward        First draw  Average  At least once  Longest dry spell  Guaranteed
      ''                   1/6      1/6            1/6                  1  no
      'gem '               1/6      1/6            1/6                  1  no
      (nothing)            1/3      1/3
      5                    1/3      1/3            1/3                  1  no
      (unexplored)           0        0

      The advertised table agrees with the code.
      """)
  })
}

table NamePart | text: Str {
  empty        | ""
  space        | " "
  quote        | "'"
  comma        | ","
  word         | "gem"
  nothing      | "(nothing)"
  unexplored   | "(unexplored)"
}

test "each row has its own name, and a table that copies the report agrees" (
  names: [[NamePart; 3]; 2],
) with scenarios {
  texts = names.map(parts => parts.map(part => part.text).join(""))
  rewards = texts.map(text => "\"{text}\"").join(", ")
  with_game("import random\ndef drop(): return random.choice([{rewards}, None])", () => {
    lines = run_command("game.py -n 1 --exact").stdout.lines()
    width = lines[2].bytes.find_bytes("First draw") else panic("it's a heading")
    rows = lines[3..].map(line => (line[..width].trim(), line[width..width + 10].trim()))
    expect Set.of(rows.map(row => row.0)).size == rows.size

    listed = rows[..rows.size - 1].map(((label, chance)) => {
      "\"{label}\",{if chance == "1" { "1/1" } else { chance }}\n"
    })

    write_file("table.csv", "reward,chance\n" + listed.join(""))
    expect run_command("game.py table.csv -n 1").exit_code == 0
  })
}
