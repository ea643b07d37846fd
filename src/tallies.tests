import ./draw { Limits }
import ./sample_games { compiled }
import ./season { DrawCount, Season }
import ./syntax { SourceError }

fn analyzed(source: Str, draws: DrawCount = 20) -> Season {
  code = compiled("import random\n" + source, draws)
  season.analyze(code, draws, Limits { rolls: 10, states: 10 })
}

// The body's first line is line 5.
fn with_globals(body: Str) -> Text {
  "gold = gems = 0\ndef drop():\n global gold, gems\n " + body.replace("\n", "\n ")
}

// A total that grows with each draw, and is followed, runs out of states.
fn is_left_aside(source: Str) -> Bool { analyzed(source).gaps.is_empty() }

test "a global that's only added to, subtracted from or set is a tally" {
  expect is_left_aside(
    with_globals(
      each(
        "gold += 1",
        "gold = 2 + gold - 0.5",
        "gold += random.randint(1, 10**9) - random.randint(1, 10**9)",
        "gold += random.random()",
        "gold += 2**62",
        "gold += 1\ngems += gold",
        "gold, gems = gold + 1, gems - 1",
        "more = gold + 1\ngold = more",
        "gold = gold + 1 if random.randint(0, 1) else 0",
        "gold += sum(random.randint(1, 6) for _ in range(5))",
        "gold = sum([1, random.randint(1, 10**9)], gold)",
        "while random.randint(0, 1): gold += 1",
      )
    )
  )
}

test "so is a parameter" {
  expect is_left_aside(
    each(
      "def drop(gold): return 'gem', gold + 1",
      "def drop(gold): return 'gem', random.random()",
      "def drop(gold):\n gold += random.randint(1, 99) + random.randint(1, 99)\n return 'gem', 0",
      "def drop(gold=random.randint(1, 10**9)): return 'gem', gold + 1",
      "def pay(gold): return 'gem', gold + 1\ndef drop(gold): return pay(gold)",
      "def price():\n if True: return 5\ndef drop(gold): return 'gem', gold + price()",
    )
  )
}

test "a counter that's used in any other way is followed" {
  expect not is_left_aside(
    with_globals(
      "gold += 1\n" + each(
        "if gold > 100: pass",
        "assert gold",
        "[0, 1][gold % 2]",
        "gems += 6 // gold",
        "return gold",
        "gems += gold\nif gems < 0: pass",
        "gems += gold * 2",
        "gems = (gold, 1)",
        "gems = None\ngems = gold",
        "unused = gold + 1",
        "if False: return gold",
      )
    )
  )
  expect not is_left_aside("def drop(last=None, gold=0): return 'gem', gold, gold + 1")
}

test "code that can raise as it updates a tally is refused at its line" {
  update = each(
    "gold += None",
    "gold -= 'a'",
    "gold += [1, 2][random.randint(0, 2)]",
    "gold += 6 // random.randint(0, 2)",
    "gold += random.randint(1, 0)",
    "gold += random.choice([1, 2, None])",
    "gold += sum(n for n in (1, 'a'))",
  )
  expect analyzed(with_globals("gold += 1\n{update}")) fails SourceError { line: 6, .. }
  expect analyzed("def drop():\n global gold\n gold += 1") fails SourceError { line: 4, .. }
  expect analyzed("def drop(gold=''):\n return 'gem', gold + 1") fails SourceError { line: 3, .. }
}

test "a total that could grow too large to add to a float is followed" {
  // Python raises OverflowError after 1,024 doublings.
  expect analyzed(
    with_globals("gold += 1\nfor _ in range(9): gold += gold\ngems += 0.5 + gold")
  ) fails SourceError { line: 6, .. }
  expect is_left_aside(with_globals("gold += 1\nfor _ in range(9): gold += gold"))

  // Even if the only float is in a message.
  logged = "gold += 1\nfor _ in range(9): gold += gold\nlogging.info(0.5 + gold)"
  expect analyzed(with_globals(logged) + "\nimport logging") fails SourceError { line: 6, .. }

  // So it does if each of enough totals adds up the one before it.
  length = each(5, 20)
  names = List.filled_by(length + 1, at => "n{at}")
  steps = List.filled_by(length, at => " n{at + 1} += n{at}\n").join("")
  source = "{names.join(" = ")} = 1\ndef drop():\n global {names.join(", ")}\n{steps}"
  expect is_left_aside(source + " n{length} += 0.5") == (length == 5)
}

test "an amount that's rolled uses up neither states nor rolls" {
  amount = each(
    "ROLL",
    "ROLL * 2",
    "ROLL * ROLL",
    "ROLL % 7",
    "1000 // ROLL",
    "random.random() / ROLL",
    "max(10, ROLL, ROLL)",
    "abs(ROLL - 5)",
    "random.choice(range(10**9))",
    "random.choice([1, 2.5] * 50)",
    "random.choices(range(50), range(50))[0]",
  ).replace("ROLL", "random.randint(1, 10**9)")
  expect is_left_aside(with_globals("for _ in range(11): gold += {amount}"))
}

test "a stored roll that's added to a tally is still that roll" {
  body =
    "roll = random.randint(1, 4)\ngold += roll * 2\ngems += roll\nother = random.randint(1, 4)\n"
  found = analyzed(with_globals(body + "if roll == 1 and other == 2: return 'gem'"), 1)
  expect "{found.rewards[0].chances.first_draw}" == "1/16"
}

test "logging a total leaves it a tally, even in a sum or a collection" {
  logged =
    each("gold", "gold + gems - 1", "(gold, [gems])", `{1: gold}`, "gold if 1 else 0", "both()")
  line = each("print({logged})", "print(f'\{ {logged} }')")
  expect is_left_aside(
    with_globals("gold += 1\ngems += random.randint(1, 999)\n{line}")
      + "\ndef both(): return gold + gems"
  )
  expect is_left_aside("def drop(gold):\n print(gold, gold + 1)\n return 'gem', gold + 1")
}

test "other work on a total is a use of it, even in a log line" {
  expect not is_left_aside(with_globals("gold += 1\nprint({each("gold * 2", "gold > 5")})"))
  expect analyzed(with_globals("gold += 1\nprint(6 // (gold - 5))")) fails SourceError {
    line: 6,
    ..,
  }

  expect analyzed(with_globals("gold += 1\nprint('gold: ' + gold)")) fails SourceError {
    line: 6,
    ..,
  }
}

test "a roll that's made for a message uses up neither states nor rolls" {
  rolled = each("random.random()", "random.randint(1, 10**9) % 7", "random.choice(range(99))")
  expect is_left_aside(with_globals("for _ in range(11): print({rolled})"))
}

test "a total that could grow too large to write out is followed, if it's written out" {
  // Python raises ValueError for more than 4,300 digits, which is after 14,285 doublings.
  line = each(
    "print(gold)",
    "print([gold + 1])",
    "pair = (1, gold); print(pair)",
    "gems += gold; print(gems)",
    "print([gold for _ in (1, 2)])",
    `logging.info(f"{gold}")`,
  )
  doubling = with_globals("gold += 1; gold += gold\n{line}") + "\nimport logging"
  expect analyzed(doubling, 13_000).gaps.is_empty()
  expect not analyzed(doubling, 14_285).gaps.is_empty()

  in_loop = "gold += 1\nfor _ in range(70): gold += gold\n"
  expect analyzed(with_globals(in_loop + line) + "\nimport logging") fails SourceError {
    line: 6,
    ..,
  }

  expect is_left_aside(
    with_globals(in_loop + "print(gems); logging.info(gold)") + "\nimport logging"
  )
}
