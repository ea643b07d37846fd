import ./sample_games { compiled }
import ./syntax { SourceError }

// Describes the first draw of a function with this body.
fn first_draw(body: Str, limits: Limits = Limits { rolls: 100, states: 10_000 }) -> Text {
  source = "import random\nfrom random import randint\ndef drop():\n " + body.replace("\n", "\n ")
  code = compiled(source)
  found = follow(code, Machine(code), limits)
  var parts = found.endings.map(((ending, chance)) => match ending {
    :finished(:named(name), _) => "{name} {chance}"
    :finished(:nothing, _) => "None {chance}"
    :abandoned(gap) => "({gap.name}) {chance}"
  })

  parts.sort()
  if found.can_loop { parts.push("can loop") }
  parts.join(", ")
}

test "a stored roll isn't rolled again, and a second call is" {
  tiers = "if ROLL <= 10: return 'epic'\nif ROLL <= 30: return 'rare'"
  expect first_draw("r = randint(1, 100)\n" + tiers.replace("ROLL", "r"))
    == "None 7/10, epic 1/10, rare 1/5"
  expect first_draw(tiers.replace("ROLL", "randint(1, 100)"))
    == "None 63/100, epic 1/10, rare 27/100"
  expect first_draw("a = randint(1, 6)\nb = a\nreturn a - b") == "0 1"
  expect first_draw("a = random.choice([1, 2])\nreturn a + a") == "2 1/2, 4 1/2"
  expect first_draw("if 2 < randint(1, 6) < 5: return 'mid'") == "None 2/3, mid 1/3"
}

test "each kind of roll has its odds" {
  expect first_draw("return random.randrange(9, 0, -4)") == "1 1/3, 5 1/3, 9 1/3"
  expect first_draw("return random.getrandbits(1)") == "0 1/2, 1 1/2"
  expect first_draw("return random.choice(['a', 'b', 'a'])") == "a 2/3, b 1/3"
  expect first_draw("return random.choices(['a', 'b', 'c'], [1, 0, 3])[0]") == "a 1/4, c 3/4"
  expect first_draw("return random.choices(['a', 'b'], cum_weights=[0.25, 1.0])[0]")
    == "a 1/4, b 3/4"
  expect first_draw("a, b = random.choices([0, 1], k=2)\nreturn a + b") == "0 1/4, 1 1/2, 2 1/4"
  expect first_draw("if random.uniform(2, 10) < 3: return 'low'") == "None 7/8, low 1/8"
}

test "a roll's arguments can be given by keyword, and are worked out as they're written" {
  roll = each(
    "randint(a=1, b=2)",
    "randint(1, b=2)",
    "randint(b=2, a=1)",
    "random.randrange(1, stop=3)",
    "random.randrange(start=2) + 1",
    "random.randrange(step=-1, stop=0, start=2)",
    "random.choice(seq=[1, 2])",
    "int(random.uniform(b=2, a=0)) + 1",
  )
  expect first_draw("return {roll}") == "1 1/2, 2 1/2"
  expect first_draw("randint(b=[][0], a=1 // 0)") fails SourceError {
    line: 4,
    message: "Python raises IndexError here",
  }
}

test "keywords that Python would reject are refused" {
  roll = each(
    "randint(b=2)",
    "randint(a=1)",
    "randint(1, a=2)",
    "randint(1, 2, b=2)",
    "randint(low=1, high=2)",
    "random.randrange(stop=3)",
    "random.randrange(9, step=2)",
    "random.getrandbits(k=1)",
  )
  expect first_draw(roll) fails SourceError { line: 4, .. }
}

test "floats that add up to just under one leave a gap, as they do in Python" {
  expect first_draw("if random.random() < 0.7 + 0.2 + 0.1: return 'gem'")
    == "None 1/9007199254740992, gem 9007199254740991/9007199254740992"
}

test "merging keeps forty dice within reach" {
  body = "n = total = 0\nwhile n < 40:\n n += 1\n total += randint(1, 6)\nreturn total % 2"

  // Each die has 100 totals on average, and each total has five forks. Unmerged, it would be 6^40.
  expect first_draw(body, Limits { rolls: 40, states: 21_000 }) == "0 1/2, 1 1/2"
}

test "so it does if they're rolled into a list first" {
  body = "dice = [randint(1, 6) for _ in range(12)]\n" + each(
    "total = sum(dice)",
    "total = 0\nfor die in dice: total += die",
    "total = 0\nfor _, (die, _) in enumerate(zip(dice, range(99))): total += die",
  )
  expect first_draw(body + "\nreturn total % 2") == "0 1/2, 1 1/2"
}

test "a reroll loop is solved exactly" {
  expect first_draw("while True:\n r = randint(1, 6)\n if r > 4: return r")
    == "5 1/2, 6 1/2, can loop"
}

test "what isn't followed is accounted for" {
  counted = "n = 0\nwhile randint(0, 1): n += 1\nreturn 'gem'"
  expect first_draw(counted, Limits { rolls: 3, states: 100 }) == "(too_many_rolls) 1/8, gem 7/8"
  expect first_draw("if randint(0, 1): return drop()", Limits { rolls: 2, states: 100 })
    == "(too_many_rolls) 1/4, None 3/4"
  expect first_draw("if randint(0, 1): return\nn = 0\nwhile True: n += 1")
    == "(too_many_states) 1/2, None 1/2"
  expect first_draw("if randint(0, 1): return\nwhile True: pass")
    == "(endless) 1/2, None 1/2, can loop"
  expect first_draw("return drop()") == "(too_deep) 1"
}

test "a roll that Python would reject is reported, however unlikely" {
  expect first_draw("if randint(1, 10 ** 12) == 7: return randint(1, 0)") fails SourceError {
    line: 4,
    message: "Python raises ValueError for an empty range here",
  }

  expect first_draw("return random.choices([1, 2], [0, 0])[0]") fails SourceError { line: 4, .. }
  expect first_draw("return random.choices([1, 2], [3, -1])[0]") fails SourceError { line: 4, .. }
  expect first_draw("random.seed(1)") fails SourceError {
    line: 4,
    message: "can't follow `random.seed`",
  }
}

test "a random float can be made whole, but not used as it is" {
  expect first_draw("return round(random.random() * 2)")
    == "0 2251799813685249/9007199254740992, 1 4503599627370495/9007199254740992, 2 1/4"
  expect first_draw("return int(random.random() * 2)") == "0 1/2, 1 1/2"
  expect first_draw("return max(random.random(), 0.5)") fails SourceError { line: 4, .. }
}

test "a random float that's been made whole is followed as a small roll is" {
  setup = each("n = ROLL", "n, _ = ROLL, 0")
  use = each(
    "random.random() < n * 0.25",
    "n * 0.25 > random.random()",
    "randint(1, 10**9) <= n * 250_000_000",
    "random.choices([1, 0], [n * 0.25, 1 - n * 0.25])[0]",
  )
  expect first_draw(setup.replace("ROLL", "int(random.random() * 4)") + "\nif {use}: return 'gem'")
    == "None 5/8, gem 3/8"
}

test "a comprehension rolls for each item, and a repeated list doesn't" {
  expect first_draw("return sum([randint(0, 1) for _ in range(2)])") == "0 1/4, 1 1/2, 2 1/4"
  expect first_draw("return sum([randint(0, 1)] * 2)") == "0 1/2, 2 1/2"
}

test "recursive rerolls merge, whichever line makes them" {
  body = "r = randint(1, 4)\nif r == 1: return drop()\nreturn drop() if r == 2 else 'gem'"
  expect first_draw(body, Limits { rolls: 20, states: 100 })
    == "(too_many_rolls) 1/1048576, gem 1048575/1048576"
}

test "weights that Python would reject are refused, even if nothing is picked" {
  picks = each(0, -1, 1)
  weights = each(
    "[0, 0]",
    "[1]",
    "3",
    "[1, 1], cum_weights=[1, 2]",
    `cum_weights={0: 1, 1: 3}.values()`,
    `cum_weights={0: 1, 1: 3}`,
  )
  expect first_draw("random.choices([1, 2], {weights}, k={picks})") fails SourceError {
    line: 4,
    ..,
  }
}

test "good weights can pick nothing" {
  expect first_draw("return len(random.choices({each("[]", "[1, 2], [1, 3]")}, k=0))") == "0 1"
  expect first_draw(`return random.choices([1, 2], {0: 1, 1: 3}.values())[0]`) == "1 1/4, 2 3/4"
}

test "an endless loop is found however long it takes to reach, or to go round" {
  (lead, period) = (each(0, 100, 3000), each(1, 7, 1000))
  body = "if randint(0, 1): return\nn = -{lead}\nwhile True: n = n + 1 if n < {period} else 0"
  expect first_draw(body, Limits { rolls: 100, states: 200_000 })
    == "(endless) 1/2, None 1/2, can loop"
}

test "a reroll loop is solved exactly even if each turn is long" {
  expect first_draw("while randint(0, 1): sum([n for n in range(500)])") == "None 1, can loop"
}

test "a roll can't be looked for in a string" {
  expect first_draw(
    "{each("randint(1, 100)", "[randint(1, 100)]")} in {each("''", "'ab'")}"
  ) fails SourceError { line: 4, message: "Python raises TypeError here" }
}

test "a roll can be rounded to digits, or be where a sum or a count starts" {
  expect first_draw("return round(randint(4, 7), -1)") == "0 1/2, 10 1/2"
  expect first_draw("return int(sum([1, 2], randint(1, 10**9)) < 5)")
    == "0 999999999/1000000000, 1 1/1000000000"
  expect first_draw("return int(sum([[random.random()], [0]], [1])[1] < 0.25)") == "0 3/4, 1 1/4"
  expect first_draw("for n, _ in enumerate([0], randint(1, 2)): return n") == "1 1/2, 2 1/2"
}

test "a large roll can be looked for in a range" {
  expect first_draw("if randint(1, 1_000_000) in range(1, 6001): return 'gem'")
    == "None 497/500, gem 3/500"
}

type Lucky = Int where 1 <= it <= 50
type Stride = Int where 1 <= it <= 4

test "`in` has its exact odds on a roll of any size, in any collection" (
  low: Lucky,
  high: Lucky,
  stride: Stride,
) {
  var numbers = List<Int>()
  for number in low..high by stride { numbers.push(number) }
  range = "range({low}, {high}, {stride})"
  collection = each(
    range,
    "range({numbers.last() else 0}, {low - 1}, -{stride})",
    "list({range}) * 2 + [None, 0.5, -1]",
    "tuple(n * 1.0 for n in {range})",
    "\{{numbers.map(number => "{number}: 0").join(", ")}}",
  )
  sides = each(100, 1_000_000_000_000)
  test_for = each("if ROLL in {collection}", "if not ROLL not in {collection}")
  roll = each("randint(1, {sides})", "({sides} - random.randrange({sides}))")

  hit = Fraction.ratio(numbers.size, sides)
  miss = Fraction.ratio(sides - numbers.size, sides)
  expect first_draw(test_for.replace("ROLL", roll) + ": return 'gem'")
    == if hit.is_zero() { "None 1" } else { "None {miss}, gem {hit}" }
}

test "a range of any size can be the running totals" {
  pick = "random.choices(range(SIZE), cum_weights=range(0, 2 * SIZE, 2))[0]"
  expect first_draw("return " + pick.replace("SIZE", "3")) == "1 1/2, 2 1/2"
  expect first_draw("return " + pick.replace("SIZE", "10**12"), Limits { rolls: 1, states: 1 })
    == "(too_many_states) 999999999998/999999999999, 1 1/999999999999"
}

test "a range of running totals gives what the list of its items does" (
  low: Lucky,
  high: Lucky,
  stride: Stride,
) {
  if low == high { return }
  range = "range({low - 1}, {high - 1}, {if low < high { stride } else { -stride }})"
  [of_range, of_list] = [range, "list({range})"].map(
    totals => first_draw("return random.choices({range}, cum_weights={totals})[0]") catch e {
      e.message
    }
  ) else panic("there are two")
  expect of_range == of_list
}

type StateLimit = Int where 1 <= it <= 80

test "logging a stored roll uses up no states" (states: StateLimit) {
  body = """
    roll = randint(1, 6)
    luck = random.random()
    LOG
    tier = [0, 1, 1, 0, 1, 0][roll - 1] + (luck < 0.5)
    for _ in range(30):
     LOG
    while randint(0, 2) == 0:
     LOG
    return tier
    """
  line = each(
    "print('rolled', roll, luck)",
    `print(f'{roll} and {luck}')`,
    `print((roll, [luck]), {'roll': roll})`,
  )
  limits = Limits { rolls: 100, states }
  expect first_draw(body.replace("LOG", line), limits)
    == first_draw(body.replace("LOG", "pass"), limits)
}

test "a variable that's only logged still has to be set" {
  body = "if randint(0, 1): n = 1\nif randint(0, 1): pass\nif randint(0, 1): print(n)"
  expect first_draw(body) fails SourceError {
    line: 6,
    message: "Python raises NameError for `n` here",
  }

  expect first_draw("n = 0\n" + body) == "None 1"
}

test "a roll is the same roll in a collection, and a collection of rolls is one like any other" {
  setup = "r = randint(1, 10**9)\nkept = [(0, r), \{1: r}]\n"
  expect first_draw(
    setup + "if r <= 10**8: return int({each("kept[0][1]", "kept[1][1]")} <= 10**8)"
  ) == "1 1/10, None 9/10"
  expect first_draw(setup + "if (0, 5) in kept: return 'gem'")
    == "None 999999999/1000000000, gem 1/1000000000"
  expect first_draw(
    setup + each("kept += [1]", `[r] in {1: 2}`, "kept[2]", "a, = kept", "kept < 1")
  ) fails SourceError { line: 6, .. }
}

test "a roll that goes into a tally isn't forgotten while a collection holds it" {
  body = """
    global gold
    gold = 0
    kept = [randint(1, 4)]
    gold += kept[0]
    if randint(1, 2) == 1 and kept[0] == 4: return 'gem'
    """
  expect first_draw(body) == "None 7/8, gem 1/8"
}
