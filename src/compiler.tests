import ./machine { Machine }
import ./sample_games { compiled }

// Returns the rewards of the first draws, for code that never rolls.
fn rewards(source: Str, count: Int = 1) -> Text {
  code = compiled(source)
  var running = Machine(code), found = List<Text>()
  while found.size < count {
    if running.run(code) is :awarded(reward) {
      found.push(if reward is :named(name) { name } else { "-" })
    }
  }

  found.join(" ")
}

fn evaluated(expr: Str) -> Text { rewards("def drop(): return {expr}") }

fn refusal(source: Str) -> Text {
  rewards(source) catch e { "{e.line}: {e.message}" }
}

test "operators short-circuit, and give their operands" {
  expect evaluated("0 or '' or 'c' or 1 // 0") == "c"
  expect evaluated("2 and 0 and 1 // 0") == "0"
  expect evaluated("'in' if 1 < 2 <= 2 and not 3 < 2 < 1 // 0 else 'out'") == "in"
  expect evaluated(`{'a': [4, 5]}['a'][-1]`) == "5"
}

test "a counter is carried in a global or in a parameter" {
  expect rewards("n = 0\ndef drop():\n global n\n n += 1\n if n % 3 == 0: return 'gem'", 4)
    == "- - gem -"
  expect rewards("def drop(a, b=1): return a, b, a + b", 6) == "0 1 1 2 3 5"
}

test "loops break, continue and fall into their else" {
  source = """
    def drop():
        total = 0
        for low, high in [(1, 2), (0, 0), (3, 9), (100, 100)]:
            if low == 0:
                continue
            while low < high:
                low += 1
                if low == 5:
                    break
            else:
                total += 1000
            total += low
            if high == 9:
                break
        else:
            total = -1
        return total
    """
  expect rewards(source) == "1007"
}

test "arguments go by position, keyword or default" {
  source = "def f(a, b=2, c=3): return 100 * a + 10 * b + c\ndef drop(): return f(c=7, a=1)"
  expect rewards(source) == "127"
}

test "a call whose arguments don't fit is refused for its first mistake" {
  (call, what) = each(
    ("f(1, a=2)", "two values for `a`"),
    ("f(1, 2)", "so many arguments to `f`"),
    ("f(b=1 >> 2)", "the argument `b` to `f`"),
    ("f(a=1 >> 2, b=1)", "`1 >> 2`"),
    ("len(obj=[])", "keywords to `len`"),
    ("round(1, number=2)", "two values for `number`"),
    ("random.choices([1], [1], [1])", "so many arguments to `random.choices`"),
    ("random.choices([1], n=1)", "the argument `n` to `random.choices`"),
    ("sum(iterable=[1])", "these arguments to `sum`"),
    ("sum([1], iterable=[1])", "these arguments to `sum`"),
    ("sum([1], 2, start=3)", "these arguments to `sum`"),
  )
  expect refusal("import random\ndef f(a): pass\ndef drop(): {call}") == "3: can't follow {what}"
}

test "only code that a draw can reach has to be supported" {
  expect rewards("import os\ndef save():\n with f: pass\ndef drop(): return 'a'") == "a"
  expect refusal("def drop():\n if False:\n  with f: pass") == "3: can't follow `with f:`"
}

test "a change that another name could see is refused" {
  expect refusal("A = [1]\ndef drop():\n b = A\n b += [2]") == "4: can't follow a change to a list"
  expect refusal("A = [1]\ndef drop():\n A[0] += 1")
    == "3: can't follow a change to `A[0]`. Keep it in a plain variable"
}

test "mistakes in the game's code are reported" {
  expect refusal("n = 0\ndef drop():\n n += 1") == "3: Python raises NameError for `n` here"
  expect refusal("x = f()\ndef f(): pass\ndef drop(): pass")
    == "1: Python raises NameError for `f` here"
  expect refusal("def drop():\n assert 1 > 2") == "2: `assert 1 > 2` can raise an exception"
  expect refusal("def drop(pity): return 'a'")
    == "1: this function has to return its reward, and then each of its parameters"
  expect refusal("def roll(): pass")
    == "0: there's no plain function named `drop`. Use --function to choose from: roll"
}

test "built-in functions and a dict's methods" {
  expect evaluated("min(3, 2, 4) + max([10, 30]) + abs(-100) + len(range(0, 9, 2))") == "137"
  expect evaluated("int(-2.9) * 100 + round(2.5) * 10 + round(3.5)") == "-176"
  expect evaluated(`sum({'a': 1, 'b': 2}.values()) + {}.get('c', 10)`) == "13"
  expect evaluated(`list({'a': 1}.items())[0][0]`) == "a"
  expect evaluated("list(enumerate(zip([1, 2, 3], (4, 5))))[-1] == (1, (2, 5)) and 'yes'") == "yes"
}

test "a number is rounded to given digits by its exact value, with a tie going to the even one" {
  (number, digits, rounded) = each(
    ("0.126", "2", "0.13"),
    ("0.125", "2", "0.12"),
    ("0.375", "2", "0.38"),
    ("2.675", "2", "2.67"),
    ("-0.285", "2", "-0.28"),
    ("5e-324", "323", "0"),
    ("0.1", "10**18", "0.1"),
    ("1e300", "-10**18", "0"),
    ("1250", "-2", "1200"),
    ("-1350", "-2", "-1400"),
    ("2**62 + 1", "3", "2**62 + 1"),
    ("7", "-10**18", "0"),
    ("2.5", "None", "2"),
  )
  expect evaluated("round({number}, {digits}) == {rounded} and 'yes'") == "yes"
}

test "a float that's rounded to digits is still a float, and may be too large" {
  expect evaluated("round(25, -1)") == "20"
  expect refusal("def drop(): return round(25.0, -1)")
    == "1: a reward has to be a string, an int or None, and not a float"
  expect refusal("def drop(): round(1.7e308, -308)") == "1: Python raises OverflowError here"
}

test "a list is numbered or summed from a given start" {
  expect evaluated("list(enumerate('ab', -1)) == [(-1, 'a'), (0, 'b')] and 'yes'") == "yes"
  expect evaluated("sum([1, 2], 10) + sum(range(4), start=100)") == "119"
  expect evaluated("sum([[1], [], [2, 3]], [0]) == [0, 1, 2, 3] and 'yes'") == "yes"
  expect evaluated("sum(range(1, 4), 1e16) == 1e16 + 1 + 2 + 3 != 1e16 + 6 and 'yes'") == "yes"
  wrong = each("[], ''", "[(1,)], []", "[[1], 2], []")
  expect refusal("def drop(): sum({wrong})") == "1: Python raises TypeError here"
}

test "a sum's start is worked out after its generator's first iterable, and before its items" {
  source = """
    n = 0
    def bump():
        global n
        n += 1
        return n
    def drop(): return sum((100 * bump() + 10 * first for first in [bump()]), bump())
    """
  expect rewards(source) == "312"
}

test "a string is repeated, indexed, measured and looped over by its characters" {
  expect evaluated("'ab' * 2 + 2 * 'é' + 'x' * -1 + 'y' * True") == "ababééy"
  expect evaluated("'aé日🎲'[1] + 'aé日🎲'[-1] + 'abc'[2]") == "é🎲c"
  expect evaluated("len('aé日🎲') * 10 + len('')") == "40"
  expect evaluated("[a + b for a, b in zip('日本', 'xyz')][1]") == "本y"
  expect refusal("def drop(): return 'é'[{each(1, -2)}]") == "1: Python raises IndexError here"
  expect refusal("def drop(): return 1 in {each("''", "'1'")}") == "1: Python raises TypeError here"
}

test "the game's own names hide the built-in ones" {
  expect rewards("def max(a, b): return 'mine'\ndef drop(): return max(1, 2)") == "mine"
  expect refusal("len = 3\ndef drop(): return len([])")
    == "2: can't follow a call through the variable `len`"
}

test "an iterator can't be stored, since Python would use it up" {
  expect refusal("PAIRS = zip([1], [2])\ndef drop(): pass")
    == "1: can't follow `zip` unless it's in a `for` or a `list(...)`"
}

test "a comprehension has its own variables" {
  expect rewards(
    "def drop():\n x = [1, 2, 3]\n y = [x * 10 for x in x if x != 2]\n return sum(x + y)"
  ) == "46"
  expect evaluated("sum(a * b for a in range(4) for b in range(a))") == "11"
}

test "a generator isn't followed where Python might leave part of it unrun" {
  expect refusal("def drop():\n for x in (y for y in [1]): break")
    == "2: can't follow a generator outside `list`, `tuple`, `sum`, `min` or `max`"
}

test "a list can be among a dict's values, but Python raises if it's looked up as a key" {
  dict = `{1: [2]}`
  expect evaluated(
    "[2] in {dict}.values() and (1, [2]) in {dict}.items() and 1 in {dict}.keys() and 'yes'"
  ) == "yes"
  lookup = each("[2] in {dict}.keys()", "([2], 1) in {dict}.items()")
  expect refusal("def drop(): return {lookup} or 'no'") == "1: can't follow a list as a key"
}

test "a name isn't used before Python would have bound it" {
  expect refusal("n = random.randint(1, 1)\nimport random\ndef drop(): return n")
    == "1: Python raises NameError for `random` here"
  expect refusal(
    "def drop():\n for n in (0, 1):\n  r = [y for x in [1] if n == 0 or y for y in [5]]\n return r[0]"
  ) == "3: Python raises NameError for `y` here"
}

test "code that's skipped is refused if it could change the draws" {
  expect refusal("def drop():\n assert True, (yield)\n return 1")
    == "2: can't follow `assert True, (yield)`"
  expect refusal("n = 1\ndef rig():\n global n\n n = 0\nx: rig() = 1\ndef drop(): return n")
    == "5: can't follow `x: rig() = 1`"
}

test "a range of any size is read without being listed" {
  expect evaluated("max(range(10**12)) + min(range(10**12, 0, -1))") == "1000000000000"
  expect evaluated("sum(range(10**9 + 1))") == "500000000500000000"
  expect evaluated("7.0 in range(10**12) and 7.5 not in range(10**12) and 'yes'") == "yes"
  expect rewards("def drop():\n for at, n in enumerate(range(5, 10**12)):\n  if at == 2: return n")
    == "7"
}

type Bound = Int where -9 <= it <= 9

test "a range gives what the list of its items does" (start: Bound, stop: Bound, step: Bound) {
  if step == 0 { return }
  range = "range({start}, {stop}, {step})"
  form = each(
    "sum(R)",
    "max(R)",
    "min(R)",
    "max(zip(R, [3, 9, 1]))[1]",
    "min(zip([3, 1, 9], R))[1]",
    "int(2.0 in R) + 2 * (2.5 in R) + 4 * (True in R) + 8 * (None in R)",
  )
  [of_range, of_list] = [range, "list({range})"].map(
    items => refusal("def drop(): return {form.replace("R", items)}")
  ) else panic("there are two")
  expect of_range == of_list
}

test "a collection that would be too large is refused before it's built" {
  built = each("(1,) * 10**12", "list(range(10**12))", "[n for n in range(10**7 + 1)]")
  expect refusal("def drop():\n return len({built})")
    == "2: can't follow a list, tuple or string of more than 10,000,000 items"
}

// The line is line 3.
fn with_line(setup: Str, line: Str) -> Text {
  refusal("{setup}\ndef drop():\n {line}\n return 'gem'")
}

test "a log line prints, or calls one of the log's five levels under any name" {
  level = each("debug", "info", "warning", "error", "critical")
  expect with_line("print()", "print('%d', 1, [2.5], None)") == "gem"
  expect with_line("import logging", "logging.{level}('%d and %d', 'a')") == "gem"
  expect with_line("import logging as notes", "notes.{level}(1)") == "gem"
  expect with_line("from logging import {level} as say", "say(1)") == "gem"
}

test "a log line's arguments are followed" {
  counted =
    "n = 0\ndef bump():\n global n\n n += 1\ndef drop():\n print(bump(), [bump()])\n return n"
  expect rewards(counted, 2) == "2 4"
  expect with_line("", "print('a', 1 // 0)") == "3: Python raises ZeroDivisionError here"
  expect with_line("", "print(n); n = 1") == "3: Python raises NameError for `n` here"
  expect with_line("", "print(n)") == "3: can't follow `n`, which this file doesn't define"
  expect refusal("logging.info(1)\nimport logging\ndef drop(): pass")
    == "1: Python raises NameError for `logging` here"
}

test "any other use of `print` or the log is refused" {
  (line, what) = each(
    ("print('a', end='')", "keywords in a log line"),
    ("logging.info(msg='a')", "keywords in a log line"),
    ("logging.info()", "a log line with no message"),
    ("return print('a')", "a use of a log line's result"),
    ("print(logging.info('a'))", "a use of a log line's result"),
    ("1 and print('a')", "a use of a log line's result"),
    ("logging.exception('a')", "`logging.exception`"),
    ("logging.basicConfig()", "`logging.basicConfig`"),
    ("logging.root.info('a')", "`logging.root.info`"),
    ("print(logging)", "`logging`"),
    ("print(*['a'])", "`*['...`"),
    ("print('a', **more)", "`print('...`"),
  )
  expect with_line("import logging", line) == "3: can't follow {what}"
}

test "a call that only looks like a log line isn't one" {
  expect with_line("def print(n): 1 // n", "print(0)") == "1: Python raises ZeroDivisionError here"
  expect with_line("from rich import print", "print(1)") == "3: can't follow `rich.print`"
  expect with_line("", "print = 1; print(1)")
    == "3: can't follow a call through the variable `print`"
  expect with_line("import logging", "logging = 1; logging.info(1)")
    == "3: can't follow a call through the variable `logging`"
  expect with_line("", "logging.info(1)") == "3: can't follow `logging.info`"
  expect with_line("import mine as logging", "logging.info(1)") == "3: can't follow `mine.info`"
}

test "a logger is asked for with no name, a literal one or the module's" {
  name = each("", "'drops'", "__name__")
  setup = each(
    "import logging; log = logging.getLogger({name})",
    "import logging; log: logging.Logger = logging.getLogger({name})",
    "from logging import getLogger as get; other = log = get({name})",
  )
  expect with_line(setup, "log.{each("debug", "info", "warning", "error", "critical")}(1)") == "gem"
}

test "a name that's set in any other way isn't a logger" {
  setup = each(
    "log = GET('a' + 'b')",
    "log = GET(5)",
    "log = GET('a', 'b')",
    "log = GET(name='a')",
    "log = GET(__name__); __name__ = 5",
    "log = GET(); log = GET()",
    "log = GET(); log = None",
    "log = GET(); import log",
    "other = log = GET(); other = None",
    "log, = GET()",
    "log = GET()\ndef reset():\n global log\n log = None",
    "if True: log = GET()",
  ).replace("GET", "logging.getLogger")
  expect with_line("import logging\n{setup}", "pass") == "2: can't follow `logging.getLogger`"
  expect with_line("import logging", "log = logging.getLogger()")
    == "3: can't follow `logging.getLogger`"
}

test "a logger is only for log lines, once it's been set" {
  setup = "import logging; log = logging.getLogger()"
  line = each("log.setLevel(1)", "log.warn(1)", "log.get(1)", "log(1)", "a = log", "print(log)")
  expect with_line(setup, line) == "3: can't follow this use of the logger `log`"
  expect with_line(setup, "log = 1; log.info(1)")
    == "3: can't follow a call through the variable `log`"
  expect with_line("log.info(1); {setup}", "pass") == "1: Python raises NameError for `log` here"
  expect with_line("log = logging.getLogger(); import logging", "pass")
    == "1: Python raises NameError for `logging` here"
}

test "a formatted string's fields are followed, in order" {
  expect with_line("n = 1", `print(f"", f"{{a}} {n} {[n][0] + 1:}" "b")`) == "gem"
  expect with_line("", `print(f"{1} {[][0]} {1 // 0}")`) == "3: Python raises IndexError here"
}

test "a field has no conversion or format" {
  field = each("n!r", "n!s", "n!a", "n=", "n:5", "n:.2f", "n:d", "n:,", `n:{n}`)
  expect with_line("n = 1", "print(f'\{{field}}')")
    == "3: can't follow a field with a conversion or a format"
}

test "a formatted string is only a log line's whole argument" {
  line = each("text = F", "F", "note(F)", "print('a' + F)", "print([F])", `print(f'{F}')`)
  expect with_line("def note(text): print(text)", line.replace("F", `f"secret {1}"`))
    == "3: can't follow a formatted string that isn't a log line's whole argument"
}
