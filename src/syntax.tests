fn only_action(source: Str) -> Action {
  [statement] = Python.parse(source) else panic("the source has one statement")
  statement.action
}

test "statements come with their lines" {
  expect Python.parse("import random as r\n\npity += 1\n") == [
    Statement { line: 1, action: :import_as("r", "random") },
    Statement { line: 3, action: :update(:variable("pity"), :add, :constant(:integer(1))) },
  ]
}

test "what has no form keeps its source" {
  expect only_action("with lock:\n  pass") == :unsupported("with lock:")
  expect only_action("@cache\ndef roll(): pass") == :unsupported("@cache")
  expect only_action("from tables import *") == :unsupported("from tables import *")
  expect only_action("a is b") == :evaluate(:unsupported("a is b"))
  expect only_action("9223372036854775808") == :evaluate(:unsupported("9223372036854775808"))
}

test "in a game that may log, the source that's kept stops at its first string" {
  mention = each("print", "import logging.config", "from logging import info as say")
  expect Python.parse("note(1, \"it's\", 2) >> 1\n{mention}")[0].action
    == :evaluate(:unsupported("note(1, '..."))
  expect Python.parse("assert n, 'secret'\n{mention}")[0].action is :branch(_, [failure])
    and failure.action == :raise_error("assert n, '...")
  expect only_action("note('a') >> 1") == :evaluate(:unsupported("note('a') >> 1"))
}

test "code with no form doesn't get the file refused, whatever characters it has" {
  space = each("\u{3000}", "\u{200d}", "\u{a0}", "\t", "é")
  line = each("def label(names): return F", "if F: pass", "raise Error(F)", "with F: pass")
  expect Python.parse(line.replace("F", "f\"\{'{space}'.join(names)}\"")).size == 1
}

test "a script's own main block is left out" {
  expect Python.parse("if __name__ == \"__main__\":\n  play()").is_empty()
}

test "a long chain of elif is flat" {
  action = only_action("if a: pass\n" + "elif a: pass\n".repeat(600))
  expect action is :branch(arms, []) and arms.size == 601 and arms[600].line == 601
}

test "code that Python rejects is refused" {
  expect Python.parse("x = 1\ny = (") fails SourceError { line: 2, .. }
  expect Python.parse("break") fails SourceError { line: 1, .. }
  expect Python.parse([0xff, 0xfe]) fails SourceError { .. }
  expect Python.parse([0]) fails SourceError { .. }
  expect Python.parse("x = 1" + " + 1".repeat(100_000)) fails SourceError { .. }
}

test "code of any depth is either read or refused" {
  (opening, closing) =
    each(("1 + ", ""), ("[", "]"), ("f(k=", ")"), ("1 if a else ", ""), ("[0 for a in b if ", "]"))
  for depth in 10..400 by 10 {
    statements = Python.parse(opening.repeat(depth) + "1" + closing.repeat(depth)) catch _ {
      expect depth > 40
      continue
    }

    expect statements.size == 1
  }
}
