import ./syntax { Python }

const source = """
  import random as rng
  from random import choice
  RATE = 6

  def drop(luck):
      global pity
      for low, high in TIERS:
          if luck:
              pity += 1
              bonus = 2

  def twice(): pass
  def twice(): pass

  def cheat():
      global choice
      choice = None
  """

test "each name of a module has its meaning" {
  meanings = of_module(Python.parse(source))
  expect meanings.get("rng") == Meaning.imported("random")
  expect meanings.get(each("RATE", "pity")) == Meaning.variable
  expect meanings.get(each("twice", "choice")) == Meaning.ambiguous
  expect not meanings.has("bonus")
}

test "a name that's assigned is local, unless it's declared global" {
  meanings = of_module(Python.parse(source))
  some(:function(drop)) = meanings.get("drop") else panic("it's defined")
  expect locals_of(drop.function) == ["luck", "low", "high", "bonus"]
}
