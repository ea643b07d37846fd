import ./sample_games { compiled }

// Returns the bound for the one `+=` in the source, over ten draws.
fn updates(source: Str) -> Int {
  routines = compiled(source).routines
  times = most_times(routines, 10)
  for number, routine in routines {
    if routine.code.find_where(step => step.op is :update(_)) is some(at) {
      return times[number][at]
    }
  }

  panic("there's an update")
}

const helper = "def add(n): n += 1\n"

test "the top level runs once, and a function as often as all its calls" {
  expect updates("n = 0\nn += 1\ndef drop(): pass") == 1
  expect updates("def drop(n):\n while n: pass\n n += 1\n while n: pass") == 10
  expect updates(helper + "def two(): add(1), add(2)\ntwo()\ndef drop(): two(), add(3)") == 32
}

test "a loop or recursion has no bound" {
  drop = each(
    "def drop():\n while add(1): pass",
    "def drop(): [add(n) for n in ()]",
    "for n in (): add(n)\ndef drop(): pass",
    "def drop(): add(1), drop()",
    "def again(): drop(), add(1)\ndef drop(): again()",
  )
  expect updates(helper + drop) == countless
}
