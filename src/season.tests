import ./sample_games { compiled, gem_or_coal }
import ./syntax { SourceError }

const usual = Limits { rolls: 100, states: 10_000 }

fn analyzed(source: Str, draws: DrawCount, limits: Limits = usual) -> Season {
  code = compiled("from random import randint, random\n" + source)
  analyze(code, draws, limits, [:named("gem")])
}

fn Season.gem(self) -> PrizeOdds {
  @rewards.first_where(found => found.name == :named("gem")) else panic("it's always listed")
}

fn Season.gem_guarantee(self) -> Guarantee { @guarantee(@gem().luck) }

test "the counter is carried from draw to draw" {
  found = analyze(compiled(gem_or_coal), 3, usual)

  // The three draws give a gem with the chances 1/4, 1/4 and 9/16 + 7/16 * 1/4.
  expect "{found.gem().chances}" == "Chances \{ first_draw: 1/4, average: 25/64 }"
  expect found.gem_guarantee() == :by_draw(3) and found.gem().luck.dry_spell_limit == 2
  expect found.unexplored.average.is_zero() and found.gaps.is_empty()
}

test "a guarantee beyond the span isn't one" {
  found = analyze(compiled(gem_or_coal), 2, usual)
  expect found.gem_guarantee() == :avoidable and "{found.gem().luck.at_least_once}" == "7/16"
}

test "a roll that's stored between draws is made only once" {
  source = each(
    "LUCK = randint(1, 4)\ndef drop(): return 'gem' if LUCK == 1 else None",
    "LUCK = random()\ndef drop(): return 'gem' if LUCK < 0.25 else None",
    "def won(luck=randint(1, 4)): return luck == 1\ndef drop(): return 'gem' if won() else None",
    "def drop(luck):\n luck = luck or randint(6, 9)\n return 'gem' if luck == 9 else None, luck",
  )

  expect "{analyzed(source, 50).gem().luck.at_least_once}" == "1/4"
}

test "a roll that a counter starts as is forgotten, unless a call needs that default" {
  source = "def drop(n=randint(0, 19)): return None, (n + 1) % 20"
  expect analyzed(source, 30, Limits { ..usual, states: 50 }).gaps.is_empty()

  again = "def drop(n=randint(1, 4)): return drop() if n == 0 else ('gem' if n == 1 else None, 0)"
  expect "{analyzed(again, 9).gem().luck.at_least_once}" == "1/4"
}

test "a small roll that's worked on in every draw doesn't get a state for each history" {
  source = """
    def drop(meter=randint(0, 9)):
        if meter >= 20:
            return 'gem', 0
        return None, meter + (1.5 if randint(0, 1) else 0.5)
    """
  expect analyzed(source, 50, Limits { ..usual, states: 500 }).gaps.is_empty()
}

test "a counter that's never reset guarantees only the first gem" {
  found = analyzed("def drop(n): return 'gem' if n == 2 or randint(0, 1) else None, n + 1", 10)
  expect found.gem_guarantee() == :by_draw(3) and found.gem().luck.dry_spell_found == 7
}

test "rerolling until a gem comes is only almost sure" {
  found = analyzed("def drop():\n while randint(0, 1): pass\n return 'gem'", 2)
  expect found.gem().chances.average.is_one() and found.gem_guarantee() == :almost_surely_by_draw(1)
}

test "an unexplored path spoils a guarantee, and the draws after it" {
  source = "def drop(): return 'gem' if randint(0, 1) else drop()"
  found = analyzed(source, 2, Limits { ..usual, rolls: 2 })
  expect "{found.unexplored}" == "Chances \{ first_draw: 1/4, average: 11/32 }"
  expect found.gem_guarantee() == :unknown
  expect found.gem().luck.dry_spell_found == 0 and found.gem().luck.dry_spell_limit == 2
}

test "counters beyond the limit on states are left unexplored" {
  found = analyzed("def drop(n): return 'gem' if n >= 0 else None, n + 1", 8, Limits {
    ..usual,
    states: 6,
  })

  expect "{found.unexplored.average}" == "1/4" and found.gaps.keys() == [Gap.too_many_states]
}

test "a fault beyond the span isn't reached" {
  source = "def drop(n): return ['gem', 'coal'][n], n + 1"
  expect analyzed(source, 2).rewards.size == 2
  expect analyzed(source, 3) fails SourceError { line: 2, .. }
}
