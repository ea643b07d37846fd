import ./draw { Limits }
import ./sample_games { compiled }

fn audited(body: Str, rows: Str, draws: season.DrawCount = 6) -> List<Text> {
  findings_for(body, "reward,chance,average,within\n{rows}", draws, Groups.new())
}

fn findings_for(body: Str, csv: Str, draws: season.DrawCount, membership: Groups) -> List<Text> {
  entries = advertised.parse(csv, membership)
  source = "from random import randint, random\ndef drop(n):\n {body}"
  code = compiled(source)
  found = season.analyze(
    code,
    draws,
    Limits { rolls: 4, states: 100 },
    entries.map(entry => entry.reward),
    membership,
  )
  findings(found, entries).map(finding => "{finding.verdict.name} {finding.text()}")
}

const pity = "return ('gem', 0) if n == 2 or randint(1, 4) == 1 else (None, n + 1)"

test "a true table has no findings" {
  expect audited(pity, "gem,25%,25/64,\n(nothing),3/4,~61%,", 3).is_empty()
  expect audited(pity, "gem,25%,,3", 6).is_empty()
  expect audited("return 'gem' if random() < 0.006 else None, n", "gem,0.6%,0.6%,").is_empty()
}

test "each false figure is found" {
  expect audited(pity, "gem,30%,39%,2\nruby,1%,0%,", 3) == [
    "disagrees gem: the first draw is advertised as 30%, and is 25%",
    "disagrees gem: the average is advertised as 39%, and is 39.0625%",
    "disagrees gem: it's advertised within 2 draws, and a player can go 2 without it",
    "disagrees ruby: the first draw is advertised as 1%, and is 0%",
  ]
  expect audited(pity, "(nothing),75%,,") == ["disagrees gem: it can drop, but isn't in the table"]
}

test "a small difference is shown with enough digits" {
  expect audited("return 'gem' if randint(1, 10 ** 9) <= 6000001 else None, n", "gem,0.6%,,")
    == ["disagrees gem: the first draw is advertised as 0.6%, and is 0.6000001%"]
}

test "nearly always isn't always, and nearly never isn't never" {
  body = "return 'gem' if random() < 0.7 + 0.2 + 0.1 else 'coal', n"
  expect audited(body, "gem,100%,,\ncoal,0%,,") == [
    "disagrees gem: the first draw is advertised as 100%, and is >99.999999999999%",
    "disagrees coal: the first draw is advertised as 0%, and is <0.000000000001%",
  ]
}

test "a promise that's longer than half the span isn't confirmed" {
  expect audited(pity, "gem,,,3", each(1..6))
    == ["undecided gem: it's advertised within 3 draws, which needs --draws 6 or more to confirm"]
}

test "the longest promise that a table can hold is doubled without overflow" {
  expect audited(pity, "gem,,,{Int.max_value()}") == [
    "undecided gem: it's advertised within 9,223,372,036,854,775,807 draws, "
      + "which needs --draws 18446744073709551614 or more to confirm",
  ]
}

test "unexplored paths leave a figure undecided, unless they couldn't save it" {
  body = "return ('gem', n) if randint(0, 1) else drop(n)"
  expect audited(body, "gem,100%,50%,1", 1) == [
    "undecided gem: the first draw is advertised as 100%, and is between 93.75% and 100%",
    "disagrees gem: the average is advertised as 50%, and is between 93.75% and 100%",
    "undecided gem: it's advertised within 1 draw, which needs --draws 2 or more to confirm",
    "undecided an unexplored path could give a reward that isn't in the table",
  ]
  expect audited(body, "gem,,,1", 2) == [
    "undecided gem: it's advertised within 1 draw, and the longest dry spell may be 2",
    "undecided an unexplored path could give a reward that isn't in the table",
  ]
}

test "a promise that's confirmed is still kept in a far longer run, however the count is reset" {
  resets: List<Text> = ["0", "1", "-2", "n", "n + 1"]
  source = """
    from random import randint
    def drop(n):
      if n {each("==", ">=")} {each(0..4)}: return 'gem', {each(resets)}
      if randint(1, 4) == 1: return 'gem', {each(resets)}
      return None, n + 1
    """
  code = compiled(source)
  limits = Limits { rolls: 4, states: 1000 }
  for draws in 1..=12 {
    found = season.analyze(code, draws, limits)
    for within in 1..=6 {
      entries = advertised.parse("reward,within\ngem,{within}")
      if overall(findings(found, entries)) is :agrees {
        expect findings(season.analyze(code, 40, limits), entries).is_empty()
      }
    }
  }
}

test "a reward that never drops needn't be listed, even if the season has it" {
  code = compiled("def drop(): return 'gem'")
  found = season.analyze(code, 2, Limits { rolls: 4, states: 100 }, [:named("ruby")])
  expect findings(found, advertised.parse("reward,chance\ngem,100%")).is_empty()
}

const tiers = "group,member\nloot,weapon\nloot,coal\nweapon,sword\nweapon,bow\nrelic,grail"

// A sword and a bow each come one time in eight, and one of them comes by the third draw.
const weapons = "return (['sword', 'bow'][randint(0, 1)], 0) "
  + "if n == 2 or randint(1, 4) == 1 else ('coal', n + 1)"

fn audited_by_tier(rows: Str, draws: season.DrawCount = 6) -> List<Text> {
  findings_for(weapons, "reward,chance,average,within\n{rows}", draws, groups.parse(tiers))
}

test "a group is judged as a reward is" {
  expect audited_by_tier("weapon,25%,~40.27%,3\ncoal,75%,,\nrelic,0%,,").is_empty()
  expect audited_by_tier("weapon,30%,39%,2\ncoal,75%,,\nrelic,1%,,", 3) == [
    "disagrees weapon: the first draw is advertised as 30%, and is 25%",
    "disagrees weapon: the average is advertised as 39%, and is 39.0625%",
    "disagrees weapon: it's advertised within 2 draws, and a player can go 2 without it",
    "disagrees relic: the first draw is advertised as 1%, and is 0%",
  ]
}

test "a group's row lists its rewards at any depth, and no others" {
  expect audited_by_tier("loot,100%,,").is_empty()
  expect audited_by_tier("weapon,25%,,") == ["disagrees coal: it can drop, but isn't in the table"]
  expect audited_by_tier("sword,12.5%,,\ncoal,75%,,")
    == ["disagrees bow: it can drop, but isn't in the table"]
}

fn shares_audited(body: Str, rows: Str) -> List<Text> {
  findings_for(body, "reward,chance,average,of\n{rows}", 3, groups.parse(tiers))
}

test "each of a name's rows is judged by itself" {
  rows = "loot,100%,,\nsword,12.5%,,\nsword,1/2,1/2,weapon\nsword,1/2,,loot\nweapon,1/4,1/4,loot"
  expect shares_audited(weapons, rows) == [
    "disagrees sword: the first draw is advertised as 1/2 of loot, and is 12.5%",
    "disagrees weapon: the average is advertised as 1/4 of loot, and is 39.0625%",
  ]
}

test "a share's row lists its own rewards, and not those of its `of`" {
  expect shares_audited(weapons, "weapon,25%,,loot")
    == ["disagrees coal: it can drop, but isn't in the table"]
}

test "not even 0% is a true share of a group that has no chance" {
  expect shares_audited(weapons, "loot,100%,,\ngrail,,0%,relic")
    == ["disagrees grail: the average is advertised as 0% of relic, and relic has no chance"]
}

test "a group that only unexplored paths could give leaves any share open" {
  expect shares_audited(
    "return ('coal', n) if randint(0, 1) else drop(n)",
    "coal,100%,,loot\nbow,5%,,weapon",
  )
    == [
      "undecided coal: the first draw is advertised as 100% of loot, and is between 93.75% and 100%",
      "undecided bow: the first draw is advertised as 5% of weapon, and is between 0% and 100%",
      "undecided an unexplored path could give a reward that isn't in the table",
    ]
}

test "a share's allowance is on the share, and with floats it grows as its group gets rarer" {
  // One in 10,000 is a weapon, and the sword's share is off by `slip` times 10^-12 of a half.
  slip = each(1, 2, 3, 20_000, 20_001)
  one = each("1", "int(1.0)")
  body = "r = randint({one}, 2 * 10**16)\n "
    + "return 'sword' if r <= 10**12 + {slip} else 'bow' if r <= 2 * 10**12 else None, n"
  allowed = if one == "1" { 1 } else { 20_000 }
  expect shares_audited(body, "sword,50%,50%,weapon\nbow,~50%,,weapon").size
    == if slip <= allowed { 0 } else { 2 }
}
