test "a table may leave out columns and cells" {
  [gem, blank] = parse(
    "\u{feff}Reward, within ,chance\r\n\"gem, red\", 90,\r\n(nothing),,5%\r\n"
  ) else {
    panic("there are two rows")
  }

  expect gem == Entry { reward: :named("gem, red"), first_draw: none, average: none, within: 90 }
  expect blank.reward == :nothing and blank.first_draw?.text == "5%"
}

test "a table with a mistake is refused at that line" {
  expect parse(
    each("", "chance\n1%", "reward,withn\ngem,9", "reward,chance,Chance\ngem,1%,2%")
  ) fails TableError { line: 1, .. }
  rest = each("gem,2%,", ",1%,", "coal,,", "coal,0.5,", "coal,,0", "coal,1%", "\"coal")
  expect parse("reward,chance,within\ngem,1%,\n{rest}") fails TableError { line: 3, .. }
}

const tiers = """
  group,member
  loot,weapon
  loot,coal
  weapon,sword
  weapon,bow
  metal,sword
  metal,helm
  blade,sword
  """

test "a name may have a row of its own, and one for each group that holds its rewards" {
  rows = "sword,1%,\nsword,2%,weapon\nsword,3%,loot\nblade,4%,metal\nweapon,5%,weapon"
  entries = parse("reward,chance,of\n{rows}", groups.parse(tiers))
  expect entries.map(entry => entry.share_of?.label() else "")
    == ["", "weapon", "loot", "metal", "weapon"]
}

test "a share with a mistake is refused at that line" {
  mistakes: List<(Text, Text)> = [
    ("sword,1%,,wepon", "wepon isn't a group"),
    ("sword,1%,,sword", "sword isn't a group"),
    ("coal,1%,,weapon", "weapon doesn't hold coal"),
    ("(nothing),1%,,loot", "loot doesn't hold (nothing)"),
    ("metal,1%,,loot", "loot doesn't hold every reward of metal"),
    ("loot,1%,,weapon", "weapon doesn't hold every reward of loot"),
    ("bow,1%,9,weapon", "a row can't have both `of` and `within`"),
    ("bow,,9,weapon", "a row can't have both `of` and `within`"),
    ("bow,,,weapon", "bow has no figures"),
    ("sword,2%,,weapon", "sword is listed twice as a share of weapon"),
  ]
  (row, expected) = each(mistakes)
  text = "reward,chance,within,of\nsword,1%,,weapon\n{row}"
  expect parse(text, groups.parse(tiers)) fails TableError { line: 3, message }
    and message == expected
}

test "without groups, an `of` has to be empty" {
  expect parse("reward,chance,of\ngem,1%,\ngem,1%,rare") fails TableError { line: 3, .. }
}
