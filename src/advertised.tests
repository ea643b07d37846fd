fn accepted(text: Str) -> Text {
  interval = figure_of(text)?.accepts else return "refused"
  "{interval.low} to {interval.high}"
}

expect accepted(each("0.6%", "0.60 %", "3/500", "3 in 500"))
  == "5999999999/1000000000000 to 6000000001/1000000000000"

expect accepted("~1.6%") == "31/2000 to 33/2000"
expect accepted("~0%") == "0 to 1/200"
expect accepted("0%") == "0 to 0" and accepted("100.00%") == "1 to 1"

expect accepted(each("0.6", "%", "-1%", "101%", "~101%", "3/2", "1/0", "1.2.3%", "~1/3", "1e-3%"))
  == "refused"

test "a table may leave out columns and cells" {
  [gem, blank] = parse(
    "\u{feff}Reward, within ,chance\r\n\"gem, red\", 90,\r\n(nothing),,5%\r\n"
  ) else {
    panic("there are two rows")
  }

  expect gem == Entry { reward: :named("gem, red"), first_draw: none, average: none, within: 90 }
  expect blank.reward == :nothing and blank.first_draw?.text == "5%"
}

test "a table with a mistake is refused at that line" {
  expect parse(
    each("", "chance\n1%", "reward,withn\ngem,9", "reward,chance,Chance\ngem,1%,2%")
  ) fails TableError { line: 1, .. }
  rest = each("gem,2%,", ",1%,", "coal,,", "coal,0.5,", "coal,,0", "coal,1%", "\"coal")
  expect parse("reward,chance,within\ngem,1%,\n{rest}") fails TableError { line: 3, .. }
}
