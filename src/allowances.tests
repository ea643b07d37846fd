import ./percent

fn accepted(text: Str, has_floats: Bool = true) -> Text {
  range = for_chance(figures.parse(text) else return "refused", has_floats)
  "{range.low} to {range.high}"
}

expect accepted(each("0.6%", "0.60 %", "3/500", "3 in 500"))
  == "5999999999/1000000000000 to 6000000001/1000000000000"

expect accepted("50%", has_floats: false)
  == "999999999999/2000000000000 to 1000000000001/2000000000000"

expect accepted("~1.6%", has_floats: false) == "31/2000 to 33/2000"
expect accepted("~1.6%") == "15499999999/1000000000000 to 16500000001/1000000000000"
expect accepted("~0%", has_floats: false) == "0 to 1/200"
expect accepted("~0%") == "0 to 5000000001/1000000000000"
expect accepted("0%", each(true, false)) == "0 to 0"
expect accepted("100.00%", each(true, false)) == "1 to 1"
expect accepted("1 in 1000000000000", each(true, false)) == "1/1000000000000 to 1/1000000000000"

expect accepted("99.9999999999%", each(true, false))
  == "999999999999/1000000000000 to 999999999999/1000000000000"

expect accepted(each("0.6", "%", "-1%", "101%", "~101%", "3/2", "1/0", "1.2.3%", "~1/3", "1e-3%"))
  == "refused"

type Millionths = Int where 0 <= it <= 1_000_000
type Places = Int where 0 <= it <= 3

fn accepts(text: Str, chance: Fraction, has_floats: Bool = true) -> Bool {
  range = for_chance(figures.parse(text) else panic("it's a figure"), has_floats)
  range.low.is_at_most(chance) and chance.is_at_most(range.high)
}

test "a rounded figure accepts just the chances that round to it" (
  chance: Millionths,
  places: Places,
) {
  last_place = 10.pow(4 - places)
  units = (chance / last_place + each(-1..=2)).clamp(0, 100 * 10.pow(places))
  decimals = if places == 0 { "" } else { ".{(units % 10.pow(places)).zero_pad(places)}" }
  expect accepts("~{units / 10.pow(places)}{decimals}%", Fraction.ratio(chance, 1_000_000))
    == (2 * (units * last_place - chance).abs() <= last_place)
}

test "with floats, an exact figure may be off by 10^-12 and no more, unless it's 0% or 100%" (
  shown: Millionths,
) {
  whole = 10.pow(13)
  chance = (shown * 10.pow(7) + each(-11, -10, -1, 0, 1, 10, 11)).clamp(0, whole)
  text = each(
    "{shown / 10_000}.{(shown % 10_000).zero_pad(4)}%",
    "{shown}/1000000",
    "{shown} in 1000000",
  )
  expect accepts(text, Fraction.ratio(chance, whole))
    == ((chance - shown * 10.pow(7)).abs() <= if shown is 0 | 1_000_000 { 0 } else { 10 })
}

test "a percentage that's copied from the report is accepted" (part: u32, rest: u32) {
  chance = Fraction.ratio(part, max(Int(part) + rest, 1))
  printed = percent.format(chance)
  if printed.starts_with(">") { return }  // A table has no way to say that.
  expect accepts(printed, chance, each(true, false))
}
