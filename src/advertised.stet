// Reads the table of odds that players are shown.
import big { Nat }
import csv
import ./fraction { Fraction }
import ./machine { Reward }

// What the table says about one reward.
pub data Entry {
  reward: Reward,
  first_draw: Figure?,
  average: Figure?,
  within: Int?,  // any run of this many draws gives the reward
}

// A chance as it's written, and the true chances that it stands for.
pub data Figure { text: Text, chance: Fraction, accepts: Interval }

// It includes both ends.
pub data Interval { low: Fraction, high: Fraction }

pub data TableError { line: Int, message: Text }

const columns: List<Text> = ["reward", "chance", "average", "within"]

pub fn parse(text: Str) -> List<Entry> {
  read_rows(text) catch csv.ParseError(e) {
    fail TableError { line: e.line, message: "{e.kind.message()}" }
  }
}

fn read_rows(text: Str) -> List<Entry> {
  var reader = csv.named_reader(text, ','), entries = List<Entry>()
  reader.rename_columns(name => name.trim().lower_ascii())

  // To skip a misspelled column would be to skip its checks.
  if not reader.names.has("reward") or not reader.names.all(name => columns.has(name)) {
    fail TableError {
      line: 1,
      message: "the columns have to be reward, and any of chance, average and within",
    }
  }

  while reader.next() {
    entry = entry_at(reader)
    if entries.any(earlier => earlier.reward == entry.reward) {
      fail TableError { line: reader.line, message: "{entry.reward.label()} is listed twice" }
    }

    entries.push(entry)
  }

  entries
}

fn entry_at(row: csv.Reader) -> Entry {
  name = cell(row, "reward")
    else fail TableError { line: row.line, message: "the reward has no name" }
  entry = Entry {
    reward: Reward.of_label(name),
    first_draw: figure_in(row, "chance"),
    average: figure_in(row, "average"),
    within: draws_in(row, "within"),
  }

  if entry is Entry { first_draw: none, average: none, within: none, .. } {
    fail TableError { line: row.line, message: "{name} has no figures" }
  }

  entry
}

// Returns none for an empty cell, as for a column that's left out.
fn cell(row: csv.Reader, column: Str) -> Text? {
  text = (try row.get(column)).trim()
  if text.is_empty() { none } else { text }
}

fn draws_in(row: csv.Reader, column: Str) -> Int? {
  text = try cell(row, column)
  if text.to_int() is some(draws) and draws >= 1 { return draws }
  fail TableError { line: row.line, message: "`{text}` isn't a number of draws" }
}

fn figure_in(row: csv.Reader, column: Str) -> Figure? {
  text = try cell(row, column)
  figure_of(text) else fail TableError {
    line: row.line,
    message: "`{text}` isn't a chance such as 0.6%, ~1.6%, 3/500 or 1 in 200",
  }
}

// No float is exactly 0.6%, so code that uses floats is always off by about 10^-16.
fn float_error() -> Fraction { Fraction.ratio(1, 1_000_000_000_000) }

fn figure_of(text: Str) -> Figure? {
  if text.strip_prefix("~") is some(rounded) {
    (chance, last_place) = try percentage(rounded)
    if chance.complement() is none { return none }
    return around(text, chance, last_place.mul(Fraction.ratio(1, 2)))
  }

  chance = try (percentage(text)?.0 else ratio(text))
  rest = try chance.complement()

  // 0% means never and 100% means always, and nothing that's near them may pass for them.
  is_extreme = chance.is_at_most(float_error()) or rest.is_at_most(float_error())
  around(text, chance, if is_extreme { Fraction.zero() } else { float_error() })
}

fn around(text: Str, chance: Fraction, margin: Fraction) -> Figure {
  low = chance.checked_sub(margin) else Fraction.zero()
  Figure { text, chance, accepts: Interval { low, high: chance.add(margin) } }
}

// Returns the chance, and what its last digit is worth.
fn percentage(text: Str) -> (Fraction, Fraction)? {
  (whole, decimals) = (try text.strip_suffix("%")).trim().cut('.')
  places = decimals else ""
  scale = Nat.from_u64(10).pow(places.size + 2)
  (Fraction(try Nat.parse_decimal(whole + places), scale), Fraction(Nat.from_u64(1), scale))
}

fn ratio(text: Str) -> Fraction? {
  (top, bottom) = if text.contains("/") { text.cut('/') } else { text.cut_text(" in ") }
  denominator = try Nat.parse_decimal((try bottom).trim())
  if denominator.is_zero() { return none }
  Fraction(try Nat.parse_decimal(top.trim()), denominator)
}
