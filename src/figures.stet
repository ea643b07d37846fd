// The ways that a table can write a chance.
import big { Nat }
import ./fraction { Fraction }
import ./interval { Interval }

pub data Figure { text: Text, chance: Fraction, precision: Precision }
  where chance.numerator.compare(chance.denominator) <= 0

// A figure with a `~` stands for all the chances that round to it.
pub type Precision = exact | rounded(Interval)

// Returns the chances that it stands for, before any allowance.
pub fn Figure.range(self) -> Interval {
  match @precision {
    :exact => Interval.at(@chance)
    :rounded(range) => range
  }
}

pub fn parse(text: Str) -> Figure? {
  rounded = text.strip_prefix("~") else {
    chance = try (percentage(text)?.0 else ratio(text))
    return if is_chance(chance) { Figure { text, chance, precision: :exact } } else { none }
  }

  (chance, last_place) = try percentage(rounded)
  if not is_chance(chance) { return none }
  range = Interval.at(chance).widened(last_place.mul(Fraction.ratio(1, 2)))
  Figure { text, chance, precision: :rounded(range) }
}

fn is_chance(number: Fraction) -> Bool { number.is_at_most(Fraction.one()) }

// Returns the chance, and what its last digit is worth.
fn percentage(text: Str) -> (Fraction, Fraction)? {
  (whole, decimals) = (try text.strip_suffix("%")).trim().cut('.')
  places = decimals else ""
  scale = Nat.from_u64(10).pow(places.size + 2)
  (Fraction(try Nat.parse_decimal(whole + places), scale), Fraction(Nat.from_u64(1), scale))
}

fn ratio(text: Str) -> Fraction? {
  (top, bottom) = if text.contains("/") { text.cut('/') } else { text.cut_text(" in ") }
  denominator = try Nat.parse_decimal((try bottom).trim())
  if denominator.is_zero() { return none }
  Fraction(try Nat.parse_decimal(top.trim()), denominator)
}
