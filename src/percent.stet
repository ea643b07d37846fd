// Writes a chance as a percentage. One that's been rounded says so, and never looks like 0% or
// 100%.
import big { Nat }
import ./fraction { Fraction }

const usual_places = 4
const most_places = 12

// A chance gets more places if it needs them to keep three digits, or to differ from `apart_from`.
pub fn format(chance: Fraction, apart_from: Fraction? = none) -> Text {
  for places in usual_places..most_places {
    units = rounded(chance, places).units
    looks_alike = apart_from is some(other) and rounded(other, places).units == units
    if units >= 100 and not looks_alike { return with_places(chance, places) }
  }

  with_places(chance, most_places)
}

fn with_places(chance: Fraction, places: Int) -> Text {
  Rounded { units, is_exact } = rounded(chance, places)
  if is_exact { return "{without_trailing_zeros(digits(units, places))}%" }
  if units == 0 { return "<{digits(1, places)}%" }
  if units == 100 * 10.pow(places) { return ">{digits(units - 1, places)}%" }
  "~{digits(units, places)}%"
}

// The units are those of the last decimal place.
data Rounded { units: Int, is_exact: Bool }

fn rounded(chance: Fraction, places: Int) -> Rounded {
  scaled = chance.numerator.mul(Nat.from_u64(u64(100 * 10.pow(places))))
  division = scaled.div_rem(chance.denominator) else panic("a denominator isn't zero")
  below = Int(division.quotient.to_u64() else panic("a chance is at most one"))
  rounds_up = division.remainder.shl(1).compare(chance.denominator) >= 0
  Rounded {
    units: if rounds_up { below + 1 } else { below },
    is_exact: division.remainder.is_zero(),
  }
}

fn digits(units: Int, places: Int) -> Text {
  "{units / 10.pow(places)}.{(units % 10.pow(places)).zero_pad(places)}"
}

fn without_trailing_zeros(take number: Text) -> Text {
  while number.ends_with("0") { _ = number.pop() }
  number.trim_suffix(".")
}
