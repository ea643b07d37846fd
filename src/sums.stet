// Python's `sum`.
import ./operators
import ./rolls { Rolls, Undecided }
import ./value { Kind, Value, check_size, raised, too_large }

// A sum of rolls stops before an item that forks, and what's left is a sum of its own. Paths with
// the same total so far then merge, as they do in `a + b + c`.
pub type Progress = finished(Value) | unfinished(rest: Value, total: Value)

pub fn add_up(dice: Rolls, terms: Value, start: Value) -> Progress {
  if not adds_rolls(terms, start) {
    return :finished(total_of(dice.settle(terms), dice.settle(start)))
  }

  items = dice.settle(terms).items()
  var total = copy start
  for at, item in items {
    total = dice.apply(:add, total, item) catch Undecided(undecided) {
      if at == 0 { fail undecided }
      return :unfinished(Value.of_items(:list, items[at..]), total)
    }
  }

  :finished(total)
}

// A range is summed by a formula, and collections are joined without a look at their items.
fn adds_rolls(terms: Value, start: Value) -> Bool {
  (terms.holds_any_roll() or (start is :pending(_) and terms is not :range(_)))
    and (start is :aside or start.is_number())
}

fn total_of(terms: Value, start: Value) -> Value {
  if start is :text(_) { fail raised("TypeError") }
  if start is :sequence(kind, items) and kind is not :view(_) {
    return joined(kind, items.list, terms)
  }

  if terms is :range(range) and range.size > 0 {
    if start is :float(_) {
      check_size(range.size)  // Each sum is rounded, so there's no formula.
    } else {
      first_and_last = 2 * i128(range.start) + i128(range.size - 1) * range.step
      sum = Int.of(first_and_last * range.size / 2) else fail too_large()
      return operators.apply(:add, start, :integer(sum))
    }
  }

  var sum = copy start
  for at in 0..terms.size() { sum = operators.apply(:add, sum, terms.item(at)) }
  sum
}

// Adding each to the last sum would copy the first ones again and again.
fn joined(kind: Kind, first: [Value], pieces: Value) -> Value {
  check_size(pieces.size())
  var size = i128(first.size)
  for at in 0..pieces.size() {
    piece = pieces.item(at)
    if not (piece is :sequence(other_kind, _) and other_kind == kind) { fail raised("TypeError") }
    size += piece.size()
  }

  check_size(size)
  var items = copy first
  for at in 0..pieces.size() { items.append(pieces.item(at).items()) }
  Value.of_items(kind, items)
}
