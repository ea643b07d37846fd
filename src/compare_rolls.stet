// Tests and comparisons. A roll in a collection stays as open as it would in a variable, until one
// of these asks something about that item.
part of rolls

pub fn Rolls.is_true(self, held: Value) -> Bool {
  if held is not :pending(_) { return held.is_true() }
  @holds(:not_equal, held, :integer(0))
}

pub fn Rolls.holds(self, comparison: Comparison, left: Value, right: Value) -> Bool {
  if comparison is :member | :not_member {
    return @is_member(left, @settle(right)) == (comparison is :member)
  }

  if (left, right) is (:sequence(kind, items), :sequence(other_kind, others))
      and kind == other_kind
      and kind is not :view(_)
      and (left.holds_any_roll() or right.holds_any_roll()) {
    return @holds_of_items(comparison, items.list, others.list)
  }

  (open, other, is_left) = @leave_one_open(left, right)
    else return operators.holds(comparison, @settle(left), @settle(right))

  answer_for = Sides { comparison, other, is_left }
  @require_same(open, found => answer_for.rank(found))
  answer_for.holds(@first_value(open))
}

// As in Python, the first items that differ decide, or else the sizes do.
fn Rolls.holds_of_items(self, comparison: Comparison, items: [Value], others: [Value]) -> Bool {
  if items.size == others.size or comparison is not :equal | :not_equal {
    for at in 0..min(items.size, others.size) {
      if not @holds(:equal, items[at], others[at]) {
        return @holds(comparison, items[at], others[at])
      }
    }
  }

  operators.holds(comparison, :integer(items.size), :integer(others.size))
}

// Where it can, this forks at the collection's ends or items, and not at each number of the roll.
fn Rolls.is_member(self, wanted: Value, collection: Value) -> Bool {
  if collection is :sequence(_, _) and collection.holds_any_roll() {
    return @has_item(collection, wanted)
  }

  :pending(pending) = wanted else {
    is_open = wanted.holds_any_roll() and collection is :sequence(_, _) | :dict(_)
    return if is_open { @has_item(collection, wanted) } else { collection.contains(wanted) }
  }

  if collection is :range(range) and range.size > 0 {
    first = collection.item(0)
    last = collection.item(range.size - 1)
    (low, high) = if range.step > 0 { (first, last) } else { (last, first) }
    if @holds(:less, wanted, low) or @holds(:greater, wanted, high) { return false }
    if range.step is 1 | -1 and @is_whole(pending) { return true }
  } else if collection.size() < @ranges[pending.roll].size() {
    return @has_item(collection, wanted)
  }

  collection.contains(@settle(wanted))
}

fn Rolls.has_item(self, collection: Value, wanted: Value) -> Bool {
  collection.check_search_for(wanted)
  collection.items().any(item => @holds(:equal, wanted, item))
}

data Sides { comparison: Comparison, other: Value, is_left: Bool }

fn Sides.holds(self, found: Value) -> Bool {
  if @is_left {
    operators.holds(@comparison, found, @other)
  } else {
    operators.holds(@comparison, @other, found)
  }
}

// Returns a monotonic number that decides the comparison. Equality itself isn't monotonic.
fn Sides.rank(self, found: Value) -> Int {
  if @comparison is :equal | :not_equal and @other.is_number() { return found.order(@other) }
  if @holds(found) { 1 } else { 0 }
}
