// The rolls that variables and collections hold. One in a collection stays as open as it would in
// a variable, until the code asks something about that item.
part of rolls

// Each way of working on a roll gives it different steps, even where they come to the same number.
// So a small one that's been worked on many times has fewer states once it's settled.
const many_steps = 6
const few_values = 100

// Returns what to put in a collection for an item.
pub fn Rolls.pack(self, item: Value) -> Value {
  is_worn = item is :pending(pending)
    and pending.steps.size > many_steps
    and @most_values(pending) <= few_values
  if is_worn { @settle(item) } else { item }
}

// Returns a value with every roll in it settled.
pub fn Rolls.settle_all(self, held: Value) -> Value {
  if held.contents() is some(items) and held.holds_any_roll() {
    return held.with_contents(items.list.map(item => @settle_all(item)))
  }

  @settle(held)
}

// Calls a built-in function, and settles only what that looks at.
pub fn Rolls.call(self, function: Builtin, arguments: [Value]) -> Value {
  match (function, arguments) {
    (:int | :round, [:pending(pending)]) => @extend(pending, :to_whole(function))
    (:get, [owner, key, ..]) =>
      builtins.call(:get, [@settle(owner), @settle_all(key)] + arguments[2..])
    (:min | :max, _) => builtins.call(function, arguments.map(argument => @settle_all(argument)))
    else => builtins.call(function, arguments.map(argument => @settle(argument)))
  }
}

// As in Python, the first items that differ decide, or else the sizes do.
fn Rolls.holds_of_items(self, comparison: Comparison, items: [Value], others: [Value]) -> Bool {
  if items.size == others.size or comparison is not :equal | :not_equal {
    for at in 0..min(items.size, others.size) {
      if not @holds(:equal, items[at], others[at]) {
        return @holds(comparison, items[at], others[at])
      }
    }
  }

  operators.holds(comparison, :integer(items.size), :integer(others.size))
}

fn Rolls.has_item(self, collection: Value, wanted: Value) -> Bool {
  collection.check_search_for(wanted)
  collection.items().any(item => @holds(:equal, wanted, item))
}

// Whether anything has been learned about its rolls since they were tidied.
pub fn Rolls.has_news_of(self, held: Value) -> Bool {
  @just_split is some(roll) and held.holds_roll(roll)
}

spec fn pending_at(operands: [Value?], at: Int) -> Pending? {
  if operands.get(at) is some(some(:pending(pending))) { pending } else { none }
}

// Drops the roll if it's the latest, and no operand depends on it.
pub fn Rolls.release(edit self, roll: Int, operands: [Value?]) {
  // A stored roll keeps its range, and its number isn't freed for a new roll to take.
  claim every at in 0..operands.size {
    if pending_at(operands, at) is some(held) {
      @ranges.get(held.roll) == (old @ranges).get(held.roll)
    }
  }

  if roll == @ranges.size - 1
      and not operands.any(operand => operand is some(held) and held.holds_roll(roll)) {
    _ = @ranges.pop()
  }
}

// Drops the rolls that no operand depends on, and numbers the rest in the order that they're used,
// so that states which differ only in their history become equal.
pub fn Rolls.tidy(edit self, edit operands: [Value?]) {
  // Only a pending operand changes. It either becomes known, or keeps its steps and its range.
  claim every at, operand in operands {
    if pending_at(old operands, at) is some(before) {
      (operand is some(now) and now is not :pending(_))
        or (operand is some(:pending(after))
          and identical(after.steps, before.steps)
          and @ranges.get(after.roll) == (old @ranges).get(before.roll))
    } else {
      identical(operand, (old operands)[at])
    }
  }

  // Copies of one roll stay one roll, and different rolls stay apart.
  claim every i in 0..operands.size {
    every j in 0..operands.size {
      if pending_at(operands, i) is some(a) and pending_at(operands, j) is some(b) {
        (a.roll == b.roll)
          == (pending_at(old operands, i)?.roll == pending_at(old operands, j)?.roll)
      }
    }
  }

  var kept = List<Int>()
  for edit operand in operands {
    some(held) = operand else continue
    if not held.holds_any_roll() { continue }
    open = @with_known_values(held)
    open.add_rolls_to(edit kept)
    operand = renumbered(open, kept)
  }

  @ranges = kept.map(roll => @ranges[roll])
  @just_split = none
}

// Replaces each roll that has only one value left. A long list is only read if it may have one.
fn Rolls.with_known_values(self, held: Value) -> Value {
  if held is :pending(pending) {
    only = @only_value(pending) catch _ { panic("`extend` has tried both ends of the range") }
    return only else held
  }

  if held.contents() is some(items) and @has_news_of(held) {
    return held.with_contents(items.list.map(item => @with_known_values(item)))
  }

  held
}

// Gives each roll the number of its place in `kept`.
fn renumbered(held: Value, kept: [Int]) -> Value {
  if held is :pending(pending) and kept.get(pending.roll) != pending.roll {
    roll = kept.find(pending.roll) else panic("a roll that's held is kept")
    return Value.of_roll(Pending { roll, steps: pending.steps })
  }

  if held.contents() is some(items) and items.rolls.any(roll => kept.get(roll) != roll) {
    return held.with_contents(items.list.map(item => renumbered(item, kept)))
  }

  held
}
