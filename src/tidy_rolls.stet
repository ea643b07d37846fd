// Drops the rolls that a machine no longer holds, and renumbers the rest, so that states can merge.
part of rolls

// Whether anything has been learned about its rolls since they were tidied.
pub fn Rolls.has_news_of(self, held: Value) -> Bool {
  @just_split is some(roll) and held.holds_roll(roll)
}

// Where a value is kept: in a cell, and then at these indexes into collections.
data Spot { at: Int, path: List<Int> }

spec fn value_in(cells: [Value?], spot: Spot) -> Value? {
  if cells.get(spot.at) is some(some(held)) { held.part_at(spot.path) } else { none }
}

spec fn pending_in(cells: [Value?], spot: Spot) -> Pending? {
  if value_in(cells, spot) is some(:pending(pending)) { pending.value } else { none }
}

// Drops the roll if it's the latest, and no cell depends on it.
pub fn Rolls.release(edit self, roll: Int, cells: [Value?]) {
  // A stored roll keeps its range, and its number isn't freed for a new roll to take.
  claim every spot: Spot {
    if pending_in(cells, spot) is some(held) {
      @ranges.get(held.roll) == (old @ranges).get(held.roll)
    }
  }

  if roll == @ranges.size - 1
      and not cells.any(cell => cell is some(held) and held.holds_roll(roll)) {
    _ = @ranges.pop()
  }
}

// Whether `after` can stand where `before` did. A roll may have become known, or be the same
// steps on a roll that's now numbered differently. A collection's items are judged by themselves.
spec fn can_stand_for(after: Value?, before: Value?) -> Bool {
  match (after, before) {
    (some(:pending(now)), some(:pending(was))) => identical(now.steps, was.steps)
    (some(now), some(:pending(_))) => now.contents() is none
    (some(now), some(was)) if was.contents() is not none => now.contents() is not none
    else => identical(after, before)
  }
}

// Drops the rolls that no cell depends on, and numbers the rest in the order that they're used,
// so that states which differ only in their history become equal.
pub fn Rolls.tidy(edit self, edit cells: [Value?]) {
  // Only a roll changes, wherever it's kept. It either becomes known, or keeps its steps and its
  // range.
  claim every spot: Spot {
    can_stand_for(value_in(cells, spot), value_in(old cells, spot))
      and if pending_in(cells, spot) is some(after) {
        pending_in(old cells, spot) is some(before)
          and @ranges.get(after.roll) == (old @ranges).get(before.roll)
      }
  }

  // Copies of one roll stay one roll, and different rolls stay apart.
  claim every i: Spot {
    every j: Spot {
      if pending_in(cells, i) is some(a) and pending_in(cells, j) is some(b) {
        (a.roll == b.roll) == (pending_in(old cells, i)?.roll == pending_in(old cells, j)?.roll)
      }
    }
  }

  var kept = List<Int>()
  for done, edit cell in cells {
    invariant kept.all_distinct(roll => roll)
    invariant are_tidied(cells, old cells, kept, done)

    some(held) = cell else continue
    if held.holds_any_roll() { cell = @tidied(held, edit kept) }
  }

  prove every spot: Spot {
    is_tidied_part(value_in(cells, spot), value_in(old cells, spot), kept)
  }

  @ranges = kept.map(roll => @ranges[roll])
  @just_split = none
}

// Numbers each roll that's still open by its place in `kept`, and adds it there if it's new.
fn Rolls.tidied(self, held: Value, edit kept: List<Int>) -> Value {
  claim is_tidied(result, held, kept) and (old kept).is_prefix_of(kept)
  claim if (old kept).all_distinct(roll => roll) { kept.all_distinct(roll => roll) }

  if held is :pending(pending) {
    settled = @only_value(pending) catch _ { panic("`extend` has tried both ends of the range") }
    if settled is some(only) { return only }
    kept.push_unique(pending.roll)
    roll = kept.find(pending.roll) else panic("it was just added")
    return if roll == pending.roll {
      held
    } else {
      Value.of_roll(Pending { roll, steps: copy pending.steps })
    }
  }

  // A long list is only read if something in it may change.
  items = held.contents() else return held
  if not @has_news_of(held) {
    held.add_rolls_to(edit kept)
    if items.rolls.all(roll => kept.get(roll) == roll) { return held }
  }

  var changed = List<Value>()
  for done, item in items.list {
    // The earlier items stay tidied, since `kept` only grows.
    invariant every at in 0..done { is_tidied(changed[at], items.list[at], kept) }

    changed.push(@tidied(item, edit kept))
  }

  tidy = held.with_contents(changed)

  // Each part of the collection is a part of one of its items.
  proof items_make_the_whole(tidy, held, kept)
  tidy
}
