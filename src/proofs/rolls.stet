// Why tidying each item of a collection tidies the whole of it, at any depth.
part of rolls

// Each roll's new number is the place of its old one in `kept`.
spec fn is_tidied(after: Value, before: Value, kept: [Int]) -> Bool {
  every path: [Int] {
    is_tidied_part(after.part_at(path), before.part_at(path), kept)
  }
}

spec fn is_tidied_part(after: Value?, before: Value?, kept: [Int]) -> Bool {
  can_stand_for(after, before)
    and if (after, before) is (some(:pending(now)), some(:pending(was))) {
      kept.get(now.roll) == was.roll
    }
}

// Whether the first `done` cells are tidied, and the rest are untouched.
spec fn are_tidied(cells: [Value?], earlier: [Value?], kept: [Int], done: Int) -> Bool {
  cells.size == earlier.size and every at in 0..cells.size {
    if at < done and earlier[at] is some(before) {
      cells[at] is some(after) and is_tidied(after, before, kept)
    } else {
      identical(cells[at], earlier[at])
    }
  }
}

proof fn stays_tidied(after: Value, before: Value, kept: [Int], longer: [Int]) {
  about is_tidied(after, before, kept), kept.is_prefix_of(longer)
  claim if is_tidied(after, before, kept) and kept.is_prefix_of(longer) {
    is_tidied(after, before, longer)
  }
}

proof fn items_make_the_whole(after: Value, before: Value, kept: [Int]) {
  require after.contents() is not none, before.contents() is not none
  require after.parts().size == before.parts().size
  require every at in 0..after.parts().size {
    is_tidied(after.parts()[at], before.parts()[at], kept)
  }

  claim is_tidied(after, before, kept)
}
