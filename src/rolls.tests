type Count = Int where 1 <= it <= 40
type Small = Int where -12 <= it <= 12
data Change { operator: Operator, number: Small, is_float: Bool, is_roll_on_left: Bool }

fn int(number: Int) -> Value { :integer(number) }

// Returns the answer for each number that the first roll could be, by splitting it as asked.
fn answers(rolls: Rolls, question: fn(Rolls) -> Bool fails value.Fault | Undecided) -> List<Bool> {
  answer = question(rolls) catch Undecided(undecided) {
    return rolls.split(undecided).flat_map(part => answers(part.rolls, question))
  }

  List.filled(rolls.ranges[0].size(), answer)
}

fn changed(rolls: Rolls, start: Value, changes: [Change?]) -> Value {
  var number = copy start
  for maybe in changes {
    change = maybe else continue
    other = if change.is_float {
      Value.of_float(F64(change.number) / 10.0)
    } else {
      int(change.number)
    }

    number = if change.is_roll_on_left {
      rolls.apply(change.operator, number, other)
    } else {
      rolls.apply(change.operator, other, number)
    }
  }

  number
}

test "a roll gives the answers that each of its numbers would" (
  count: Count,
  changes: [Change?; 3],
  limit: Small,
) {
  comparison = each(Comparison.equal, Comparison.less, Comparison.at_least)
  var rolls = Rolls(), expected = List<Bool>()
  roll = Value.of_roll(rolls.below(count))
  for number in 0..count {
    expected.push(
      rolls.holds(comparison, changed(rolls, int(number), changes), int(limit)) catch _ {
        expect answers(
          rolls,
          part => part.holds(comparison, changed(part, roll, changes), int(limit)),
        ) fails _
        return
      }
    )
  }

  expect answers(rolls, part => part.holds(comparison, changed(part, roll, changes), int(limit)))
    == expected
}

test "a stored roll always equals itself" (count: Count) {
  var rolls = Rolls()
  roll = Value.of_roll(rolls.below(count))
  expect answers(rolls, part => part.holds(:equal, roll, roll)) == List.filled(count, true)
}

test "a comparison splits a huge roll just once" {
  var rolls = Rolls()
  roll = Value.of_roll(rolls.unit_float())
  expect rolls.holds(:less, roll, Value.of_float(0.25)) fails Undecided {
    roll: 0,
    last: 0x7_ffff_ffff_ffff,
  }

  expect rolls.settle(roll) fails value.Fault { .. }
}

test "tidying forgets unused rolls, and keeps copies shared" {
  var rolls = Rolls()
  _ = rolls.below(4)
  roll = Value.of_roll(rolls.below(6))
  var cells: List<Value?> = [roll, none, roll, Value.of_roll(rolls.below(1))]
  rolls.tidy(edit cells)
  kept = Value.of_roll(Pending { roll: 0, steps: [] })
  expect cells == [kept, none, kept, int(0)] and rolls.ranges == [Roll { low: 0, high: 5 }]
}

test "a roll is in a collection just if each of its numbers would be" (
  count: Count,
  divisor: Small,
  bounds: [Small; 3],
) {
  if divisor == 0 or bounds[2] == 0 { return }
  range = Value.range(builtins.range(bounds.map(bound => Value.integer(bound))))
  collection = each(range, Value.of_items(:list, range.items()))
  changes: List<Change?> = [
    Change { operator: :subtract, number: 12, is_float: false, is_roll_on_left: true },
    Change { operator: :floor_divide, number: divisor, is_float: false, is_roll_on_left: true },
  ]

  var rolls = Rolls()
  rolled = Value.of_roll(rolls.below(count))
  roll = changed(rolls, rolled, changes)
  expect answers(rolls, part => part.holds(:member, roll, collection)) == List.filled_by(
    count,
    at => rolls.holds(:member, changed(rolls, int(at), changes), collection),
  )
}
