// The functions of Python's random module. Each makes one new roll, and takes all its numbers to be
// equally likely.
import ./builtins
import ./operators
import ./rolls { Rolls }
import ./value { Value, raised, too_large, unsupported }

// `choice` and `choices` return the index that they pick. `choices` is given its weights, and then
// its cum_weights, either of which may be None.
pub type Chance = random | uniform | randint | randrange | getrandbits | choice | choices

pub fn roll(edit dice: Rolls, function: Chance, arguments: [Value]) -> Value {
  // It adds one roll that nothing else shares, and leaves the stored ones as they were.
  claim if succeeds {
    dice.ranges.size == old dice.ranges.size + 1
      and (old dice.ranges).is_prefix_of(dice.ranges)
      and if result is :pending(made) { made.roll == old dice.ranges.size }
  }

  claim never fails rolls.Undecided

  match (function, arguments) {
    (:random, []) => Value.of_roll(dice.unit_float())
    (:uniform, [low, high]) => {
      width = operators.apply(:subtract, high, low)
      unit = Value.of_roll(dice.unit_float())
      dice.apply(:add, low, dice.apply(:multiply, width, unit))
    }
    (:randint, [low, high]) =>
      within(edit dice, builtins.range([low, operators.apply(:add, high, :integer(1))]))
    (:randrange, [stop, :nothing] | [stop, :nothing, :integer(1)]) =>
      within(edit dice, builtins.range([stop]))
    (:randrange, _) => within(edit dice, builtins.range(arguments))
    (:getrandbits, [bits]) =>
      within(edit dice, builtins.range([operators.apply(:power, :integer(2), bits)]))
    (:choice, [population]) => any_index(edit dice, population)
    (:choices, [population, weights, cum_weights]) => match checked_totals(
      population, weights, cum_weights,
    ) {
      some(totals) => weighted_index(edit dice, totals)
      none => any_index(edit dice, population)
    }
    else => fail unsupported("these arguments to `random.{function.name}`")
  }
}

fn within(edit dice: Rolls, range: value.Range) -> Value {
  if range.size == 0 { fail raised("ValueError for an empty range") }
  index = dice.below(range.size)
  offset = if range.step == 1 {
    index
  } else {
    index.then(:with_right(:multiply, :integer(range.step)))
  }

  dice.extend(offset, :with_right(:add, :integer(range.start)))
}

fn any_index(edit dice: Rolls, population: Value) -> Value {
  if population.size() == 0 { fail raised("IndexError for an empty sequence") }
  Value.of_roll(dice.below(population.size()))
}

fn running_totals(weights: Value) -> Value {
  var totals = List<Value>()
  for weight in weights.items() {
    totals.push(operators.apply(:add, totals.last() else :integer(0), weight))
  }

  Value.of_items(:list, totals)
}

// Returns the running totals for `choices`, or none if it has no weights. Python checks them even
// if it picks nothing.
pub fn checked_totals(population: Value, weights: Value, cum_weights: Value) -> Value? {
  size = population.size()
  totals = match (weights, cum_weights) {
    (:nothing, :nothing) => return none
    (_, :nothing) => running_totals(weights)

    // Python reads these by index, and doesn't loop over them.
    (:nothing, :sequence(:tuple | :list, _) | :range(_)) => cum_weights
    (:nothing, _) => fail unsupported("{cum_weights.type_name()} as `cum_weights`")
    else => fail unsupported("these arguments to `random.choices`")
  }

  if totals.size() != size { fail raised("ValueError for the wrong number of weights") }
  var total = Value.integer(0)
  for next in totals.outer_items() {
    if next.order(total) < 0 { fail unsupported("a negative weight") }
    total = next
  }

  if not total.is_true() { fail raised("an exception for weights that add up to zero") }
  totals
}

// Whole weights are taken as exact ratios. With floats, this follows CPython step by step.
fn weighted_index(edit dice: Rolls, take totals: Value) -> Value {
  total = totals.item(totals.size() - 1)
  point = if totals.outer_items().all(each_total => each_total.as_int() is not none) {
    dice.below(total.to_int())
  } else {
    dice.unit_float().then(:with_right(:multiply, total))
  }

  dice.extend(point, :bisect(totals))
}
