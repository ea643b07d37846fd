// Sees when an amount for a tally needn't be worked out. To work out `randint(1, 1000) % 7` or
// `random.choice(PRICES)` would fork at each number of the roll, only for the answer to be left
// aside.
import ./program { Op }
import ./rolls { Rolls }
import ./value { Value }

// Returns how many operands the instruction takes, if it's one that could be skipped.
pub fn operand_count(op: Op) -> Int? {
  match op {
    :apply(operator) | :update(operator) if operator is not :add | :subtract | :power => 2
    :subscript => 2
    :builtin(:abs, 1) => 1
    :builtin(:min | :max, count) if count > 1 => count
    else => none
  }
}

// Whether such an instruction depends on a roll, but gives a number however that falls.
pub fn is_sure_number(dice: Rolls, op: Op, operands: [Value]) -> Bool {
  if op is :subscript {
    [items, :pending(index)] = operands else return false
    return holds_only_numbers(items)
      and dice.is_whole(index)
      and dice.holds(:at_least, operands[1], :integer(-items.size()))
      and dice.holds(:less, operands[1], :integer(items.size()))
  }

  divides = op is :apply(operator) | :update(operator) and operator is not :multiply
  operands.any(operand => operand is :pending(_))
    and operands.all(operand => operand.is_number())
    and (not divides or dice.is_true(operands[1]))
}

fn holds_only_numbers(items: Value) -> Bool {
  items is :range(_)
    or (items is :sequence(:tuple | :list, inner) and inner.list.all(item => item.is_number()))
}
