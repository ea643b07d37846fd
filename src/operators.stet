// Python's arithmetic and comparisons. A float is rounded just as Python rounds it.
import ./syntax { Comparison, Operator }
import ./value { Value, check_size, raised, too_large, unsupported }

pub fn apply(operator: Operator, left: Value, right: Value) -> Value {
  if left.as_int() is some(a) and right.as_int() is some(b) { return on_ints(operator, a, b) }
  if left.is_number() and right.is_number() {
    return on_floats(operator, left.to_float(), right.to_float())
  }

  match (operator, left, right) {
    (:add | :subtract, :aside, _) if right is :aside or right.is_number() => :aside
    (:add | :subtract, _, :aside) if left.is_number() => :aside
    (:add, :text(a), :text(b)) => Value.of_pieces([a.text, b.text])
    (:add, :sequence(kind, a), :sequence(other_kind, b))
        if kind == other_kind and kind is not :view(_) => {
      check_size(a.list.size + b.list.size)
      Value.of_items(kind, copy a.list + copy b.list)
    }
    (:multiply, :text(_) | :sequence(:tuple | :list, _), _) if right.as_int() is some(count) =>
      repeated(left, count)
    (:multiply, _, :text(_) | :sequence(:tuple | :list, _)) if left.as_int() is some(count) =>
      repeated(right, count)
    else => fail unsupported("`{operator.symbol}` on {left.type_name()} and {right.type_name()}")
  }
}

fn repeated(piece: Value, count: Int) -> Value {
  size = i128(max(count, 0)) * piece.size()
  check_size(size)
  match piece {
    :text(string) => Value.of_text(if size == 0 { "" } else { string.text.repeat(count) })
    :sequence(kind, items) =>
      Value.of_items(kind, List.filled_by(Int(size), at => items.list[at % items.list.size]))
    else => panic("only a string, a tuple or a list is repeated")
  }
}

fn on_ints(operator: Operator, a: Int, b: Int) -> Value {
  if b == 0 and operator is :divide | :floor_divide | :modulo { fail raised("ZeroDivisionError") }
  if b < 0 and operator is :power { fail unsupported("a negative power") }
  answer = match operator {
    :add => a.checked_add(b)
    :subtract => a.checked_sub(b)
    :multiply => a.checked_mul(b)
    :divide => return on_floats(:divide, Value.integer(a).to_float(), Value.integer(b).to_float())
    :floor_divide => if b == -1 { a.checked_mul(-1) } else { a.floor_div(b) }
    :modulo => if b == -1 { 0 } else { a.floor_mod(b) }
    :power => a.checked_pow(b)
  }

  :integer(answer else fail too_large())
}

fn on_floats(operator: Operator, a: F64, b: F64) -> Value {
  Value.of_float(match operator {
    :add => a + b
    :subtract => a - b
    :multiply => a * b
    :divide => if b == 0.0 { fail raised("ZeroDivisionError") } else { a / b }
    :floor_divide | :modulo | :power => fail unsupported("`{operator.symbol}` on a float")
  })
}

pub fn holds(comparison: Comparison, left: Value, right: Value) -> Bool {
  match comparison {
    :equal => left.equals(right)
    :not_equal => not left.equals(right)
    :less => left.order(right) < 0
    :at_most => left.order(right) <= 0
    :greater => left.order(right) > 0
    :at_least => left.order(right) >= 0
    :member => right.contains(left)
    :not_member => not right.contains(left)
    :same => left.is_same(right)
    :not_same => not left.is_same(right)
  }
}
