fn text(content: Str) -> Value { Value.of_text(content) }
fn tuple(take items: List<Value>) -> Value { Value.of_items(:tuple, items) }

test "1, 1.0 and True are one key, which keeps its last value" {
  dict = Value.of_entries([:integer(1), text("a"), Value.of_float(1.0), text("b")])
  expect dict.size() == 1 and dict.subscript(:boolean(true)) == text("b")
  expect dict.subscript(:integer(2)) fails raised("KeyError")
}

test "an index may count from the end" {
  pair = tuple([text("a"), text("b")])
  expect pair.subscript(:integer(-2)) == text("a")
  expect pair.subscript(:integer(each(-3, 2))) fails raised("IndexError")
}

test "tuples are ordered by their first difference, and never equal a list" {
  expect tuple([:nothing, :integer(2)]).order(tuple([:nothing, Value.of_float(2.5)])) == -1
  expect tuple([text("a"), :nothing]).order(tuple([text("a")])) == 1
  expect not tuple([]).equals(Value.of_items(:list, []))
}

test "an int that no float equals isn't rounded to one" {
  expect Value.integer((1 << 53) + 1).equals(Value.of_float(9007199254740992.0)) fails too_large()
}

test "a range has just its items" (start: i8, step: i8, size: u8, number: i16) {
  range = Value.range(Range { start, step: if step == 0 { 1 } else { step }, size })
  wanted = Value.integer(each(Int(number), Int(start), Int(start) + Int(size) * step))
  expect range.contains(wanted) == range.items().has(wanted)
}

test "a list is the same whether it's built at once or an item at a time" (numbers: List<Int>) {
  var built = Items([])
  for number in numbers { built.push(:integer(number)) }
  expect built == Items(numbers.map(number => Value.integer(number)))
}
