// Python's built-in functions, and a dict's methods.
import ./operators
import ./value { Items, Range, Value, raised, too_large, unsupported }

// A method takes its dict as the first argument. Python's iterators are used up as they're read,
// and here they aren't, so the compiler allows one only where it's read once, right away.
pub type Form = function | iterator | method

pub table Builtin | form: Form {
  abs             | :function
  int             | :function
  len             | :function
  list            | :function
  max             | :function
  min             | :function
  range           | :function
  round           | :function
  sum             | :function
  tuple           | :function
  enumerate       | :iterator
  zip             | :iterator
  get             | :method
  items           | :method
  keys            | :method
  values          | :method
}

pub fn call(function: Builtin, arguments: [Value]) -> Value {
  match (function, arguments) {
    (:abs, [number]) => {
      sign = if number.order(:integer(0)) < 0 { -1 } else { 1 }
      operators.apply(:multiply, number, :integer(sign))
    }
    (:int, [:float(bits)]) => whole(F64.from_bits(bits))
    (:round, [:float(bits)]) => whole(F64.from_bits(bits).round_half_even())
    (:int | :round, [number]) => :integer(number.to_int())
    (:len, [collection]) => :integer(collection.size())
    (:list, [collection]) => Value.of_items(:list, collection.items())
    (:tuple, [collection]) => Value.of_items(:tuple, collection.items())
    (:max, [collection]) => extreme(collection.outer_items(), 1)
    (:min, [collection]) => extreme(collection.outer_items(), -1)
    (:max, _) => extreme(arguments, 1)
    (:min, _) => extreme(arguments, -1)
    (:range, _) => :range(range(arguments))
    (:sum, [collection, start]) => total(collection, start)
    (:enumerate, [collection]) =>
      zip([Value.range(range([:integer(collection.size())])), collection])
    (:zip, [_, ..]) => zip(arguments)
    (:get, [:dict(dict), key]) => if dict.find(key) is some(at) {
      dict.values.list[at]
    } else {
      :nothing
    }
    (:get, [:dict(dict), key, fallback]) => if dict.find(key) is some(at) {
      dict.values.list[at]
    } else {
      fallback
    }
    (:keys, [:dict(dict)]) => Value.of_items(:view(:keys), dict.keys.list)
    (:values, [:dict(dict)]) => Value.of_items(:view(:values), dict.values.list)
    (:items, [:dict(dict)]) => Value.of_items(
      :view(:items),
      zip([arguments[0], Value.of_items(:list, dict.values.list)]).items(),
    )
    else => fail unsupported("these arguments to `{function.name}`")
  }
}

fn whole(number: F64) -> Value { :integer(number.to_int() else fail too_large()) }

// As in Python, the first of several equal items wins.
fn extreme(candidates: [Value], direction: Int) -> Value {
  var best = copy (candidates.first() else fail raised("an exception for an empty sequence"))
  for candidate in candidates[1..] {
    if candidate.order(best) == direction { best = candidate }
  }

  best
}

fn total(numbers: Value, start: Value) -> Value {
  if numbers is :range(range) {
    first_and_last = 2 * i128(range.start) + i128(range.size - 1) * range.step
    sum = Int.of(first_and_last * range.size / 2) else fail too_large()
    return operators.apply(:add, start, :integer(sum))
  }

  var sum = copy start
  for at in 0..numbers.size() { sum = operators.apply(:add, sum, numbers.item(at)) }
  sum
}

fn zip(collections: [Value]) -> Value {
  size = collections.map(collection => collection.size()).min() else panic("there's a collection")
  :zipped(Frozen.of(Items(copy collections)), size)
}

pub fn range(arguments: [Value]) -> Range {
  (start, stop, step) = match arguments.map(argument => argument.to_int()) {
    [stop] => (0, stop, 1)
    [start, stop] => (start, stop, 1)
    [start, stop, step] => (start, stop, step)
    else => fail unsupported("a range with {arguments.size} arguments")
  }

  if step == 0 { fail raised("ValueError for a step of zero") }
  distance = stop.checked_sub(start) else fail too_large()
  size = Int.of((i128(distance) + step - step.sign()) / step) else fail too_large()
  Range { start, step, size: max(size, 0) }
}
