// Python's built-in functions, and a dict's methods. `sum` has a module of its own.
import big { Integer }
import ./operators
import ./rolls { Rolls }
import ./value { Items, Range, Value, raised, too_large, unsupported }

// A method takes its dict as the first argument. Python's iterators are used up as they're read,
// and here they aren't, so the compiler allows one only where it's read once, right away.
pub type Form = function | iterator | method

pub table Builtin | form: Form {
  abs             | :function
  int             | :function
  len             | :function
  list            | :function
  max             | :function
  min             | :function
  range           | :function
  round           | :function
  tuple           | :function
  enumerate       | :iterator
  zip             | :iterator
  get             | :method
  items           | :method
  keys            | :method
  values          | :method
}

// Settles only the rolls that the function looks at.
pub fn call(dice: Rolls, function: Builtin, arguments: [Value]) -> Value {
  match (function, arguments) {
    (:int | :round, [:pending(pending)]) | (:round, [:pending(pending), :nothing]) =>
      dice.extend(pending, :to_whole(function))
    (:get, [owner, key, ..]) =>
      on_settled(:get, [dice.settle(owner), dice.settle_all(key)] + arguments[2..])
    (:min | :max, _) => on_settled(function, arguments.map(argument => dice.settle_all(argument)))
    else => on_settled(function, arguments.map(argument => dice.settle(argument)))
  }
}

// Any roll that's left in the arguments is only handed on.
pub fn on_settled(function: Builtin, arguments: [Value]) -> Value {
  match (function, arguments) {
    (:abs, [number]) => {
      sign = if number.order(:integer(0)) < 0 { -1 } else { 1 }
      operators.apply(:multiply, number, :integer(sign))
    }
    (:int, [:float(bits)]) => whole(F64.from_bits(bits))
    (:round, [:float(bits)]) => whole(F64.from_bits(bits).round_half_even())
    (:round, [number, :nothing]) => on_settled(:round, [number])
    (:round, [number, digits]) => rounded(number, digits.to_int())
    (:int | :round, [number]) => :integer(number.to_int())
    (:len, [collection]) => :integer(collection.size())
    (:list, [collection]) => Value.of_items(:list, collection.items())
    (:tuple, [collection]) => Value.of_items(:tuple, collection.items())
    (:max, [collection]) => extreme(collection.outer_items(), 1)
    (:min, [collection]) => extreme(collection.outer_items(), -1)
    (:max, _) => extreme(arguments, 1)
    (:min, _) => extreme(arguments, -1)
    (:range, _) => :range(range(arguments))
    (:enumerate, [collection]) => numbered(collection, :integer(0))
    (:enumerate, [collection, start]) => numbered(collection, start)
    (:zip, [_, ..]) => zip(arguments)
    (:get, [:dict(dict), key]) => if dict.find(key) is some(at) {
      dict.values.list[at]
    } else {
      :nothing
    }
    (:get, [:dict(dict), key, fallback]) => if dict.find(key) is some(at) {
      dict.values.list[at]
    } else {
      fallback
    }
    (:keys, [:dict(dict)]) => Value.of_items(:view(:keys), dict.keys.list)
    (:values, [:dict(dict)]) => Value.of_items(:view(:values), dict.values.list)
    (:items, [:dict(dict)]) => Value.of_items(
      :view(:items),
      zip([arguments[0], Value.of_items(:list, dict.values.list)]).items(),
    )
    else => fail unsupported("these arguments to `{function.name}`")
  }
}

fn whole(number: F64) -> Value { :integer(number.to_int() else fail too_large()) }

// Past these, Python leaves a float as it is, or makes it zero.
const most_digits = 323
const fewest_digits = -308

// As in Python, a float is rounded by its exact value, and a tie goes to the even digit.
fn rounded(number: Value, digits: Int) -> Value {
  :float(bits) = number else {
    exact = Integer.from_int(number.to_int())
    if digits >= 0 { return :integer(number.to_int()) }
    (top, _) = nearest(exact, Integer.from_int(1), max(digits, fewest_digits))
    return :integer(top.to_int() else fail too_large())
  }

  if digits > most_digits { return number }
  if digits < fewest_digits { return Value.of_float(0.0) }

  (fraction, exponent) = F64.from_bits(bits).frexp()
  mantissa = Integer.from_float(fraction.ldexp(53)) else panic("a float is finite")
  (top, bottom) =
    nearest(mantissa.shl(max(exponent, 0)), Integer.from_int(1).shl(53 - min(exponent, 0)), digits)
  Value.of_float(top.divide_to_float(bottom) else fail raised("OverflowError"))
}

// Rounds a ratio to a whole number of 10^-digits.
fn nearest(top: Integer, bottom: Integer, digits: Int) -> (Integer, Integer) {
  ten = Integer.from_int(10)
  (up, down) = (ten.pow(max(digits, 0)), ten.pow(max(-digits, 0)))
  units = top.mul(up).div_rounded(bottom.mul(down), :half_even) else panic("a bottom isn't zero")
  (units.mul(down), up)
}

// As in Python, the first of several equal items wins.
fn extreme(candidates: [Value], direction: Int) -> Value {
  var best = copy (candidates.first() else fail raised("an exception for an empty sequence"))
  for candidate in candidates[1..] {
    if candidate.order(best) == direction { best = candidate }
  }

  best
}

fn numbered(collection: Value, start: Value) -> Value {
  stop = operators.apply(:add, start, :integer(collection.size()))
  zip([Value.range(range([start, stop])), collection])
}

fn zip(collections: [Value]) -> Value {
  size = collections.map(collection => collection.size()).min() else panic("there's a collection")
  :zipped(Frozen.of(Items(copy collections)), size)
}

pub fn range(arguments: [Value]) -> Range {
  (start, stop, step) = match arguments.map(argument => argument.to_int()) {
    [stop] => (0, stop, 1)
    [start, stop] => (start, stop, 1)
    [start, stop, step] => (start, stop, step)
    else => fail unsupported("a range with {arguments.size} arguments")
  }

  if step == 0 { fail raised("ValueError for a step of zero") }
  distance = stop.checked_sub(start) else fail too_large()
  size = Int.of((i128(distance) + step - step.sign()) / step) else fail too_large()
  Range { start, step, size: max(size, 0) }
}
