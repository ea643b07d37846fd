// Python's built-in functions.
import ./value { Range, Value, raised, too_large, unsupported }

pub type Builtin = | range

pub fn call(function: Builtin, arguments: [Value]) -> Value {
  match function {
    :range => :range(range(arguments))
  }
}

pub fn range(arguments: [Value]) -> Range {
  (start, stop, step) = match arguments.map(argument => argument.to_int()) {
    [stop] => (0, stop, 1)
    [start, stop] => (start, stop, 1)
    [start, stop, step] => (start, stop, step)
    else => fail unsupported("a range with {arguments.size} arguments")
  }

  if step == 0 { fail raised("ValueError for a step of zero") }
  distance = stop.checked_sub(start) else fail too_large()
  size = Int.of((i128(distance) + step - step.sign()) / step) else fail too_large()
  Range { start, step, size: max(size, 0) }
}
