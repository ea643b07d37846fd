// Python's values. None of them can be changed, so two states with equal values behave alike, and
// can be merged. Stet's `==` tells 1, 1.0 and True apart, and `equals` is Python's.
import ./chars { Chars }
import ./digest { Digest }
import ./rolls { Pending }
import ./syntax { Constant }

pub type Value =
  | nothing
  | boolean(Bool)
  | integer(Int)
  | float(u64)  // its bits, since an F64 can't be a key. It's always finite.
  | text(Frozen<Chars>)
  | sequence(Kind, Frozen<Items>)
  | dict(Frozen<Dict>)
  | range(Range)
  | zipped(Frozen<Items>, Int)  // what `zip` returns: its collections, and the size of the shortest
  | aside                       // a number that only goes into tallies, and whose value isn't kept
  | pending(Frozen<Pending>)    // a number that depends on a roll, so only Rolls can work on it

// A view is what a dict's keys(), values() or items() returns.
pub type Kind = tuple | list | view(View)
pub type View = keys | values | items
pub data Dict { keys: Items, values: Items }
pub data Range { start: Int, step: Int, size: Int }

// A list that keeps its digest and its rolls up to date, so that it never has to be read for them.
pub type Items {
  pub readonly list: List<Value>,
  pub readonly digest: Digest,
  pub readonly rolls: List<Int>,  // those that its items hold, at any depth, in order of first use
}
  claim every item in @list {
    every roll: Int {
      if item.holds_roll(roll) { @rolls.has(roll) }
    }
  }

pub Items is Equal

pub fn Items.new(take list: List<Value>) -> Items {
  var held = List<Int>()
  for item in list { item.add_rolls_to(edit held) }
  Items { digest: digest.of_each(list, item => item.digest()), rolls: held, list }
}

pub fn Items.push(edit self, take item: Value) {
  @digest = digest.join(@digest, item.digest())
  item.add_rolls_to(edit @rolls)
  @list.push(item)
}

// Returns the part of a collection that can hold rolls. A dict's keys never do.
pub fn Value.contents(self) -> read Items? {
  match self {
    :sequence(_, items) | :zipped(items, _) => items.value
    :dict(dict) => dict.values
    else => none
  }
}

// Returns what's reached by following these indexes into a value's contents.
pub spec fn Value.part_at(self, path: [Int]) -> Value? {
  // No roll is hidden, however deep it is.
  claim if result is some(:pending(pending)) { @holds_roll(pending.roll) }

  first = path.first() else return self
  (try @parts().get(first)).part_at(path[1..])
}

pub spec fn Value.parts(self) -> [Value] {
  match self {
    :sequence(_, items) | :zipped(items, _) => items.list
    :dict(dict) => dict.values.list
    else => []
  }
}

pub fn Value.with_contents(self, take list: List<Value>) -> Value {
  claim result.contents() is not none and identical(result.parts(), old list)

  match self {
    :sequence(kind, _) => Value.of_items(kind, list)
    :zipped(_, size) => :zipped(Frozen.of(Items(list)), size)
    :dict(dict) => :dict(Frozen.of(Dict { keys: copy dict.keys, values: Items(list) }))
    else => panic("only a collection has contents")
  }
}

// Returns a collection that a loop can't tell from this one, from that index on.
pub fn Value.blanked_before(self, index: Int) -> Value {
  items = @contents() else return self
  if self is :zipped(_, _) {
    return @with_contents(items.list.map(inner => inner.blanked_before(index)))
  }

  @with_contents(List.filled(index, Value.nothing) + items.list[index..])
}

pub fn Value.holds_any_roll(self) -> Bool {
  self is :pending(_) or (@contents() is some(items) and not items.rolls.is_empty())
}

pub fn Value.holds_roll(self, roll: Int) -> Bool {
  if self is :pending(pending) { return pending.roll == roll }
  @contents() is some(items) and items.rolls.has(roll)
}

pub fn Value.add_rolls_to(self, edit held: List<Int>) {
  claim every roll: Int {
    held.has(roll) == ((old held).has(roll) or @holds_roll(roll))
  }

  claim (old held).is_prefix_of(held)
  claim if (old held).all_distinct(roll => roll) { held.all_distinct(roll => roll) }

  if self is :pending(pending) { held.push_unique(pending.roll) }
  if @contents() is some(items) {
    for roll in items.rolls { held.push_unique(roll) }
  }
}

pub fn Value.digest(self) -> Digest {
  match self {
    :nothing => digest.of_ints([0])
    :boolean(flag) => digest.of_ints([1, if flag { 1 } else { 0 }])
    :integer(number) => digest.of_ints([2, number])
    :float(bits) => digest.join(3, bits)
    :text(string) => string.digest
    :sequence(_, items) => items.digest
    :dict(dict) => digest.join(dict.keys.digest, dict.values.digest)
    :range(range) => digest.of_ints([3, range.start, range.step, range.size])
    :zipped(collections, _) => collections.digest
    :aside => digest.of_ints([4])
    :pending(pending) => pending.digest()
  }
}

// An exception that Python would raise, or something that this program can't follow.
pub data Fault { message: Text }

pub fn raised(exception: Str) -> Fault { Fault { message: "Python raises {exception} here" } }
pub fn unsupported(what: Str) -> Fault { Fault { message: "can't follow {what}" } }
pub fn too_large() -> Fault { unsupported("a number this large") }

const most_items = 10_000_000

// Call this before a list, a tuple or a string is built, so that its memory is never spent.
pub fn check_size(items: i128) {
  claim fails == (items > 10_000_000)

  if items > most_items {
    fail unsupported("a list, tuple or string of more than {most_items.with_commas()} items")
  }
}

pub fn Value.of_constant(constant: Constant) -> Value {
  match constant {
    :nothing => :nothing
    :boolean(flag) => :boolean(flag)
    :integer(number) => :integer(number)
    :float(number) => :float(number.bits())
    :text(text) => Value.of_pieces([text])
  }
}

pub fn Value.of_roll(take pending: Pending) -> Value { :pending(Frozen.of(pending)) }
pub fn Value.of_text(take text: Text) -> Value { :text(Frozen.of(Chars(text))) }

// Joins the pieces. A string's items are its characters, which are never more than its bytes.
pub fn Value.of_pieces(pieces: [Str]) -> Value {
  if pieces.sum(piece => piece.size) > most_items {
    check_size(pieces.sum(piece => piece.char_count()))
  }

  Value.of_text(pieces.join(""))
}

pub fn Value.of_items(kind: Kind, take items: List<Value>) -> Value {
  :sequence(kind, Frozen.of(Items(items)))
}

pub fn Value.of_float(number: F64) -> Value {
  if not number.is_finite() { fail too_large() }
  :float(number.bits())
}

// Takes each key and then its value. A repeated key keeps its first place and its last value.
pub fn Value.of_entries(entries: [Value]) -> Value {
  var keys = List<Value>(), values = List<Value>()
  for entry in entries.chunks(2) {
    check_key(entry[0])
    if position_of(keys, entry[0]) is some(at) {
      values[at] = entry[1]
    } else {
      keys.push(entry[0])
      values.push(entry[1])
    }
  }

  :dict(Frozen.of(Dict { keys: Items(keys), values: Items(values) }))
}

pub fn Dict.find(self, key: Value) -> Int? {
  check_key(key)
  position_of(@keys.list, key)
}

fn check_key(key: Value) {
  if not key.is_hashable() { fail unsupported("{key.type_name()} as a key") }
}

fn Value.is_hashable(self) -> Bool {
  match self {
    :nothing | :boolean(_) | :integer(_) | :float(_) | :text(_) | :pending(_) => true
    :sequence(kind, items) => kind is :tuple and items.list.all(item => item.is_hashable())
    :dict(_) | :range(_) | :zipped(_, _) | :aside => false
  }
}

pub fn Value.type_name(self) -> Str {
  match self {
    :nothing => "None"
    :boolean(_) => "a bool"
    :integer(_) => "an int"
    :float(_) => "a float"
    :text(_) => "a string"
    :sequence(:tuple, _) => "a tuple"
    :sequence(:list, _) => "a list"
    :sequence(:view(_), _) => "a dict's view"
    :dict(_) => "a dict"
    :range(_) => "a range"
    :zipped(_, _) => "an iterator"
    :aside | :pending(_) => "a number"
  }
}

pub fn Value.is_true(self) -> Bool {
  match self {
    :nothing => false
    :boolean(flag) => flag
    :integer(number) => number != 0
    :float(bits) => F64.from_bits(bits) != 0.0
    :text(string) => string.count() > 0
    :sequence(_, items) => not items.list.is_empty()
    :dict(dict) => not dict.keys.list.is_empty()
    :range(range) => range.size > 0
    :zipped(_, _) => true
    :aside => panic("a tally is never tested")
    :pending(_) => panic("Rolls tests a roll")
  }
}

// As in Python, a bool is an int.
pub fn Value.as_int(self) -> Int? {
  match self {
    :boolean(flag) => if flag { 1 } else { 0 }
    :integer(number) => number
    else => none
  }
}

pub fn Value.is_number(self) -> Bool { self is :boolean(_) | :integer(_) | :float(_) | :pending(_) }

pub fn Value.to_int(self) -> Int {
  @as_int() else fail unsupported("{@type_name()} in place of an int")
}

// Python compares and divides larger ints exactly, which an F64 can't do.
const largest_exact_float = 1 << 53

pub fn Value.to_float(self) -> F64 {
  if self is :float(bits) { return F64.from_bits(bits) }
  number = @as_int() else fail unsupported("{@type_name()} in place of a number")
  if not (-largest_exact_float <= number <= largest_exact_float) { fail too_large() }
  F64(number)
}

// Returns how many items a loop over this value visits.
pub fn Value.size(self) -> Int {
  match self {
    :text(string) => string.count()
    :sequence(_, items) => items.list.size
    :dict(dict) => dict.keys.list.size
    :range(range) => range.size
    :zipped(_, size) => size
    else => fail unsupported("{@type_name()} in place of a collection")
  }
}

pub fn Value.item(self, at: Int) -> Value {
  match self {
    :text(string) => Value.of_text(string.at(at))
    :sequence(_, items) => items.list[at]
    :dict(dict) => dict.keys.list[at]
    :range(range) => :integer(range.start + at * range.step)
    :zipped(collections, _) => Value.of_items(:tuple, collections.list.map(inner => inner.item(at)))
    else => panic("only a value with a size has items")
  }
}

pub fn Value.items(self) -> List<Value> {
  check_size(@size())
  List.filled_by(@size(), at => @item(at))
}

// Returns the items, or just the first and the last if the rest are in order between them.
pub fn Value.outer_items(self) -> List<Value> {
  if @is_monotonic() and @size() > 2 { [@item(0), @item(@size() - 1)] } else { @items() }
}

fn Value.is_monotonic(self) -> Bool {
  self is :range(_) or (self is :zipped(collections, _) and collections.list[0].is_monotonic())
}

pub fn Value.subscript(self, index: Value) -> Value {
  if self is :dict(dict) {
    return dict.values.list[dict.find(index) else fail raised("KeyError")]
  }

  if self is not :text(_) | :sequence(:tuple | :list, _) | :range(_) {
    fail unsupported("an index into {@type_name()}")
  }

  size = @size()
  at = index.to_int()
  if not (-size <= at < size) { fail raised("IndexError") }
  @item(if at < 0 { size + at } else { at })
}

pub fn Value.equals(self, other: Value) -> Bool {
  if @is_number() and other.is_number() { return @order(other) == 0 }
  match (self, other) {
    (:sequence(:view(_), _), :sequence(:view(_), _))
        | (:dict(_), :dict(_))
        | (:range(_), :range(_)) => {
      fail unsupported("a comparison of {@type_name()} with another")
    }
    (:sequence(kind, items), :sequence(other_kind, others)) => {
      kind == other_kind
        and @size() == other.size()
        and first_difference(items.list, others.list) is none
    }
    else => @is_same(other)
  }
}

pub fn Value.is_same(self, other: Value) -> Bool {
  if self is :aside or other is :aside { panic("a tally is never compared") }
  self == other
}

// Returns -1, 0 or 1 as this value is less than, equal to or greater than the other.
pub fn Value.order(self, other: Value) -> Int {
  if @as_int() is some(left) and other.as_int() is some(right) { return order_of(left, right) }
  if @is_number() and other.is_number() { return order_of(@to_float(), other.to_float()) }
  match (self, other) {
    (:text(left), :text(right)) => order_of(left.text[..], right.text[..])
    (:sequence(kind, items), :sequence(other_kind, others))
        if kind == other_kind and kind is not :view(_) => {
      at = first_difference(items.list, others.list) else return order_of(@size(), other.size())
      items.list[at].order(others.list[at])
    }
    else => fail unsupported("the order of {@type_name()} and {other.type_name()}")
  }
}

pub fn Value.contains(self, part: Value) -> Bool {
  if self is :text(string) and part is :text(piece) { return string.text.contains(piece.text) }
  if self is :dict(dict) { return dict.find(part) is not none }
  if self is :range(range) {
    number = part.equal_int() else return false
    distance = i128(number) - range.start
    return distance % range.step == 0 and 0 <= distance / range.step < range.size
  }

  @check_search_for(part)
  position_of(@items(), part) is not none
}

// A string only holds strings. A dict, and two of its views, look a key up to search for something.
pub fn Value.check_search_for(self, part: Value) {
  if self is :text(_) and part is not :text(_) { fail raised("TypeError") }
  if self is :dict(_) | :sequence(:view(:keys), _) { check_key(part) }
  if self is :sequence(:view(:items), _)
      and part is :sequence(:tuple, pair)
      and pair.list.size == 2 {
    check_key(pair.list[0])
  }
}

fn Value.equal_int(self) -> Int? {
  :float(bits) = self else return @as_int()
  number = F64.from_bits(bits)
  if number.floor() == number { number.to_int() } else { none }
}

fn order_of<T: Ordered>(left: T, right: T) -> Int {
  if left < right { -1 } else if left == right { 0 } else { 1 }
}

fn position_of(items: [Value], wanted: Value) -> Int? {
  for at, item in items {
    if item.equals(wanted) { return at }
  }

  none
}

fn first_difference(items: [Value], others: [Value]) -> Int? {
  for at in 0..min(items.size, others.size) {
    if not items[at].equals(others[at]) { return at }
  }

  none
}
