// Random rolls, which are made once and then narrowed down.
//
// A roll is a range of equally likely numbers. A variable that stores one holds only its index, so
// every copy shares what's been learned about it. When the code asks something that isn't the same
// across the range, the roll is split in two, and each part is followed by itself. That's the only
// way that a path ever forks, and it makes `randint(1, 1_000_000) <= 6` two paths, not a million.
part compare_rolls, tidy_rolls, proofs/rolls

import ./builtins { Builtin }
import ./digest { Digest }
import ./operators
import ./syntax { Comparison, Operator }
import ./value { Value, unsupported }

pub data Roll { low: Int, high: Int } where 0 <= low <= high < Int.max_value()

pub fn Roll.size(self) -> Int { @high - @low + 1 }

pub fn Roll.split(self, last: Int) -> (Roll, Roll) {
  require @low <= last < @high

  // Each number that the roll could be is in exactly one part, and no other is in either.
  claim result.0.low == @low and result.0.high + 1 == result.1.low and result.1.high == @high

  (Roll { low: @low, high: last }, Roll { low: last + 1, high: @high })
}

// A number that's worked out from one roll. Each step is monotonic, so the rolls that give the same
// number are next to each other, and bisection finds where they end.
pub data Pending { roll: Int, steps: List<Step> }

pub type Step =
  | unit_float  // random.random() is a 53-bit roll, divided by 2^53
  | with_right(Operator, Value)
  | with_left(Value, Operator)
  | to_whole(Builtin)  // `int` or `round`
  | bisect(Value)      // picks an index by the running totals of some weights

pub fn Pending.digest(self) -> Digest {
  digest.join(u64.wrap(@roll), digest.of_each(@steps, step => step.digest()))
}

fn Step.digest(self) -> Digest {
  match self {
    :unit_float => digest.empty
    :with_right(operator, right) => digest.join(u64(Int(operator)), right.digest())
    :with_left(left, operator) => digest.join(left.digest(), u64(Int(operator)))
    :to_whole(function) => u64(Int(function))
    :bisect(totals) => totals.digest()
  }
}

const unit_float_count = 1 << 53

// The answer depends on a roll. Split that after `last`, and ask again in each part.
pub data Undecided { roll: Int, last: Int }

pub type Rolls {
  pub readonly ranges: List<Roll>,
  just_split: Int? = none,  // the roll that's been split since they were tidied
}

pub fn Rolls.new() -> Rolls { Rolls { ranges: [] } }
pub fn Rolls.count(self) -> Int { @ranges.size }

pub fn Rolls.digest(self) -> Digest {
  digest.of_each(@ranges, roll => digest.of_ints([roll.low, roll.high]))
}

// Makes a new roll, from 0 to `count - 1`.
pub fn Rolls.below(edit self, count: Int) -> Pending {
  require count > 0

  @ranges.push(Roll { low: 0, high: count - 1 })
  Pending { roll: @ranges.size - 1, steps: [] }
}

// Makes a new roll, as random.random() does.
pub fn Rolls.unit_float(edit self) -> Pending { @below(unit_float_count).then(:unit_float) }

// A part of a split, which has `count` of the `out_of` numbers that the roll could be.
pub data Part { rolls: Rolls, count: Int, out_of: Int }

pub spec fn divides(whole: Rolls, roll: Int, first: Rolls, second: Rolls) -> Bool {
  whole.ranges.get(roll) is some(before)
    and first.ranges.get(roll) is some(lower)
    and second.ranges.get(roll) is some(upper)
    and lower.low == before.low
    and lower.high + 1 == upper.low
    and upper.high == before.high
    and first.ranges == whole.ranges.with_item_at(roll, lower)
    and second.ranges == whole.ranges.with_item_at(roll, upper)
}

pub fn Rolls.split(self, undecided: Undecided) -> List<Part> {
  // The parts share out what was still possible for that roll, and leave every other roll alone.
  claim result is [first, second] and divides(self, undecided.roll, first.rolls, second.rolls)
  claim every part in result {
    part.count == part.rolls.ranges[undecided.roll].size()
      and part.out_of == @ranges[undecided.roll].size()
  }

  whole = @ranges[undecided.roll]
  (first, second) = whole.split(undecided.last)
  [first, second].map(part => {
    var rolls = copy self
    rolls.ranges[undecided.roll] = part
    rolls.just_split = undecided.roll
    Part { rolls, count: part.size(), out_of: whole.size() }
  })
}

// Returns the one number that a roll comes to. A collection's items are left as they are.
pub fn Rolls.settle(self, held: Value) -> Value {
  :pending(pending) = held else return held
  if @only_value(pending) is some(only) { return only }
  if pending.is_random_float() {
    fail unsupported("this use of a random float, which can only be scaled and compared")
  }

  first = @first_value(pending)
  @require_same(pending, found => found.order(first))
  first
}

// Returns a value with every roll in it settled.
pub fn Rolls.settle_all(self, held: Value) -> Value {
  if held.contents() is some(items) and held.holds_any_roll() {
    return held.with_contents(items.list.map(item => @settle_all(item)))
  }

  @settle(held)
}

// Each way of working on a roll gives it different steps, even where they come to the same number.
// So a small one that's been worked on many times has fewer states once it's settled.
const many_steps = 6
const few_values = 100

// Returns what to put in a collection for an item.
pub fn Rolls.pack(self, item: Value) -> Value {
  is_worn = item is :pending(pending)
    and pending.steps.size > many_steps
    and @most_values(pending) <= few_values
  if is_worn { @settle(item) } else { item }
}

pub fn Rolls.is_whole(self, pending: Pending) -> Bool { @first_value(pending) is :integer(_) }

pub fn Rolls.apply(self, operator: Operator, left: Value, right: Value) -> Value {
  // A number that's worked out from a roll is still about that roll.
  claim if succeeds and result is :pending(found) {
    (left is :pending(a) and a.roll == found.roll)
      or (right is :pending(b) and b.roll == found.roll)
  }

  if left is :aside { return operators.apply(operator, left, right) }
  if @leave_one_open(left, right) is some((open, other, is_left))
      and other.is_number()
      and is_monotonic(operator, is_left) {
    return @extend(
      open,
      if is_left { :with_right(operator, other) } else { :with_left(other, operator) },
    )
  }

  operators.apply(operator, @settle(left), @settle(right))
}

table is_monotonic(operator: Operator, is_roll_on_left: Bool) -> Bool {
  :add or :subtract or :multiply | _    => true
  :divide or :floor_divide       | true => true
  _                              | _    => false
}

// If an operand is pending, returns it, the other's value, and whether the pending one is on the
// left. Of two that are pending, the one with fewer values is settled.
fn Rolls.leave_one_open(self, left: Value, right: Value) -> (Pending, Value, Bool)? {
  match (left, right) {
    (:pending(a), :pending(b)) if @most_values(a) <= @most_values(b) => (b, @settle(left), false)
    (:pending(open), _) => (open, @settle(right), true)
    (_, :pending(open)) => (open, left, false)
    else => none
  }
}

// Returns a limit on the values that settling a roll would fork into. A random float can't be
// settled, so it has the highest.
fn Rolls.most_values(self, pending: Pending) -> Int {
  roll = @ranges[pending.roll]
  var most = roll.size(), low = Value.integer(roll.low), high = Value.integer(roll.high)
  for step in pending.steps {
    low = step.apply(low)
    high = step.apply(high)
    if (low, high) is (:integer(a), :integer(b)) { most = Int(min((i128(a) - b).abs() + 1, most)) }
  }

  if low.equals(high) { 1 } else if pending.is_random_float() { Int.max_value() } else { most }
}

// One that's been made whole has only a few values, even if it's scaled by a float again.
fn Pending.is_random_float(self) -> Bool {
  @steps.first() == Step.unit_float and not @steps.any(step => step is :to_whole(_) | :bisect(_))
}

pub fn Rolls.extend(self, pending: Pending, step: Step) -> Value {
  claim if succeeds and result is :pending(found) { found.roll == pending.roll }

  longer = pending.then(step)

  // This tries both ends, so a fault that any number in the range would meet is met on this line.
  if @only_value(longer) is some(only) { return only }
  Value.of_roll(if @is_whole(longer) { longer.with_sums_folded() } else { longer })
}

pub fn Pending.then(self, step: Step) -> Pending { Pending { roll: @roll, steps: @steps + [step] } }

// Without this, an int counter that gained 1 and then 2 wouldn't merge with one that gained 3. It
// would be wrong for floats, whose sums are rounded.
fn Pending.with_sums_folded(self) -> Pending {
  [.., earlier, latest] = @steps else return self
  if earlier.addend() is some(a) and latest.addend() is some(b) and a.checked_add(b) is some(sum) {
    return Pending {
      roll: @roll,
      steps: @steps[..@steps.size - 2] + [Step.with_right(:add, :integer(sum))],
    }
  }

  self
}

fn Step.addend(self) -> Int? {
  match self {
    :with_right(:add, :integer(number)) | :with_left(:integer(number), :add) => number
    :with_right(:subtract, :integer(number)) => number.checked_mul(-1)
    else => none
  }
}

fn Pending.value_at(self, rolled: Int) -> Value {
  var found = Value.integer(rolled)
  for step in @steps { found = step.apply(found) }
  found
}

fn Step.apply(self, number: Value) -> Value {
  match self {
    :unit_float => operators.apply(:divide, number, :integer(unit_float_count))
    :with_right(operator, right) => operators.apply(operator, number, right)
    :with_left(left, operator) => operators.apply(operator, left, number)
    :to_whole(function) => builtins.on_settled(function, [number])
    :bisect(totals) => :integer(bisect(totals, number))
  }
}

// Returns the index of the first total that's above the point, or else of the last.
fn bisect(totals: Value, point: Value) -> Int {
  match (totals, point) {
    (:sequence(_, items), _) =>
      items.list[..items.list.size - 1].partition_point(total => total.order(point) <= 0)
    (:range(range), :integer(number)) =>
      ((number - range.start).floor_div(range.step) + 1).clamp(0, range.size - 1)
    else => panic("the totals are a list, a tuple or a range, whose roll is an int")
  }
}

fn Rolls.first_value(self, pending: Pending) -> Value {
  pending.value_at(@ranges[pending.roll].low)
}

type Number = Value where it is :integer(_) | :float(_)

fn Rolls.only_value(self, pending: Pending) -> Number? {
  first = @first_value(pending)
  if first.equals(pending.value_at(@ranges[pending.roll].high)) { first } else { none }
}

// Fails with Undecided unless the monotonic `rank` is the same for all that `pending` could be.
fn Rolls.require_same(self, pending: Pending, rank: fn(Value) -> Int fails value.Fault) {
  roll = @ranges[pending.roll]
  first = rank(pending.value_at(roll.low))
  if rank(pending.value_at(roll.high)) == first { return }

  var same = roll.low, different = roll.high
  while different - same > 1 {
    middle = same + (different - same) / 2
    if rank(pending.value_at(middle)) == first { same = middle } else { different = middle }
  }

  fail Undecided { roll: pending.roll, last: same }
}
