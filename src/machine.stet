// Runs a program along one path, until a draw ends or the path forks.
import ./amounts
import ./builtins
import ./chance
import ./digest { Digest }
import ./fraction { Fraction }
import ./program { Op, Program, Slot }
import ./reward { Reward }
import ./rolls { Rolls, Undecided }
import ./sums
import ./syntax { SourceError }
import ./value { Fault, Value, check_size, raised, unsupported }

// Everything that decides what happens next. Equal machines have the same future.
pub type Machine {
  cells: List<Value?>,  // the globals, and then each frame's locals and stack
  frames: List<Frame>,
  rolls: Rolls = Rolls(),
}

// `depth` counts Python's frames, including those that tail calls have replaced.
data Frame { routine: Int, at: Int, base: Int, depth: Int }

pub type Stop =
  | awarded(Reward)
  | forked(Undecided)
  | paused  // so that one endless loop can't hold up the other paths
  | too_deep

// Where a path goes after an instruction. It only moves on once that one has finished.
type Next =
  | onward      // to the one after it
  | current     // to where the top frame is: the same one, unless it jumped, called or returned
  | stop(Stop)  // to the one after it, and no further for now

const steps_between_pauses = 200

// Each pause uses up a state. A list that's this long puts them off for as long as it grows, so
// that it's either finished or refused for its size.
const long_list = 100_000

// Python raises RecursionError at about this depth.
const max_call_depth = 1000

pub fn Machine.new(program: Program) -> Machine {
  Machine {
    cells: List<Value?>.filled(program.global_count + program.routines[0].local_count, none),
    frames: [Frame { routine: 0, at: 0, base: program.global_count, depth: 1 }],
  }
}

pub fn Machine.digest(self) -> Digest {
  cells = digest.of_each(@cells, cell => cell?.digest() else digest.empty)
  frames = digest.of_each(@frames, frame => digest.of_ints([frame.routine, frame.at, frame.depth]))
  digest.join(digest.join(cells, frames), @rolls.digest())
}

pub fn Machine.run(edit self, program: Program) -> Stop {
  var steps = 0, stop: Stop? = none
  loop {
    frame = @frame()
    instruction = program.routines[frame.routine].code[frame.at]

    // This comes before a stop too, so that no state holds a tally's value.
    for depth in instruction.aside { @leave_aside(depth) }
    if stop is some(reason) { return reason }

    // A path pauses just where it would if its variables weren't logged.
    is_step = instruction.op is not :log_variable(_, _, _)
    if steps == steps_between_pauses and is_step { return :paused }

    next = {
      is_skipped = instruction.gives_amount and @skip_amount(instruction.op)
      if is_skipped { Next.onward } else { @execute(instruction.op, program) }
    } catch e {
      match e {
        Fault(fault) => fail SourceError { line: instruction.line, message: fault.message }
        Undecided(undecided) => return :forked(undecided)
      }
    }

    match take next {
      :onward => @go_to(frame.at + 1)
      :current => {}
      :stop(reason) => {
        @go_to(frame.at + 1)
        stop = reason
      }
    }

    is_filling = instruction.op is :append(:limited) and @list_size(0) > long_list
    steps = if is_filling { 0 } else if is_step { steps + 1 } else { steps }
  }
}

// Returns the two sides of a fork, each with its chance.
pub fn Machine.fork(self, undecided: Undecided) -> List<(Machine, Fraction)> {
  // The sides differ only in what's known of that roll, and each has its part's share of the
  // chance.
  claim result is [(first, _), (second, _)]
    and rolls.divides(@rolls, undecided.roll, first.rolls, second.rolls)
  claim every (side, share) in result {
    identical(side, Machine { ..self, rolls: side.rolls })
      and fraction.is_ratio(
        share,
        side.rolls.ranges[undecided.roll].size(),
        @rolls.ranges[undecided.roll].size(),
      )
  }

  @rolls.split(undecided)
    .map(part => (Machine { ..self, rolls: part.rolls }, Fraction.ratio(part.count, part.out_of)))
}

// Each roll adds one to this, until the machine is tidied.
pub fn Machine.rolls_held(self) -> Int { @rolls.count() }

// Forgets whatever can't affect the rest of the run, so that more machines are equal.
pub fn Machine.tidy(edit self, program: Program) {
  for frame in @frames {
    routine = program.routines[frame.routine]
    for local in 0..routine.local_count {
      if routine.live[frame.at].has(local) { continue }

      // Of one that's only logged, all that's kept is that it's set.
      edit cell = @cells[frame.base + local]
      is_still_set = cell is not none and routine.logged[frame.at].has(local)
      cell = if is_still_set { Value.nothing } else { none }
    }

    // A loop has no more use for the rolls that it's passed.
    for cursor in routine.cursors {
      if @cells[frame.base + cursor.items] is some(items)
          and @rolls.has_news_of(items)
          and @cells[frame.base + cursor.index] is some(:integer(done)) {
        @cells[frame.base + cursor.items] = items.blanked_before(done)
      }
    }
  }

  @rolls.tidy(edit @cells)
}

// An instruction that's undecided runs again after the fork. So each one has to ask all its
// questions about rolls before it changes anything or makes a new roll.
fn Machine.execute(edit self, op: Op, program: Program) -> Next {
  // Only a call of the random module rolls.
  claim op is :roll(_, _) or identical(@rolls, old @rolls)

  // A variable is read and written as it is, so every copy of a roll is that same roll.
  claim if succeeds and op is :load(slot, _) {
    (old @cells).get(@place_of(slot)) is some(stored) and identical(@cells, old @cells + [stored])
  }

  claim if succeeds and op is :store(slot) and @place_of(slot) < @cells.size {
    identical(@cells.get(@place_of(slot)), (old @cells).last())
  }

  // Logging a variable changes nothing, and doesn't fork on a roll that it holds.
  claim if op is :log_variable(_, _, _) { identical(self, old self) and not (fails Undecided(_)) }

  // One that's undecided has changed nothing, so running it again can't roll twice.
  claim if fails Undecided(_) { identical(self, old self) }

  match op {
    :push(constant) => @replace(0, constant)
    :pop | :log(_) => @drop(1)
    :load(slot, name) => {
      stored = @cells[@index_of(slot)] else fail raised("NameError for `{name}`")
      @replace(0, stored)
    }
    :store(slot) => {
      @cells[@index_of(slot)] = @peek(0)
      @drop(1)
    }
    :unbind(slot) => @cells[@index_of(slot)] = none
    :log_variable(slot, name, _) => if @cells[@index_of(slot)] is none {
      fail raised("NameError for `{name}`")
    }
    :apply(operator) => @replace(2, @rolls.apply(operator, @peek(1), @peek(0)))
    :update(operator) => {
      if @peek(1) is :sequence(:list, _) { fail unsupported("a change to a list") }
      @replace(2, @rolls.apply(operator, @peek(1), @peek(0)))
    }
    :compare(comparison) => @replace(2, :boolean(@rolls.holds(comparison, @peek(1), @peek(0))))
    :negate => @replace(1, :boolean(not @rolls.is_true(@peek(0))))
    :subscript => @replace(2, @settle(1).subscript(@settle_all(0)))
    :build(kind, count) => {
      check_size(count)
      @replace(count, Value.of_items(kind, @top(count).map(item => @rolls.pack(item))))
    }
    :build_dict(count) => {
      var entries = List<Value>()
      for entry in @top(count).chunks(2) {
        entries += [@rolls.settle_all(entry[0]), @rolls.pack(entry[1])]
      }

      @replace(count, Value.of_entries(entries))
    }
    :unpack(count) => {
      packed = @settle(0)
      if packed.size() != count { fail raised("ValueError") }
      @replace_with_all(packed.items().reversed())
    }
    :append(length) => {
      added = @rolls.pack(@peek(0))
      if length is :limited { check_size(@list_size(1) + 1) }
      @drop(1)
      some(:sequence(_, items)) = edit @cells[@cells.size - 1] else panic("a list is being built")
      items.edit_value(built => built.push(added))
    }
    :check_room => check_size(i128(@list_size(1)) + @settle(0).size())
    :size => @replace(1, :integer(@settle(0).size()))
    :item => @replace(2, @settle(1).item(@settle(0).to_int()))
    :jump(target) => return @jump(target)
    :jump_if(wanted, target) => {
      is_taken = @rolls.is_true(@peek(0)) == wanted
      @drop(1)
      if is_taken { return @jump(target) }
    }
    :call(routine, parameters) => {
      if @frame().depth >= max_call_depth { return :stop(:too_deep) }
      @enter(program, routine, parameters)
      return :current
    }
    :sum => match sums.add_up(@rolls, @peek(1), @peek(0)) {
      :finished(total) => @replace(2, total)
      :unfinished(rest, total) => {
        @replace(2, rest)
        @cells.push(total)
        return :current
      }
    }
    :builtin(function, count) => @replace(count, builtins.call(@rolls, function, @top(count)))
    :roll(function, count) => {
      // The items that are picked from aren't looked at.
      arguments = List.filled_by(count, at => if at == 0 {
        @settle(count - 1)
      } else {
        @settle_all(count - 1 - at)
      })

      rolled = chance.roll(edit @rolls, function, arguments)
      @replace(count, rolled)
    }
    :check_weights => {
      _ = chance.checked_totals(@settle(2), @settle_all(1), @settle_all(0))
      @drop(3)
    }
    :return_value => {
      finished = @frames.pop() else panic("a routine has a frame")
      @replace(@cells.size - finished.base, @peek(0))
      return :current
    }
    :raise_error(source) => fail Fault { message: "`{source}` can raise an exception" }
    :award(counters) => return :stop(:awarded(@award(counters)))
  }

  :onward
}

// Anything but a number is kept, so that adding it still raises.
fn Machine.leave_aside(edit self, depth: Int) {
  number = @peek(depth)
  if not number.is_number() { return }
  @cells[@cells.size - 1 - depth] = Value.aside

  // A roll that was only made for a tally doesn't count toward the limit on rolls.
  if number is :pending(pending) { @rolls.release(pending.roll, @cells) }
}

// Returns false if the amount has to be worked out after all.
fn Machine.skip_amount(edit self, op: Op) -> Bool {
  count = amounts.operand_count(op) else return false
  if not amounts.is_sure_number(@rolls, op, @top(count)) { return false }

  for depth in 0..count { @leave_aside(depth) }
  @replace(count, :aside)
  true
}

fn Machine.enter(edit self, program: Program, routine: Int, parameters: [Int]) {
  @go_to(@frame().at + 1)  // This is where the call returns to.
  caller = @frame()
  arguments = @cells.split_off(@cells.size - parameters.size)

  // A tail call replaces its caller. Otherwise, with `return drop()` in two places, each order of
  // rerolls would have its own stack, and none would merge.
  if program.routines[caller.routine].only_returns_from(caller.at) {
    @cells.truncate(caller.base)
    _ = @frames.pop()
  }

  base = @cells.size
  @cells.grow_by(program.routines[routine].local_count, none)
  for at, parameter in parameters { @cells[base + parameter] = arguments[at] }
  @frames.push(Frame { routine, at: 0, base, depth: caller.depth + 1 })
}

fn Machine.award(edit self, counters: Int) -> Reward {
  returned = @settle(0)
  parts = if counters > 0 and returned is :sequence(:tuple, _) {
    returned.items()
  } else {
    List.filled(1, returned)
  }

  if parts.size != counters + 1 {
    fail Fault {
      message: "this function has to return its reward, and then each of its parameters",
    }
  }

  reward = @rolls.settle(parts[0])
  @replace_with_all(parts[1..])
  match reward {
    :text(name) => Reward.of_string(name.text)
    :integer(id) => :named("{id}")
    :nothing => :nothing
    else => fail Fault {
      message: "a reward has to be a string, an int or None, and not {reward.type_name()}",
    }
  }
}

fn Machine.frame(self) -> Frame { @frames[@frames.size - 1] }
fn Machine.go_to(edit self, target: Int) { @frames[@frames.size - 1].at = target }

fn Machine.jump(edit self, target: Int) -> Next {
  @go_to(target)
  :current
}

spec fn Machine.place_of(self, slot: Slot) -> Int {
  match slot {
    :global(index) => index
    :local(index) => (@frames.last()?.base else 0) + index
  }
}

fn Machine.index_of(self, slot: Slot) -> Int {
  match slot {
    :global(index) => index
    :local(index) => @frame().base + index
  }
}

fn Machine.peek(self, depth: Int) -> Value {
  @cells[@cells.size - 1 - depth] else panic("the stack has no gaps")
}

fn Machine.settle(self, depth: Int) -> Value { @rolls.settle(@peek(depth)) }
fn Machine.settle_all(self, depth: Int) -> Value { @rolls.settle_all(@peek(depth)) }

fn Machine.list_size(self, depth: Int) -> Size {
  some(:sequence(_, items)) = @cells[@cells.size - 1 - depth] else panic("a list is being built")
  items.list.size
}

// Returns the deepest first.
fn Machine.top(self, count: Int) -> List<Value> {
  List.filled_by(count, at => @peek(count - 1 - at))
}

fn Machine.drop(edit self, count: Int) { @cells.truncate(@cells.size - count) }

fn Machine.replace(edit self, count: Int, take made: Value) {
  @drop(count)
  @cells.push(made)
}

fn Machine.replace_with_all(edit self, values: [Value]) {
  @drop(1)
  for item in values { @cells.push(item) }
}
