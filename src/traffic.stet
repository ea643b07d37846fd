// Traces where each of a program's values can go, on any path. A *place* is a variable, what a
// function returns, or one value on the stack. Places are numbered from 0, and the globals come
// first.
import graph
import ./program { Instruction, Op, Routine, Slot }

pub type Place = Int

pub data Traffic {
  copies: List<List<Place>> = [],  // where each place's value goes unchanged
  sums: List<Sum> = [],
  picks: Map<Place, List<Pick>> = Map(),  // the items that are taken from a collection
  read: List<Place> = [],  // those whose value is used in any other way
  counters: List<Place> = [],  // the globals, and the drop function's parameters
  logged: List<Place> = [],  // what's worked out in a log line
  written_out: List<Place> = [],  // what a log line turns into text
  non_numbers: List<Place> = [],  // those that are written as None, a string or a collection

  // For each routine and instruction, the values that have just been left on the stack, top first.
  tops: List<List<List<Place>>> = [],
}

// It may subtract. A list that's being built is the sum of itself and its next item.
// It's worked out at most `times` times in a run.
pub data Sum { terms: List<Place>, total: Place, times: Int }
pub data Pick { index: Int, item: Place }

// `are_variables` tells the globals that are variables from those of a function, an import or a
// logger.
pub fn trace(routines: [Routine], are_variables: [Bool], times: [List<Int>]) -> Traffic {
  var tracer = Tracer {}
  globals = tracer.places(are_variables.size)
  tracer.found.counters = globals.filter(global => are_variables[global])
  for routine in routines {
    tracer.scopes.push(Scope {
      locals: tracer.places(routine.local_count),
      returned: tracer.place(),
    })
  }

  for number, routine in routines { tracer.routine(number, routine.code, times[number]) }
  tracer.open_tuples()
  take tracer.found
}

// All the calls of a routine share these.
data Scope { locals: List<Place>, returned: Place }

type Tracer {
  found: Traffic = Traffic {},
  scopes: List<Scope> = [],
  tuples: List<(Place, List<Place>)> = [],

  // The rest is about the routine that's being traced.
  scope: Int = 0,
  stack: List<Place> = [],
  callee: Int = 0,                          // of the latest call
  arguments: List<Place> = [],              // of the same
  landings: Map<Int, List<Place>> = Map(),  // the stack that a jump forward brings
}

// One pass is enough, since each turn of a loop leaves the stack as it found it.
fn Tracer.routine(edit self, number: Int, code: [Instruction], times: [Int]) {
  @scope = number
  @stack.clear()
  @landings.clear()

  var tops = List.filled(code.size, List<Place>()), is_reached = true
  for at, instruction in code {
    var before: Op? = if at > 0 { copy code[at - 1].op } else { none }
    if @landings.has(at) {
      if is_reached { @jump_to(at) }
      @stack = @landings.get(at) else panic("it's there")
      before = none
    } else if not is_reached {
      continue
    }

    tops[at] = @stack.last_items(if before is some(:award(count)) { count } else { 1 }).reversed()
    op = instruction.op
    if op is :subscript and before is some(:push(:integer(index))) {
      @read(1)
      @stack.push(@pick(@pop(), index))
    } else {
      @follow(op, times[at])
    }

    // The None that a function ends with isn't written in it, and often can't really be reached.
    is_written = code.size - at != 2
    if is_written and op is :push(:nothing | :text(_)) | :build(_, _) | :build_dict(_) {
      @found.non_numbers.push(@stack[@stack.size - 1])
    }

    if op is :jump(target) | :jump_if(_, target) and target > at { @jump_to(target) }
    is_reached = op is not :jump(_) | :return_value | :raise_error(_)
  }

  @found.tops.push(tops)
}

fn Tracer.follow(edit self, op: Op, times: Int) {
  match op {
    :load(slot, _) => @push_copy(@place_of(slot))
    :store(slot) => @copy_to(@pop(), @place_of(slot))
    :call(routine, parameters) => {
      @callee = routine
      @arguments = @pop_all(parameters.size)
      for at, parameter in parameters {
        @copy_to(@arguments[at], @scopes[routine].locals[parameter])
      }

      @push_copy(@scopes[routine].returned)
    }
    :return_value => @copy_to(@pop(), @scopes[@scope].returned)
    :pop => _ = @pop()
    :log(logging) => {
      logged = @pop()
      @found.logged.push(logged)
      if logging is :written_out { @found.written_out.push(logged) }
    }
    :log_variable(slot, _, logging) => if logging is :written_out {
      @found.written_out.push(@place_of(slot))
    }

    :apply(:add | :subtract) | :update(:add | :subtract) | :sum => @add_up(times)
    :append(_) => {
      item = @pop()
      list = @stack[@stack.size - 1]
      @found.sums.push(Sum { terms: [list, item], total: list, times })
    }

    :build(:tuple, count) => {
      items = @pop_all(count)
      @tuples.push((@push_new(), items))
    }
    :unpack(count) => {
      packed = @pop()
      for index in reverse 0..count { @stack.push(@pick(packed, index)) }
    }
    :award(0) => @read(1)
    :award(count) => {
      returned = @pop()
      @found.read.push(@pick(returned, 0))
      for at, counter in copy @arguments { @copy_to(@pick(returned, at + 1), counter) }
      @found.counters.extend(@scopes[@callee].locals[..count])
      @stack.extend(@arguments)
    }

    :push(_) => @work_out(0)
    :negate | :size => @work_out(1)
    :apply(_) | :update(_) | :compare(_) | :subscript | :item => @work_out(2)
    :build(_, count) | :build_dict(count) | :builtin(_, count) | :roll(_, count) => @work_out(count)
    :jump_if(_, _) => @read(1)
    :check_weights => @read(3)
    :unbind(_) | :check_room | :jump(_) | :raise_error(_) => {}
  }
}

// A tuple that's only taken apart hands each item on. Any other use of it is a use of all its
// items.
fn Tracer.open_tuples(edit self) {
  var whole = Set.of(@found.read + @found.counters)
  for sum in @found.sums { whole.extend(sum.terms) }
  for (_, items) in @tuples { whole.extend(items) }

  written_out = Set.of(@found.written_out)
  var handed_on = List<(Place, Place)>()
  for (tuple, items) in @tuples {
    holders = graph.reachable([tuple], place => copy @found.copies[place])
    if holders.has_any(whole) { @found.read.extend(items) }
    if holders.has_any(written_out) { @found.written_out.extend(items) }
    for holder in holders {
      for pick in @found.picks.get(holder) else [] {
        if items.get(pick.index) is some(item) { handed_on.push((item, pick.item)) }
      }
    }
  }

  for (from, to) in handed_on { @copy_to(from, to) }
}

// Where paths meet, the later ones' values go to the first one's places.
fn Tracer.jump_to(edit self, target: Int) {
  for at, first in copy @landings.get_or_insert(target, @stack) {
    if @stack[at] != first { @copy_to(@stack[at], first) }
  }
}

fn Tracer.place_of(self, slot: Slot) -> Place {
  match slot {
    :global(index) => index
    :local(index) => @scopes[@scope].locals[index]
  }
}

fn Tracer.place(edit self) -> Place {
  @found.copies.push([])
  @found.copies.size - 1
}

fn Tracer.places(edit self, count: Int) -> List<Place> { List.filled_by(count, _ => @place()) }
fn Tracer.copy_to(edit self, from: Place, to: Place) { @found.copies[from].push(to) }
fn Tracer.pop(edit self) -> Place { @stack.pop() else panic("an instruction has its operands") }
fn Tracer.pop_all(edit self, count: Int) -> List<Place> { @stack.split_off(@stack.size - count) }
fn Tracer.read(edit self, count: Int) { @found.read.append(@pop_all(count)) }
fn Tracer.push_copy(edit self, from: Place) { @copy_to(from, @push_new()) }

fn Tracer.push_new(edit self) -> Place {
  made = @place()
  @stack.push(made)
  made
}

fn Tracer.work_out(edit self, operands: Int) {
  @read(operands)
  _ = @push_new()
}

fn Tracer.add_up(edit self, times: Int) {
  terms = @pop_all(2)
  @found.sums.push(Sum { terms, total: @push_new(), times })
}

fn Tracer.pick(edit self, collection: Place, index: Int) -> Place {
  item = @place()
  @found.picks.get_or_insert(collection, []).push(Pick { index, item })
  item
}
