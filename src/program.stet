// The game's code, as instructions for a stack machine. In this form, all that a draw has yet to do
// is plain data, so it can be copied at a fork and compared with other paths.
import ./builtins { Builtin }
import ./chance { Chance }
import ./syntax { Comparison, Operator }
import ./value { Kind, Value }

// Routine 0 runs the module's top level, and then makes draws forever. A float that can only
// reach a message doesn't count for `has_floats`.
pub data Program { routines: List<Routine>, global_count: Int, has_floats: Bool }

pub data Routine {
  code: List<Instruction>,
  local_count: Int,
  live: List<Set<Int>>,    // the locals that may still be read, before each instruction
  logged: List<Set<Int>>,  // those that may still be logged
  cursors: List<Cursor> = [],
}

// The locals in which a `for` keeps its collection, and the index of its next item.
pub data Cursor { items: Int, index: Int }

pub fn Routine.only_returns_from(self, at: Int) -> Bool {
  match @code[at].op {
    :return_value => true
    :jump(target) => target > at and @only_returns_from(target)
    else => false
  }
}

pub data Instruction {
  line: Int,
  op: Op,

  // Whether it's in a log line that calls none of the game's functions.
  only_feeds_message: Bool = false,

  // Whether what it leaves on top of the stack only goes into tallies.
  gives_amount: Bool = false,

  // The depths on the stack, before it, whose numbers only go into tallies.
  aside: List<Int> = [],
}

pub type Slot = global(Int) | local(Int)

// A generator is a list here. Python builds none for `sum`, `min` or `max`, so that has no limit.
pub type Length = limited | unlimited

// Python turns a field or an argument of `print` into text at once, which can raise. A level's
// argument is handed to the log, which catches its own errors.
pub type Logging = written_out | handed_over

pub type Op =
  | push(Value)
  | pop
  | load(Slot, Text)  // the text is the variable's name
  | store(Slot)
  | unbind(Slot)
  | log(Logging)                       // pops something that was only worked out for a message
  | log_variable(Slot, Text, Logging)  // only needs it to be set
  | apply(Operator)
  | update(Operator)  // as in `+=`
  | compare(Comparison)
  | negate
  | subscript
  | build(Kind, Int)
  | build_dict(Int)  // the number counts keys and values
  | unpack(Int)      // leaves the first item on top
  | append(Length)   // adds to a list that's still being built
  | check_room       // sees that such a list can take an item for each of the collection's above it
  | size
  | item  // what a loop visits at an index
  | jump(Int)
  | jump_if(Bool, Int)
  | call(Int, List<Int>)   // the routine, and the parameter that each argument goes to
  | builtin(Builtin, Int)  // the number counts the arguments
  | sum                    // takes a collection and a start, and may take several turns
  | roll(Chance, Int)
  | check_weights  // takes the arguments of `choices`, and picks nothing
  | return_value
  | raise_error(Text)
  | award(Int)  // ends a draw, and leaves this many counters on the stack

pub fn Op.brings_in_a_float(self) -> Bool {
  self is :push(:float(_)) | :apply(:divide) | :update(:divide) | :roll(:random | :uniform, _)
}
