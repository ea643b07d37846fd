// Turns a module's top level, and the functions that a draw can reach, into a Program.
part compile_statements, compile_expressions, compile_calls, compile_logs

import ./builtins { Builtin }
import ./chance { Chance }
import ./liveness
import ./names { Definition, Meaning }
import ./program { Cursor, Instruction, Length, Logging, Op, Program, Routine, Slot }
import ./repeats
import ./signatures { Signature }
import ./syntax { Call, Clause, Comparison, Expr, Loop, SourceError, Statement, Target }
import ./tallies
import ./traffic
import ./value { Value }

// Each draw is one call of `entry`. The program is only for runs of at most `most_draws`.
pub fn compile(
  statements: [Statement],
  entry: Str,
  most_draws: Int = repeats.countless,
) -> Program {
  var compiler = Compiler { meanings: names.of_module(statements) }
  definition = compiler.find_entry(entry)
  compiler.top_level(statements)

  // How the draws start depends on the calls that they can make, so the functions come first.
  top_level = compiler.take_draft()
  entry_routine = compiler.routine_for(definition)
  functions = compiler.called_functions()
  compiler.draft = top_level
  compiler.start_counters(definition)
  compiler.draws(entry_routine, definition.function.parameters.size)
  var routines = [compiler.take_draft().finish()] + functions

  floats = routines.flat_map(routine => routine.code.filter(step => step.op.brings_in_a_float()))
  are_variables = compiler.globals.map(name => compiler.meanings.get(name) is some(:variable))
  found = traffic.trace(routines, are_variables, repeats.most_times(routines, most_draws))

  // Even a float that's only in a message can raise, if it's added to a huge total.
  tallies.mark(edit routines, found, has_any_float: not floats.is_empty())
  Program {
    routines,
    global_count: compiler.globals.size,
    has_floats: floats.any(step => not step.only_feeds_message),
  }
}

type Compiler {
  meanings: Map<Text, Meaning>,
  globals: List<Text> = [],
  called: List<Definition> = [],      // routines 1 and up
  needs_defaults: Set<Text> = Set(),  // the functions that some call leaves an argument out of
  line: Int = 0,
  draft: Draft = Draft {},
}

// The routine that's being compiled.
type Draft {
  code: List<Instruction> = [],
  locals: Map<Text, Int> = Map(),
  local_count: Int = 0,
  loops: List<OpenLoop> = [],
  cursors: List<Cursor> = [],
}

fn Compiler.find_entry(self, entry: Str) -> Definition {
  if @meanings.get(entry) is some(:function(definition)) { return definition }
  if @meanings.get(entry) is some(:ambiguous) { fail @unknown(entry) }
  functions =
    @meanings.filter_map((name, meaning) => if meaning is :function(_) { copy name } else { none })
  choices = if functions.is_empty() {
    ""
  } else {
    ". Use --function to choose from: {functions.join(", ")}"
  }

  fail SourceError { line: 0, message: "there's no plain function named `{entry}`{choices}" }
}

fn Compiler.top_level(edit self, statements: [Statement]) {
  for statement in statements {
    @line = statement.line
    match statement.action {
      :import_as(name, _) => {
        @emit(:push(:nothing))
        @emit(:store(@global(name)))
      }

      // A function's global holds its defaults, since Python works those out once, here. So a
      // default that's a roll is stored, and isn't rolled again for each call.
      :define(function) => {
        @expression(:tuple(function.defaults))
        @emit(:store(@global(function.name)))
      }
      :assign(targets, :call(request)) if targets.all(target => @is_logger(target)) =>
        @set_loggers(targets, request)
      else => @statement(statement)
    }
  }
}

// The entry's parameters are the counters.
fn Compiler.start_counters(edit self, entry: Definition) {
  @line = entry.line
  for parameter in 0..entry.function.parameters.size {
    if not @push_default(entry, parameter) { @emit(:push(:integer(0))) }
  }

  // What a draw learned of a roll among its defaults would set states apart for the whole run, so
  // its global only keeps them if a call needs them.
  if entry.function.defaults.is_empty() { return }
  name = entry.function.name
  @emit(if @needs_defaults.has(name) { :load(@global(name), name) } else { :push(:nothing) })
  @emit(:store(@global(name)))
}

// The counters stay on the stack from one draw to the next.
fn Compiler.draws(edit self, routine: Int, counters: Int) {
  again = @draft.code.size
  @emit(:call(routine, List.filled_by(counters, parameter => parameter)))
  @emit(:award(counters))
  @emit(:jump(again))
}

// Compiles the functions that have been called so far, and those that they call.
fn Compiler.called_functions(edit self) -> List<Routine> {
  var routines = List<Routine>()
  while @called.get(routines.size) is some(definition) { routines.push(@function_body(definition)) }

  routines
}

fn Compiler.function_body(edit self, definition: Definition) -> Routine {
  for name in names.locals_of(definition.function) { @declare(name) }
  @block(definition.function.body)
  @emit(:push(:nothing))
  @emit(:return_value)
  @take_draft().finish()
}

fn Compiler.take_draft(edit self) -> Draft { replace(edit @draft, Draft {}) }

fn Draft.finish(take self) -> Routine {
  live = liveness.live_locals(@code)
  logged = liveness.logged_locals(@code)
  Routine { code: @code, local_count: @local_count, live, logged, cursors: @cursors }
}

// Returns false if the parameter has no default.
fn Compiler.push_default(edit self, definition: Definition, parameter: Int) -> Bool {
  function = definition.function
  index = parameter - (function.parameters.size - function.defaults.size)
  if index < 0 { return false }
  @emit(:load(@global(function.name), function.name))
  @emit(:push(:integer(index)))
  @emit(:subscript)
  true
}

fn Compiler.routine_for(edit self, definition: Definition) -> Int {
  if @called.find_where(known => known.function.name == definition.function.name) is some(at) {
    return at + 1
  }

  @called.push(definition)
  @called.size
}

fn Compiler.global(edit self, name: Str) -> Slot {
  if @globals.find(name) is some(index) { return :global(index) }
  @globals.push(name)
  :global(@globals.size - 1)
}

fn Compiler.variable(edit self, name: Str) -> Slot {
  if @draft.locals.get(name) is some(index) { return :local(index) }
  if @meanings.get(name) is not some(:variable) { fail @unknown(name) }
  @global(name)
}

fn Compiler.declare(edit self, name: Str) {
  @draft.locals[name] = @draft.local_count
  @draft.local_count += 1
}

// Returns a new local, which has no name in the source.
fn Compiler.temporary(edit self) -> Slot {
  @draft.local_count += 1
  :local(@draft.local_count - 1)
}

// Moves the top of the stack to a new local, for `fetch` to bring back.
fn Compiler.stash(edit self) -> Slot {
  slot = @temporary()
  @emit(:store(slot))
  slot
}

fn Compiler.fetch(edit self, temporary: Slot) { @emit(:load(temporary, "")) }

fn Compiler.emit(edit self, take op: Op) { @draft.code.push(Instruction { line: @line, op }) }

// Emits a jump, for `land` to aim later. With `when`, it pops a condition, and jumps if that
// matches.
fn Compiler.jump_forward(edit self, when: Bool? = none) -> Int {
  @emit(if when is some(wanted) { :jump_if(wanted, 0) } else { :jump(0) })
  @draft.code.size - 1
}

fn Compiler.land(edit self, jumps: [Int]) {
  here = @draft.code.size
  for at in jumps {
    @draft.code[at].op = if @draft.code[at].op is :jump_if(wanted, _) {
      :jump_if(wanted, here)
    } else {
      :jump(here)
    }
  }
}

fn Compiler.refusal(self, what: Str) -> SourceError {
  SourceError { line: @line, message: value.unsupported(what).message }
}

fn Compiler.unknown(self, name: Str) -> SourceError {
  @refusal(match @meanings.get(name) {
    some(:ambiguous) => "`{name}`, which is defined more than once"
    some(:function(_)) => "the function `{name}` as a value"
    some(:imported(origin)) => "`{origin}`"
    some(:logger) => "this use of the logger `{name}`"
    some(:variable) => panic("a variable is known")
    none => "`{name}`, which this file doesn't define"
  })
}
