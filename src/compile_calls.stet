// Calls of the game's own functions, and of Python's.
part of compiler

fn Compiler.call(edit self, call: Call) {
  if @log_call(call.callee) is not none { fail @refusal("a use of a log line's result") }
  if call.callee is :variable(name)
      and not @draft.locals.has(name)
      and @meanings.get(name) is some(:function(definition)) {
    return @call_function(definition, call)
  }

  if call.callee is :attribute(owner, name) and builtin_named(name, :method) is some(method) {
    @expression(owner)
    return @call_builtin(method, call)
  }

  name = @library_name(call.callee)
  if name == "sum" { return @sum(call) }
  if builtin_named(name, :function) is some(function) { return @call_builtin(function, call) }
  if builtin_named(name, :iterator) is not none {
    fail @refusal("`{name}` unless it's in a `for` or a `list(...)`")
  }

  if name.strip_prefix("random.") is some(short) and Chance.from_name(short) is some(function) {
    return @call_chance(function, call)
  }

  fail @refusal("`{name}`")
}

// Returns the full name of a built-in or of something imported, such as random.randint.
fn Compiler.library_name(edit self, callee: Expr) -> Text {
  if callee is :attribute(owner, name) { return "{@library_name(owner)}.{name}" }
  :variable(name) = callee else fail @refusal("a call of something with no name")
  if @draft.locals.has(name) or @meanings.get(name) is some(:variable) {
    fail @refusal("a call through the variable `{name}`")
  }

  if @meanings.get(name) is some(:imported(_)) { @check_bound(name) }
  match @meanings.get(name) {
    some(:imported(origin)) => origin
    some(_) => fail @unknown(name)
    none => if name == "random" { fail @unknown(name) } else { name }
  }
}

// The draw fails here if the name's `def` or `import` hasn't been run yet.
fn Compiler.check_bound(edit self, name: Str) {
  @emit(:load(@global(name), name))
  @emit(:pop)
}

fn builtin_named(name: Str, form: builtins.Form) -> Builtin? {
  function = try Builtin.from_name(name)
  if function.form == form { function } else { none }
}

fn Compiler.call_builtin(edit self, function: Builtin, call: Call) {
  reads_all = function is :list | :tuple | :min | :max and call.arguments.size == 1
  for argument in call.arguments {
    if reads_all and argument is :generator(item, clauses) {
      @comprehension(item, clauses, if function is :list | :tuple { :limited } else { :unlimited })
    } else if reads_all or function.form is :iterator {
      @iterable(argument)
    } else {
      @expression(argument)
    }
  }

  owners = if function.form is :method { 1 } else { 0 }
  count = @place_keywords(call, Signature.of_library(function.name))
  @emit(:builtin(function, owners + count))
}

fn Compiler.sum(edit self, call: Call) {
  keywords = Signature.of_library("sum").keywords_of(call)
  start = match (call.arguments[..], keywords[..]) {
    ([_], []) => Expr.constant(:integer(0))
    ([_, given], []) | ([_], [:matched(_, given)]) => given
    else => fail @refusal("these arguments to `sum`")
  }

  :generator(item, clauses) = call.arguments[0] else {
    @iterable(call.arguments[0])
    return @operation([start], :sum)
  }

  // Python works out a generator's first iterable, then the start, and only then the items.
  @iterable(clauses[0].items)
  items = @stash()
  @expression(start)
  first = @stash()
  @emit(:build(:list, 0))
  @fetch(items)
  @fill_list(item, clauses, :unlimited)
  @fetch(first)
  @emit(:sum)
}

// Pushes something that will only be looped over, and just once.
fn Compiler.iterable(edit self, expr: Expr) {
  if expr is :call(call)
      and call.callee is :variable(name)
      and not @draft.locals.has(name)
      and not @meanings.has(name)
      and builtin_named(name, :iterator) is some(function) {
    return @call_builtin(function, call)
  }

  @expression(expr)
}

fn Compiler.call_chance(edit self, function: Chance, call: Call) {
  signature = Signature.of_library("random.{function.name}")
  if function is :choices { return @choices(call, signature) }
  for argument in call.arguments { @expression(argument) }
  count = @place_keywords(call, signature)
  if function is not :choice { return @emit(:roll(function, count)) }
  if count != 1 { fail @refusal("these arguments to `random.choice`") }

  population = @stash()
  @fetch(population)
  @fetch(population)
  @emit(:roll(:choice, 1))
  @emit(:subscript)
}

// A call's arguments by position have been pushed. This pushes the rest in their parameters' order,
// with None for one that's skipped, and returns how many there are in all.
fn Compiler.place_keywords(edit self, call: Call, signature: Signature) -> Int {
  if call.keywords.is_empty() { return call.arguments.size }
  if signature.parameters.is_empty() { fail @refusal("keywords to `{signature.name}`") }
  positions = @keywords(call, signature)

  var slots = Map<Int, Slot>()
  for position in positions.reversed() { slots[position] = @stash() }
  count = (positions.max() else panic("there's a keyword")) + 1
  for position in call.arguments.size..count {
    if slots.get(position) is some(slot) { @fetch(slot) } else { @emit(:push(:nothing)) }
  }

  count
}

// The arguments are evaluated once, and then there's a roll for each of the k picks.
fn Compiler.choices(edit self, call: Call, signature: Signature) {
  if call.arguments.size > 2 { fail @refusal("so many arguments to `{signature.name}`") }
  var slots = List<Slot>()
  for default_value in [Value.nothing, Value.nothing, Value.nothing, Value.integer(1)] {
    @emit(:push(default_value))
    slots.push(@stash())
  }

  for parameter in @arguments(call, signature).reversed() { @emit(:store(slots[parameter])) }
  (population, roll_arguments, picks) = (slots[0], slots[..3], slots[3])

  // With no picks, no roll would check the arguments.
  @fetch(picks)
  @emit(:push(:integer(1)))
  @emit(:compare(:less))
  has_picks = @jump_forward(false)
  for slot in roll_arguments { @fetch(slot) }
  @emit(:check_weights)
  @land([has_picks])

  @emit(:build(:list, 0))
  @fetch(picks)
  @emit(:builtin(:range, 1))
  @emit(:check_room)
  turn = @next_item()
  @emit(:pop)
  @fetch(population)
  for slot in roll_arguments { @fetch(slot) }
  @emit(:roll(:choices, 3))
  @emit(:subscript)
  @emit(:append(:limited))
  @end_turn(turn)
}

fn Compiler.call_function(edit self, definition: Definition, call: Call) {
  function = definition.function
  if function.body is [Statement { action: :unsupported(_), .. }] { @block(function.body) }
  @check_bound(function.name)

  var parameters = @arguments(call, Signature.of_function(function))
  for parameter, name in function.parameters {
    if parameters.has(parameter) { continue }
    @needs_defaults.add(function.name)
    if not @push_default(definition, parameter) {
      fail @refusal("a call of `{function.name}` with no `{name}`")
    }

    parameters.push(parameter)
  }

  @emit(:call(@routine_for(definition), parameters))
}

// Pushes the arguments as they're written, and returns the parameter that each is for.
fn Compiler.arguments(edit self, call: Call, signature: Signature) -> List<Int> {
  if call.arguments.size > signature.parameters.size {
    fail @refusal("so many arguments to `{signature.name}`")
  }

  for argument in call.arguments { @expression(argument) }
  List.filled_by(call.arguments.size, at => at) + @keywords(call, signature)
}

// The same for just the arguments by keyword.
fn Compiler.keywords(edit self, call: Call, signature: Signature) -> List<Int> {
  var positions = List<Int>()
  for keyword in signature.keywords_of(call) {
    match keyword {
      :matched(position, argument) => {
        @expression(argument)
        positions.push(position)
      }
      :refused(what) => fail @refusal(what)
    }
  }

  positions
}
