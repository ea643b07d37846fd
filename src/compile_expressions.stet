// Expressions, each of which pushes one value. Every part is evaluated once at most, in Python's
// order, since it may roll.
part of compiler

fn Compiler.expression(edit self, expr: Expr) {
  match expr {
    :constant(constant) => {
      known = Value.of_constant(constant) catch e {
        fail SourceError { line: @line, message: e.message }
      }

      @emit(:push(known))
    }
    :variable(name) => @emit(:load(@variable(name), name))
    :attribute(_, name) => fail @refusal("the attribute `.{name}`")
    :tuple(items) => @operation(items, :build(:tuple, items.size))
    :list(items) => @operation(items, :build(:list, items.size))
    :dict(entries) => {
      for (key, entry) in entries {
        @expression(key)
        @expression(entry)
      }

      @emit(:build_dict(2 * entries.size))
    }
    :binary(operator, left, right) => {
      @expression(left)
      @expression(right)
      @emit(:apply(operator))
    }
    :negation(operand) => {
      @expression(operand)
      @emit(:negate)
    }
    :all_of(operands) => @short_circuit(operands, false)
    :any_of(operands) => @short_circuit(operands, true)
    :compare(first, rest) => @comparisons(first, rest)
    :conditional(condition, then, otherwise) => {
      @expression(condition)
      skip = @jump_forward(false)
      @expression(then)
      end = @jump_forward()
      @land([skip])
      @expression(otherwise)
      @land([end])
    }
    :subscript(items, index) => @operation([items, index], :subscript)
    :call(call) => @call(call)
    :comprehension(item, clauses) => @comprehension(item, clauses, :limited)
    :generator(_, _) => fail @refusal("a generator outside `list`, `tuple`, `sum`, `min` or `max`")
    :formatted(_) => fail @refusal("a formatted string that isn't a log line's whole argument")
    :styled_field => fail @refusal("a field with a conversion or a format")
    :unsupported(source) => fail @refusal("`{source}`")
  }
}

fn Compiler.operation(edit self, operands: [Expr], take op: Op) {
  for operand in operands { @expression(operand) }
  @emit(op)
}

// Pushes the first operand whose truth is `stops_at`, or else the last.
fn Compiler.short_circuit(edit self, operands: [Expr], stops_at: Bool) {
  latest = @temporary()
  var ends = List<Int>()
  for at, operand in operands {
    if at > 0 {
      @fetch(latest)
      ends.push(@jump_forward(stops_at))
    }

    @expression(operand)
    @emit(:store(latest))
  }

  @land(ends)
  @fetch(latest)
}

// In `10 < roll() <= 20`, both comparisons see the same roll.
fn Compiler.comparisons(edit self, first: Expr, rest: [(Comparison, Expr)]) {
  var failures = List<Int>()
  @expression(first)
  for (comparison, operand) in rest[..rest.size - 1] {
    @expression(operand)
    middle = @stash()
    @fetch(middle)
    @emit(:compare(comparison))
    failures.push(@jump_forward(false))
    @fetch(middle)
  }

  (comparison, operand) = rest[rest.size - 1]
  @operation([operand], :compare(comparison))
  if failures.is_empty() { return }
  end = @jump_forward()
  @land(failures)
  @emit(:push(:boolean(false)))
  @land([end])
}

fn Compiler.comprehension(edit self, item: Expr, clauses: [Clause], length: Length) {
  @emit(:build(:list, 0))
  @iterable(clauses[0].items)
  @fill_list(item, clauses, length)
}

// The stack has a comprehension's list, and then its first iterable. Its variables are its own, and
// hide others of the same name.
fn Compiler.fill_list(edit self, item: Expr, clauses: [Clause], length: Length) {
  outer = copy @draft.locals
  for name in clauses.flat_map(clause => names.in_target(clause.target)) {
    @declare(name)
    @emit(:unbind(@variable(name)))  // It has no value left from an earlier time through.
  }

  var turns = List<Turn>()
  for at, clause in clauses {
    if at > 0 { @iterable(clause.items) }
    adds_each_item = at == clauses.size - 1 and clause.conditions.is_empty()
    if adds_each_item and length is :limited { @emit(:check_room) }
    turn = @next_item()
    @assign(clause.target)
    for condition in clause.conditions {
      @expression(condition)
      @emit(:jump_if(false, turn.again))
    }

    turns.push(turn)
  }

  @expression(item)
  @emit(:append(length))
  for turn in turns.reversed() { @end_turn(turn) }
  @draft.locals = outer
}
