// Statements, each of which leaves the stack as it found it.
part of compiler

type OpenLoop { again: Int, breaks: List<Int> = [] }

fn Compiler.block(edit self, statements: [Statement]) {
  for statement in statements { @statement(statement) }
}

fn Compiler.statement(edit self, statement: Statement) {
  @line = statement.line
  match statement.action {
    :evaluate(:call(call)) if @log_call(call.callee) is some(kind) => @log_line(kind, call)
    :evaluate(expr) => {
      @expression(expr)
      @emit(:pop)
    }
    :assign(targets, expr) => {
      @expression(expr)
      assigned = @stash()
      for target in targets {
        @fetch(assigned)
        @assign(target)
      }
    }
    :update(target, operator, expr) => {
      if target is :variable(name) { @expression(:variable(name)) }
      @expression(expr)
      @emit(:update(operator))
      @assign(target)
    }
    :branch(arms, otherwise) => {
      var ends = List<Int>()
      for arm in arms {
        @line = arm.line
        @expression(arm.condition)
        skip = @jump_forward(false)
        @block(arm.body)
        ends.push(@jump_forward())
        @land([skip])
      }

      @block(otherwise)
      @land(ends)
    }
    :while_loop(condition, blocks) => {
      again = @draft.code.size
      @expression(condition)
      @loop_body(Turn { again, done: @jump_forward(false) }, blocks)
    }
    :for_loop(target, items, blocks) => {
      @iterable(items)
      turn = @next_item()
      @assign(target)
      @loop_body(turn, blocks)
    }
    :break_loop => {
      jump = @jump_forward()
      @draft.loops[@draft.loops.size - 1].breaks.push(jump)
    }
    :continue_loop => @emit(:jump(@draft.loops[@draft.loops.size - 1].again))
    :return_value(expr) => {
      @expression(expr)
      @emit(:return_value)
    }
    :raise_error(source) => @emit(:raise_error(source))
    :declare_global(_) => {}
    :define(_) => fail @refusal("a `def` that isn't at the top level")
    :import_as(_, _) => fail @refusal("an `import` that isn't at the top level")
    :unsupported(source) => fail @refusal("`{source}`")
  }
}

// Moves the top of the stack to the target.
fn Compiler.assign(edit self, target: Target) {
  match target {
    :variable(name) => @emit(:store(@variable(name)))
    :unpack(parts) => {
      @emit(:unpack(parts.size))
      for inner in parts { @assign(inner) }
    }
    :unsupported(source) => fail @refusal("a change to `{source}`. Keep it in a plain variable")
  }
}

// Where a loop's next turn begins, and the jump that leaves it when there's none.
data Turn { again: Int, done: Int }

// Begins a loop over the top of the stack. Each turn pushes an item.
fn Compiler.next_item(edit self) -> Turn {
  items = @stash()
  @emit(:push(:integer(0)))
  index = @stash()
  @draft.cursors.push(Cursor { items: @draft.local_count - 2, index: @draft.local_count - 1 })

  again = @draft.code.size
  @fetch(index)
  @fetch(items)
  @emit(:size)
  @emit(:compare(:less))
  done = @jump_forward(false)

  @fetch(items)
  @fetch(index)
  @emit(:item)
  @fetch(index)
  @emit(:push(:integer(1)))
  @emit(:apply(:add))
  @emit(:store(index))
  Turn { again, done }
}

fn Compiler.end_turn(edit self, turn: Turn) {
  @emit(:jump(turn.again))
  @land([turn.done])
}

fn Compiler.loop_body(edit self, turn: Turn, blocks: Loop) {
  @draft.loops.push(OpenLoop { again: turn.again })
  @block(blocks.body)
  finished = @draft.loops.pop() else panic("it was just pushed")
  @end_turn(turn)
  @block(blocks.otherwise)
  @land(finished.breaks)
}
