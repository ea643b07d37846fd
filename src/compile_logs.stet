// Log lines. Their arguments are evaluated, since that can raise or change a counter, but no
// message is ever made of them.
part of compiler

const levels: List<Text> = ["debug", "info", "warning", "error", "critical"]

type LogCall = print | level

// Returns none if it's a call of anything else.
fn Compiler.log_call(self, callee: Expr) -> LogCall? {
  if @draft.locals.has(try names.root_of(callee)) { return none }
  if callee == :variable("print") and not @meanings.has("print") { return :print }
  if callee is :attribute(:variable(owner), name) and @meanings.get(owner) is some(:logger) {
    return if levels.has(name) { :level } else { none }
  }

  origin = try names.origin_of(callee, @meanings)
  if levels.has(try origin.strip_prefix("logging.")) { :level } else { none }
}

fn Compiler.log_line(edit self, kind: LogCall, call: Call) {
  if not call.keywords.is_empty() { fail @refusal("keywords in a log line") }
  if kind is :level and call.arguments.is_empty() { fail @refusal("a log line with no message") }
  if names.root_of(call.callee) is some(name) and @meanings.has(name) {
    @emit(:log_variable(@global(name), name, :handed_over))
  }

  start = @draft.code.size
  for argument in call.arguments {
    if argument is :formatted(pieces) {
      for piece in pieces { @log(piece, :written_out) }
    } else {
      @log(argument, if kind is :print { :written_out } else { :handed_over })
    }
  }

  // Only a call of the game's own code could carry a value from here to the odds.
  if @draft.code[start..].any(instruction => instruction.op is :call(_, _)) { return }
  for edit instruction in @draft.code[start..] { instruction.only_feeds_message = true }
}

// No variable is read for a message, and no collection is built, so a roll needn't be settled or
// kept for one. A float is pushed like any other, since it may give the code floats.
fn Compiler.log(edit self, expr: Expr, logging: Logging) {
  match expr {
    _ if is_plain_literal(expr) => {}
    :variable(name) => @emit(:log_variable(@variable(name), name, logging))
    :tuple(items) | :list(items) => for item in items { @log(item, logging) }
    :dict(entries) if entries.all(((key, _)) => is_plain_literal(key)) => {
      for (_, entry) in entries { @log(entry, logging) }
    }
    else => {
      @expression(expr)
      @emit(:log(logging))
    }
  }
}

fn is_plain_literal(expr: Expr) -> Bool { expr is :constant(known) and known is not :float(_) }

fn Compiler.is_logger(self, target: Target) -> Bool {
  target is :variable(name) and @meanings.get(name) is some(:logger)
}

// A logger's global only shows that it's been set, as an import's does.
fn Compiler.set_loggers(edit self, targets: [Target], request: Call) {
  @check_bound(names.root_of(request.callee) else panic("it names `getLogger`"))
  for name in targets.flat_map(names.in_target) {
    @emit(:push(:nothing))
    @emit(:store(@global(name)))
  }
}
