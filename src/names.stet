// What each name means, by Python's rules of scope.
import ./syntax { Expr, Function, Statement, Target }

pub type Meaning =
  | variable
  | function(Definition)
  | imported(Text)
  | logger
  | ambiguous  // it's more than one of those, or is defined twice

pub data Definition { line: Int, function: Function }

pub fn of_module(statements: [Statement]) -> Map<Text, Meaning> {
  var meanings = apart_from_loggers(statements)
  var times_asked = Map<Text, Int>()
  for statement in statements {
    for name in given_a_logger(statement, meanings) { times_asked.increment(name) }
  }

  if times_asked.is_empty() { return meanings }
  others =
    apart_from_loggers(statements.filter(other => given_a_logger(other, meanings).is_empty()))
  for name, times in times_asked {
    if times == 1 and not others.has(name) { meanings[name] = :logger }
  }

  meanings
}

// Returns the names that a statement sets by asking the standard log for a logger.
fn given_a_logger(statement: Statement, meanings: Map<Text, Meaning>) -> List<Text> {
  :assign(targets, :call(call)) = statement.action else return []
  has_plain_name = match call.arguments {
    [] | [:constant(:text(_))] => true
    [:variable("__name__")] => not meanings.has("__name__")
    else => false
  }

  is_request = origin_of(call.callee, meanings) == "logging.getLogger"
    and has_plain_name
    and call.keywords.is_empty()
    and targets.all(target => target is :variable(_))
  if is_request { targets.flat_map(in_target) } else { [] }
}

fn apart_from_loggers(statements: [Statement]) -> Map<Text, Meaning> {
  var meanings = Map<Text, Meaning>()
  for name in bindings_in(statements).assigned { meanings[name] = :variable }
  for statement in statements {
    if statement.action is :import_as(name, origin) {
      define(edit meanings, name, :imported(origin))
    }

    :define(function) = statement.action else continue
    define(edit meanings, function.name, :function(Definition { line: statement.line, function }))

    inside = bindings_in(function.body)
    for name in inside.assigned.intersection(inside.declared_global) {
      define(edit meanings, name, :variable)
    }
  }

  meanings
}

fn define(edit meanings: Map<Text, Meaning>, name: Str, meaning: Meaning) {
  is_new_meaning = meanings.get(name) is some(earlier) and earlier != meaning
  meanings[name] = if is_new_meaning { :ambiguous } else { meaning }
}

// Returns the `a` of `a.b.c`.
pub fn root_of(dotted: Expr) -> Text? {
  match dotted {
    :variable(name) => name
    :attribute(owner, _) => root_of(owner)
    else => none
  }
}

// Returns the full name of something that the module imported, such as logging.info.
pub fn origin_of(dotted: Expr, meanings: Map<Text, Meaning>) -> Text? {
  match dotted {
    :variable(name) if meanings.get(name) is some(:imported(origin)) => origin
    :attribute(owner, name) => "{try origin_of(owner, meanings)}.{name}"
    else => none
  }
}

// Returns the parameters, and then the other local variables.
pub fn locals_of(function: Function) -> List<Text> {
  inside = bindings_in(function.body)
  var locals = Set.of(function.parameters)
  locals.add_all(inside.assigned.difference(inside.declared_global))
  locals.keys()
}

type Bindings { assigned: Set<Text> = Set(), declared_global: Set<Text> = Set() }

fn bindings_in(statements: [Statement]) -> Bindings {
  var bindings = Bindings {}
  bindings.add_block(statements)
  bindings
}

fn Bindings.add_block(edit self, statements: [Statement]) {
  for statement in statements {
    match statement.action {
      :assign(targets, _) => for target in targets { @assigned.extend(in_target(target)) }
      :update(target, _, _) => @assigned.extend(in_target(target))
      :branch(arms, otherwise) => {
        for arm in arms { @add_block(arm.body) }
        @add_block(otherwise)
      }
      :while_loop(_, blocks) => @add_block(blocks.body + blocks.otherwise)
      :for_loop(target, _, blocks) => {
        @assigned.extend(in_target(target))
        @add_block(blocks.body + blocks.otherwise)
      }
      :declare_global(declared) => @declared_global.extend(declared)
      :evaluate(_) | :break_loop | :continue_loop | :return_value(_) | :raise_error(_) => {}

      // These can bind names too, but the compiler refuses them inside a function.
      :define(_) | :import_as(_, _) | :unsupported(_) => {}
    }
  }
}

pub fn in_target(target: Target) -> List<Text> {
  match target {
    :variable(name) => [name]
    :unpack(parts) => parts.flat_map(in_target)
    :unsupported(_) => []
  }
}
