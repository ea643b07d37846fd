"""Reads a module with Python's ast, and translates it into the types of syntax.stet."""
import ast
import math
import re
import textwrap
import warnings

from stet import (
    Action, Arm, Call, Clause, Comparison, Constant, Expr, Function, Loop, Operator, SourceError, Statement, Target,
)

# The compiler's advice on the game's style is no part of our report.
warnings.simplefilter("ignore")

# A result that's nested much more deeply than this can't be passed back.
MAX_DEPTH = 240

OPERATORS = {
    ast.Add: Operator.add,
    ast.Sub: Operator.subtract,
    ast.Mult: Operator.multiply,
    ast.Div: Operator.divide,
    ast.FloorDiv: Operator.floor_divide,
    ast.Mod: Operator.modulo,
    ast.Pow: Operator.power,
}

COMPARISONS = {
    ast.Eq: Comparison.equal,
    ast.NotEq: Comparison.not_equal,
    ast.Lt: Comparison.less,
    ast.LtE: Comparison.at_most,
    ast.Gt: Comparison.greater,
    ast.GtE: Comparison.at_least,
    ast.In: Comparison.member,
    ast.NotIn: Comparison.not_member,
    ast.Is: Comparison.same,
    ast.IsNot: Comparison.not_same,
}

SCOPE_CHANGES = ast.Yield | ast.YieldFrom | ast.NamedExpr


def parse(source):
    try:
        module = ast.parse(source)

        # Some errors, such as a `break` outside a loop, are only found by compiling.
        compile(source, "<game>", "exec", dont_inherit=True)
        mark_if_it_logs(module)
        statements = block(module.body)
        if depth(statements) > MAX_DEPTH:
            raise RecursionError
        return statements
    except SyntaxError as error:
        raise SourceError(error.lineno or 0, f"this isn't valid Python: {error.msg}")
    except ValueError as error:
        raise SourceError(0, f"this isn't valid Python: {error}")
    except (RecursionError, MemoryError):
        raise SourceError(0, "the code is nested too deeply to read")


def depth(tree):
    levels, level = 0, [tree]
    while level:
        levels, level = levels + 1, [part for each in level for part in parts(each)]
    return levels


def parts(tree):
    if isinstance(tree, (list, tuple)):
        return tree
    return [getattr(tree, name) for name in getattr(tree, "__match_args__", ())]


def mark_if_it_logs(module):
    """In a game that may log, any string could end up in a message, so each node has to know."""
    if any(map(names_a_log, ast.walk(module))):
        for node in ast.walk(module):
            node.game_may_log = True


def names_a_log(node):
    match node:
        case ast.Name(id="print"):
            return True
        case ast.alias(name=name) | ast.ImportFrom(module=str(name)):
            return name.partition(".")[0] == "logging"
    return False


def game_may_log(node):
    return hasattr(node, "game_may_log")


def source_of(node):
    try:
        return ast.unparse(node)
    except ValueError:
        return "..."  # Python 3.11 can't write out a field with a character that it would escape.


def excerpt(node):
    first_line = source_of(node).strip().partition("\n")[0]
    if game_may_log(node):
        first_line = re.sub("""['"].*""", "'...", first_line)
    return textwrap.shorten(first_line, 80, placeholder=" ...")


def block(nodes):
    return [Statement(node.lineno, each) for node in nodes for each in actions(node)]


def actions(node):
    match node:
        case ast.Pass():
            return []
        case ast.Import(names):
            return [import_module(alias) for alias in names]
        case ast.ImportFrom(module, names, level) if names[0].name != "*":
            origin = "." * level + (module or "")
            return [Action.import_as(alias.asname or alias.name, f"{origin}.{alias.name}") for alias in names]
        case ast.If(test, _, []) if source_of(test) == "__name__ == '__main__'" and node.col_offset == 0:
            return []
    return [action(node)]


def import_module(alias):
    package = alias.name.partition(".")[0]
    return Action.import_as(alias.asname, alias.name) if alias.asname else Action.import_as(package, package)


def action(node):
    if hides_an_effect(node):
        return Action.unsupported(excerpt(node))
    match node:
        case ast.Expr(value):
            return Action.evaluate(expression(value))
        case ast.Assign(targets, value):
            return Action.assign([target(each) for each in targets], expression(value))
        case ast.AnnAssign(name, _, value) if value:
            return Action.assign([target(name)], expression(value))
        case ast.AugAssign(name, op, value) if type(op) in OPERATORS:
            return Action.update(target(name), OPERATORS[type(op)], expression(value))
        case ast.If():
            return branch(node)
        case ast.While(test, body, otherwise):
            return Action.while_loop(expression(test), Loop(block(body), block(otherwise)))
        case ast.For(name, items, body, otherwise):
            return Action.for_loop(target(name), expression(items), Loop(block(body), block(otherwise)))
        case ast.Break():
            return Action.break_loop
        case ast.Continue():
            return Action.continue_loop
        case ast.Return(value):
            return Action.return_value(expression(value or ast.Constant(None)))
        case ast.Raise():
            return Action.raise_error(excerpt(node))
        case ast.Assert(test):
            failure = Statement(node.lineno, Action.raise_error(excerpt(node)))
            return Action.branch([Arm(node.lineno, expression(test), [])], [failure])
        case ast.Global(names):
            return Action.declare_global(names)
        case ast.FunctionDef(decorator_list=[]):
            return Action.define(function(node))
    return Action.unsupported(excerpt(node))


def hides_an_effect(statement):
    """Says whether a part that isn't translated could still change what a draw gives."""
    match statement:
        # These only run on the way to an exception, but they needn't run to make a generator or a local.
        case ast.Raise(error, cause):
            return has_any([error, cause], SCOPE_CHANGES)
        case ast.Assert(_, message):
            return has_any([message], SCOPE_CHANGES)
        case ast.AnnAssign(_, annotation):
            annotations = [annotation]
        case ast.FunctionDef(args=signature, returns=returns):
            parameters = [each for each in ast.iter_child_nodes(signature) if isinstance(each, ast.arg)]
            annotations = [returns, *(each.annotation for each in parameters)]
        case _:
            return False
    return has_any(annotations, SCOPE_CHANGES | ast.Call)


def has_any(nodes, kinds):
    return any(isinstance(part, kinds) for node in nodes if node for part in ast.walk(node))


def branch(node):
    """Flattens a chain of `elif`, which can be far longer than Python's stack is deep."""
    arms, rest = [], [node]
    while len(rest) == 1 and isinstance(rest[0], ast.If):
        arms.append(Arm(rest[0].lineno, expression(rest[0].test), block(rest[0].body)))
        rest = rest[0].orelse
    return Action.branch(arms, block(rest))


def function(node):
    signature = node.args
    defaults = [expression(each) for each in signature.defaults + signature.kw_defaults if each]
    if signature.posonlyargs or signature.vararg or signature.kwonlyargs or signature.kwarg:
        return Function(node.name, [], defaults, [Statement(node.lineno, Action.unsupported(excerpt(node)))])
    return Function(node.name, [each.arg for each in signature.args], defaults, block(node.body))


def target(node):
    match node:
        case ast.Name(name):
            return Target.variable(name)
        case ast.Tuple(items) | ast.List(items):
            return Target.unpack([target(each) for each in items])
    return Target.unsupported(excerpt(node))


def expression(node):
    match node:
        case ast.Constant(value) if (known := constant(value)) is not None:
            return Expr.constant(known)
        case ast.Name(name):
            return Expr.variable(name)
        case ast.Attribute(owner, name):
            return Expr.attribute(expression(owner), name)
        case ast.Tuple(items):
            return Expr.tuple(expressions(items))
        case ast.List(items):
            return Expr.list(expressions(items))
        case ast.Dict(keys, values) if all(keys):
            return Expr.dict(list(zip(expressions(keys), expressions(values))))
        case ast.BinOp(left, op, right) if type(op) in OPERATORS:
            return Expr.binary(OPERATORS[type(op)], expression(left), expression(right))
        case ast.UnaryOp(ast.USub(), operand):
            return Expr.binary(Operator.subtract, Expr.constant(Constant.integer(0)), expression(operand))
        case ast.UnaryOp(ast.Not(), operand):
            return Expr.negation(expression(operand))
        case ast.BoolOp(ast.And(), operands):
            return Expr.all_of(expressions(operands))
        case ast.BoolOp(ast.Or(), operands):
            return Expr.any_of(expressions(operands))
        case ast.Compare(left, ops, rights) if all(map(is_by_value, ops, rights)):
            comparisons = [COMPARISONS[type(op)] for op in ops]
            return Expr.compare(expression(left), list(zip(comparisons, expressions(rights))))
        case ast.IfExp(test, then, otherwise):
            return Expr.conditional(expression(test), expression(then), expression(otherwise))
        case ast.Subscript(items, index):
            return Expr.subscript(expression(items), expression(index))
        case ast.Call(callee, arguments, keywords) if all(each.arg for each in keywords):
            named = [(each.arg, expression(each.value)) for each in keywords]
            return Expr.call(Call(expression(callee), expressions(arguments), named))
        case ast.ListComp(item, clauses):
            return Expr.comprehension(expression(item), [clause(each) for each in clauses])
        case ast.GeneratorExp(item, clauses) if not any(each.is_async for each in clauses):
            return Expr.generator(expression(item), [clause(each) for each in clauses])
        # Only a log line can use an f-string. In a game that can't log it's left unsupported, so that
        # its refusal quotes it, and doesn't speak of log lines.
        case ast.JoinedStr(pieces) if game_may_log(node):
            return Expr.formatted(expressions(pieces))
        case ast.FormattedValue(field, -1, None | ast.JoinedStr([])):
            return expression(field)
        case ast.FormattedValue():
            return Expr.styled_field
    return Expr.unsupported(excerpt(node))


def clause(node):
    return Clause(target(node.target), expression(node.iter), expressions(node.ifs))


def expressions(nodes):
    return [expression(each) for each in nodes]


def is_by_value(op, right):
    """Says whether values alone decide a comparison. `is` otherwise depends on where they're stored."""
    if not isinstance(op, (ast.Is, ast.IsNot)):
        return True
    return isinstance(right, ast.Constant) and (right.value is None or isinstance(right.value, bool))


def constant(value):
    match value:
        case None:
            return Constant.nothing
        case bool():
            return Constant.boolean(value)
        case int() if value < 2**63:
            return Constant.integer(value)
        case float() if math.isfinite(value):
            return Constant.float(value)
        case str() if not any("\ud800" <= char <= "\udfff" for char in value):
            return Constant.text(value)
    return None
