// The syntax of the game's code, as syntax.py reads it with Python's ast. Whatever has no form here
// arrives as `unsupported`, with its source, and is only refused if a draw could reach it.

// Why the game's code can't be followed. Line 0 stands for the whole file.
pub data SourceError { line: Int, message: Text }

pub port Python {
  // Parses a module, and runs none of it.
  parse(source: [u8]) readonly -> List<Statement> fails SourceError
}

pub data Statement { line: Int, action: Action }

pub type Action =
  | evaluate(Expr)
  | assign(List<Target>, Expr)
  | update(Target, Operator, Expr)      // as in `pity += 1`
  | branch(List<Arm>, List<Statement>)  // an `if` and each `elif`, and then the `else`
  | while_loop(Expr, Loop)
  | for_loop(Target, Expr, Loop)
  | break_loop
  | continue_loop
  | return_value(Expr)
  | raise_error(Text)
  | declare_global(List<Text>)
  | define(Function)
  | import_as(Text, Text)  // the new name, and a dotted one such as random.choice
  | unsupported(Text)

pub data Arm { line: Int, condition: Expr, body: List<Statement> }
pub data Loop { body: List<Statement>, otherwise: List<Statement> }

pub data Function {
  name: Text,
  parameters: List<Text>,
  defaults: List<Expr>,
  body: List<Statement>,
}

pub type Target = variable(Text) | unpack(List<Target>) | unsupported(Text)

pub type Expr =
  | constant(Constant)
  | variable(Text)
  | attribute(Expr, Text)
  | tuple(List<Expr>)
  | list(List<Expr>)
  | dict(List<(Expr, Expr)>)
  | binary(Operator, Expr, Expr)
  | negation(Expr)
  | all_of(List<Expr>)
  | any_of(List<Expr>)
  | compare(Expr, List<(Comparison, Expr)>)
  | conditional(Expr, Expr, Expr)  // the condition comes first
  | subscript(Expr, Expr)
  | call(Call)
  | comprehension(Expr, List<Clause>)
  | generator(Expr, List<Clause>)
  | formatted(List<Expr>)  // an f-string's pieces of text, and its fields
  | styled_field           // one with a conversion or a format, as in `{n!r}` or `{n:.2f}`
  | unsupported(Text)

pub type Constant = nothing | boolean(Bool) | integer(Int) | float(F64) | text(Text)
pub data Clause { target: Target, items: Expr, conditions: List<Expr> }
pub data Call { callee: Expr, arguments: List<Expr>, keywords: List<(Text, Expr)> }

pub table Operator | symbol: Str {
  add              | "+"
  subtract         | "-"
  multiply         | "*"
  divide           | "/"
  floor_divide     | "//"
  modulo           | "%"
  power            | "**"
}

// `same` and `not_same` are Python's `is` and `is not`, with None, True or False on their right.
pub type Comparison =
  | equal
  | not_equal
  | less
  | at_most
  | greater
  | at_least
  | member
  | not_member
  | same
  | not_same
