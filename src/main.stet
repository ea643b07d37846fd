// odds SOURCE --draws N
//
// Derives the exact odds of a game's rewards from the Python source of its drop function.
import cli
import io
import system
import ./compiler
import ./draw { Limits }
import ./report
import ./season { DrawCount, Season }
import ./syntax { Python }

type Limit = Int where it >= 1, "has to be at least 1"

// Derives the exact odds of a game's rewards from its Python source.
data Options {
  source: cli.File,             // the Python file
  draws: DrawCount = 100,       // follow the counter across N draws
  function: Text = "drop",      // the function that makes one draw
  exact: Bool,                  // print fractions in place of percentages
  max_rolls: Limit = 200,       // leave a path unexplored after N rolls in one draw
  max_states: Limit = 200_000,  // follow N states in a draw, and N between draws
}

Options is cli.Cli {
  source as "SOURCE", draws as "-n --draws", function as "-f --function NAME"
}

// Why there's no report.
type Failure { message: Text }

fn failure_in(file: cli.File, line: Int, message: Str) -> Failure {
  Failure {
    message: if line == 0 { "{file.text()}: {message}" } else { "{file.text()}:{line}: {message}" },
  }
}

fn analyze(options: Options) -> Season {
  source = io.read(options.source.path()) catch e { fail Failure { message: e.unquoted() } }
  limits = Limits { rolls: options.max_rolls, states: options.max_states }
  season.analyze(
    compiler.compile(Python.parse(source), options.function),
    options.draws,
    limits,
  ) catch e {
    fail failure_in(options.source, e.line, e.message)
  }
}

fn run(options: Options) -> u8 {
  output = report.odds(analyze(options), if options.exact { :fractions } else { :percentages })
  io.with_stdout(add => add(output)) catch e {
    fail Failure { message: "the output is incomplete: {e}" }
  }

  0
}

fn main() -> u8 {
  options = cli.read<Options>("odds") catch e { return cli.report(e) }
  run(options) catch failure {
    io.report(2, "odds: {system.unquoted_line(failure.message)}")
  }
}
