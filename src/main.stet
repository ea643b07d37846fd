// odds SOURCE [ADVERTISED] [--groups FILE]
//
// Derives the exact odds of a game's rewards from the Python source of its drop function, and
// compares them with the odds that players are shown.
import cli
import io
import system
import ./advertised { Entry }
import ./audit
import ./compiler
import ./draw { Limits }
import ./groups { Groups }
import ./report
import ./reward { Reward }
import ./season { DrawCount, Season }
import ./sheet { TableError }
import ./syntax { Python, SourceError }
import ./truth
import ./verdict { Verdict }

type Limit = Int where 1 <= it

// Derives the exact odds of a game's rewards from its Python source.
data Options {
  source: cli.File,             // the Python file
  advertised: cli.File?,        // a CSV table of the odds that players are shown
  groups: cli.File?,            // a CSV table that puts rewards in groups, such as tiers
  draws: DrawCount = 100,       // follow the counter across N draws
  function: Text = "drop",      // the function that makes one draw
  exact: Bool,                  // print fractions in place of percentages
  max_rolls: Limit = 200,       // leave a path unexplored after N rolls in one draw
  max_states: Limit = 200_000,  // follow N states in a draw, and N between draws
}

Options is cli.Cli {
  source as "SOURCE",
  advertised as "ADVERTISED",
  groups as "--groups FILE",
  draws as "-n --draws",
  function as "-f --function NAME"
}

// Why there's no report.
type Failure { message: Text }

fn failure_in(file: cli.File, line: Int, message: Str) -> Failure {
  Failure {
    message: if line == 0 { "{file.text()}: {message}" } else { "{file.text()}:{line}: {message}" },
  }
}

fn unreadable(e: io.Error) -> Failure { Failure { message: e.unquoted() } }

fn read_groups(file: cli.File) -> Groups {
  text = io.read_text(file.path()) catch e { fail unreadable(e) }
  groups.parse(text) catch e { fail failure_in(file, e.line, e.message) }
}

fn read_table(file: cli.File, membership: Groups) -> List<Entry> {
  claim if succeeds { advertised.has_sound_shares(result, membership) }

  text = io.read_text(file.path()) catch e { fail unreadable(e) }
  advertised.parse(text, membership) catch e { fail failure_in(file, e.line, e.message) }
}

fn analyze(options: Options, expected: [Reward], membership: Groups) -> Season {
  claim if succeeds {
    result.draws == options.draws and identical(result.membership, membership)
  }

  source = io.read(options.source.path()) catch e { fail unreadable(e) }
  limits = Limits { rolls: options.max_rolls, states: options.max_states }
  {
    program = compiler.compile(Python.parse(source), options.function, options.draws)
    season.analyze(program, options.draws, limits, expected, membership)
  } catch e {
    fail match e {
      SourceError(fault) => failure_in(options.source, fault.line, fault.message)
      TableError(fault) =>
        failure_in(options.groups else panic("a group has a file"), fault.line, fault.message)
    }
  }
}

table exit_code(outcome: Verdict) -> u8 {
  :agrees    => 0
  :disagrees => 1
  :undecided => 3
}

spec fn is_right_exit(code: u8, entries: [Entry], found: Season) -> Bool {
  match code {
    0 => truth.is_true(entries, found)
    1 => truth.is_false(entries, found)
    3 => not truth.can_be_settled(entries, found)
    else => false
  }
}

fn run(options: Options) -> u8 {
  // The exit code is right for the table that was read, over the draws that were asked for.
  claim if succeeds and options.advertised is not none {
    last read_table returned entries
      and last analyze returned found
      and found.draws == options.draws
      and is_right_exit(result, entries, found)
  }

  // And for the groups that were read, if there are any.
  claim if succeeds and options.groups is not none {
    last read_groups returned listed
      and last analyze returned found
      and identical(found.membership, listed)
  }

  membership = if options.groups is some(file) { read_groups(file) } else { Groups.new() }
  entries = if options.advertised is some(file) {
    read_table(file, membership)
  } else {
    List<Entry>()
  }

  found = analyze(options, entries.map(entry => entry.reward), membership)
  print(report.odds(found, if options.exact { :fractions } else { :percentages }))
  if options.advertised is none { return 0 }

  compared = audit.compare(found, entries)
  print(report.comparison(compared))
  exit_code(compared.verdict)
}

fn print(text: Str) {
  io.with_stdout(add => add(text)) catch e {
    fail Failure { message: "the output is incomplete: {e}" }
  }
}

fn main() -> u8 {
  // A valid command line is always run, and an error never passes for a verdict.
  claim run called or cli.read failed _
  claim if run called {
    (last run returned code and code == result) or (run failed _ and result == 2)
  }

  options = cli.read<Options>("odds") catch e { return cli.report(e) }
  run(options) catch failure {
    io.report(2, "odds: {system.unquoted_line(failure.message)}")
  }
}
