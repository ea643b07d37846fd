import ./program { Instruction, Routine }

// Gives each instruction its own line.
fn assemble(routines: [List<Op>]) -> Program {
  Program {
    routines: routines.map(ops => Routine {
      code: List.filled_by(ops.size, at => Instruction { line: at + 1, op: ops[at] }),
      local_count: 2,
      live: List.filled(ops.size, Set<Int>()),
      logged: List.filled(ops.size, Set<Int>()),
    }),
    global_count: 1,
    has_floats: false,
  }
}

fn first_stop(routines: [List<Op>]) -> Stop {
  code = assemble(routines)
  var machine = Machine(code)
  machine.run(code)
}

test "arguments go to their own parameters" {
  expect first_stop([
    [:push(:integer(2)), :push(:integer(9)), :call(1, [1, 0]), :award(0), :jump(0)],
    [:load(:local(0), "a"), :load(:local(1), "b"), :apply(:subtract), :return_value],
  ]) == :awarded(:named("7"))
}

test "an endless loop pauses, and an endless recursion stops" {
  expect first_stop([[:jump(0)]]) == :paused
  code = assemble([[:call(0, []), :pop]])
  var machine = Machine(code)
  for _ in 0..4 { expect machine.run(code) == :paused }
  expect machine.run(code) == :too_deep
}

test "a fault has its line" {
  expect first_stop([[:push(:nothing), :load(:global(0), "pity")]]) fails SourceError {
    line: 2,
    message: "Python raises NameError for `pity` here",
  }
}

test "tidying merges machines that differ only in a dead local" {
  machines = [1, 2].map(number => {
    code = assemble([[:push(:integer(number)), :store(:local(0)), :jump(2)]])
    var machine = Machine(code)
    expect machine.run(code) == :paused
    machine.tidy(code)
    machine
  })

  expect machines[0] == machines[1]
}
