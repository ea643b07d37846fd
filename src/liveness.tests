test "a local is live around a loop, but not between its last load and its next store" {
  ops: List<Op> = [
    :store(:local(0)),
    :load(:local(0), "limit"),
    :store(:local(1)),
    :load(:local(1), "roll"),
    :jump_if(true, 1),
    :return_value,
  ]

  live = live_locals(ops.map(op => Instruction { line: 1, op }))
  expect "{live.map(locals => locals.keys().sorted())}" == "[[], [0], [0], [0, 1], [0], []]"
}
