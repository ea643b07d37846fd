// Bounds how often each instruction can run, on any path through a run of draws.
import graph { Graph }
import ./program { Instruction, Routine }

// This stands for any larger count, and for that of anything in a loop or in recursion.
pub const countless = 1_000_000

// Returns a count for each routine and instruction.
pub fn most_times(routines: [Routine], draws: Int) -> List<List<Int>> {
  calls = Graph.of_lists(routines.map(routine => routine.code.filter_map(callee_of)))
  cycles = calls.strongly_connected_components()
  var times = List.filled(routines.size, List<Int>()), entered = List.filled(routines.size, 0)
  entered[0] = 1

  // A cycle comes after those that it calls.
  for cycle in reverse 0..cycles.count {
    for number in cycles.members(cycle) {
      code = routines[number].code
      if calls.is_on_cycle(cycles, number) { entered[number] = countless }
      times[number] = within(code, entered[number])

      // The top level's last loop is the one that makes the draws.
      if number == 0 and code.last()?.op is some(:jump(again)) {
        for at in again..code.size { times[0][at] = min(draws, countless) }
      }

      for at, instruction in code {
        callee = callee_of(instruction) else continue
        entered[callee] = min(entered[callee] + times[number][at], countless)
      }
    }
  }

  times
}

fn callee_of(instruction: Instruction) -> Int? {
  if instruction.op is :call(routine, _) { routine } else { none }
}

// An instruction is in a loop if it or a later one jumps back as far as it.
fn within(code: [Instruction], entered: Int) -> List<Int> {
  var times = List.filled(code.size, entered), earliest = code.size
  for at, instruction in reverse code {
    if instruction.op is :jump(target) | :jump_if(_, target) { earliest = min(earliest, target) }
    if earliest <= at { times[at] = countless }
  }

  times
}
