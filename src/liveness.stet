// Finds which locals may still be read. Paths that differ only in the others can be merged, which
// is what turns a reroll loop into a cycle.
import ./program { Instruction, Op }

// Returns the live locals before each instruction.
pub fn live_locals(code: [Instruction]) -> List<Set<Int>> {
  still_needed(code, op => if op is :load(:local(local), _) { local } else { none })
}

// Returns those that a log line may still name. It only matters whether they're set.
pub fn logged_locals(code: [Instruction]) -> List<Set<Int>> {
  still_needed(code, op => if op is :log_variable(:local(local), _, _) { local } else { none })
}

fn still_needed(code: [Instruction], needed_by: fn(Op) -> Int?) -> List<Set<Int>> {
  var sources = List.filled(code.size, List<Int>()), found = List<(Int, Int)>()
  for at, instruction in code {
    for next in successors(at, instruction.op) { sources[next].push(at) }
    if needed_by(instruction.op) is some(local) { found.push((at, local)) }
  }

  // A local is live from each use back to the stores that feed it.
  var live = List.filled(code.size, Set<Int>())
  while found.pop() is some((at, local)) {
    if live[at].has(local) { continue }
    live[at].add(local)
    for source in sources[at] {
      if code[source].op != :store(:local(local)) { found.push((source, local)) }
    }
  }

  live
}

fn successors(at: Int, op: Op) -> List<Int> {
  match op {
    :jump(target) => [target]
    :jump_if(_, target) => [at + 1, target]
    :return_value | :raise_error(_) => []
    else => [at + 1]
  }
}
