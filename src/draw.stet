// Follows every path of one draw, and merges those that reach the same state.
import ./digest { Digest, Numbering }
import ./flow { Edges }
import ./fraction { Fraction }
import ./machine { Machine, Stop }
import ./program { Program }
import ./reward { Reward }

pub data Limits {
  rolls: Int,   // on one path through a draw
  states: Int,  // inside one draw, and also between draws
}

// Why some paths weren't followed to their end.
pub type Gap = too_many_rolls | too_many_states | too_deep | endless

pub type Ending = finished(Reward, Machine) | abandoned(Gap)

pub data Draw {
  endings: List<(Ending, Fraction)>,
  can_loop: Bool,  // whether some path could go on forever
}

pub fn follow(program: Program, start: Machine, limits: Limits) -> Draw {
  var search = Search {}
  _ = search.number(:running(start), Progress {})
  while search.waiting.pop_front() is some(task) {
    node = task.node
    search.edges[node] = if task.progress.rolls > limits.rolls {
      search.certain(:ended(:abandoned(:too_many_rolls)), Progress {})
    } else if search.edges.size > limits.states {
      search.certain(:ended(:abandoned(:too_many_states)), Progress {})
    } else {
      search.expand(program, task)
    }
  }

  solved = flow.endings(take search.edges)

  // A walk can only end at a running machine if that's in a cycle with no way out.
  endings = solved.chances.map(
    (node, chance) => (search.endings.get(node) else Ending.abandoned(:endless), chance)
  )
  Draw { endings, can_loop: solved.has_cycle }
}

type Node = running(Machine) | ended(Ending)

fn Node.digest(self) -> Digest {
  match self {
    :running(machine) => machine.digest()
    :ended(:finished(reward, machine)) =>
      digest.join(digest.of_text(reward.label()), machine.digest())
    :ended(:abandoned(_)) => digest.empty
  }
}

// The progress is that of the first path to get here.
data Task { node: Int, machine: Machine, progress: Progress }

// A path's rolls in this draw, and its pauses since it last forked.
data Progress { rolls: Int = 0, pauses: Int = 0 }

type Search {
  numbers: Numbering<Node> = Numbering.new(),
  edges: List<Edges> = [],
  endings: Map<Int, Ending> = Map(),
  waiting: Deque<Task> = Deque(),
}

fn Search.expand(edit self, program: Program, take task: Task) -> Edges {
  var machine = take task.machine
  rolls_dropped = task.progress.rolls - machine.rolls_held()
  stop = machine.run(program)
  :forked(undecided) = stop else {
    progress = Progress {
      rolls: rolls_dropped + machine.rolls_held(),
      pauses: task.progress.pauses + 1,
    }

    return @certain(node_at(program, machine, stop), progress)
  }

  var edges = Map<Int, Fraction>()
  for (side, chance) in machine.fork(undecided) {
    var next = copy side
    next_stop = next.run(program)
    progress = Progress { rolls: rolls_dropped + next.rolls_held() }
    flow.add_edge(edit edges, @number(node_at(program, next, next_stop), progress), chance)
  }

  edges
}

fn node_at(program: Program, take machine: Machine, stop: Stop) -> Node {
  machine.tidy(program)
  match stop {
    :awarded(reward) => :ended(:finished(reward, machine))
    :too_deep => :ended(:abandoned(:too_deep))
    :forked(_) | :paused => :running(machine)
  }
}

fn Search.certain(edit self, take node: Node, progress: Progress) -> Edges {
  Map.of_pairs([(@number(node, progress), Fraction.one())])
}

fn Search.number(edit self, take node: Node, progress: Progress) -> Int {
  key = node.digest()
  if @numbers.get(key, node) is some(number) { return number }

  fresh = @edges.size

  // Keeping the machine at every pause would keep each stage of a list that's being built. Pauses
  // 1, 2, 4, 8 and so on are enough, since a loop that can't end comes back to one of them.
  if node is :ended(_) or progress.pauses.count_ones() <= 1 { @numbers.put(key, node, fresh) }
  @edges.push(Map())
  match take node {
    :running(machine) => @waiting.push_back(Task { node: fresh, machine, progress })
    :ended(ending) => @endings[fresh] = ending
  }

  fresh
}
