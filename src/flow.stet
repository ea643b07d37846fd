// Works out exactly where a walk through a graph of chances ends. A reroll that returns to an
// earlier state makes a cycle, which is summed as a geometric series and so leaves no remainder.
import ./fraction { Fraction }

// The chance of going to each node next. A node that has no edges is an end.
pub type Edges = Map<Int, Fraction>

pub data Endings {
  chances: Edges,   // for each end, and for one node of each cycle that has no way out
  has_cycle: Bool,  // whether a walk can go on forever
}

pub fn add_edge(edit edges: Edges, node: Int, chance: Fraction) {
  edges[node] = if edges.get(node) is some(earlier) { earlier.add(chance) } else { chance }
}

// The walk starts at node 0.
pub fn endings(take nodes: List<Edges>) -> Endings {
  order = removal_order(nodes)
  entrance = nodes.size
  nodes.push(Map.of_pairs([(0, Fraction.one())]))

  var graph = Graph(nodes), has_cycle = false
  for node in order {
    if graph.edges[node].has(node) { has_cycle = true }
    graph.bypass(node)
  }

  Endings { chances: graph.edges[entrance], has_cycle }
}

type Graph { edges: List<Edges>, sources: List<Set<Int>> }

fn Graph.new(take edges: List<Edges>) -> Graph {
  var sources = List.filled(edges.size, Set<Int>())
  for from, targets in edges {
    for to, _ in targets { sources[to].add(from) }
  }

  Graph { edges, sources }
}

// Sends each edge that enters the node straight to where it would go from there.
fn Graph.bypass(edit self, node: Int) {
  var onward = replace(edit @edges[node], Map())
  back = onward.swap_remove(node) else Fraction.zero()
  if onward.is_empty() { return }

  leaving = back.complement() else panic("a chance is at most one")
  visits = leaving.reciprocal() else panic("a node with a way out is sometimes left")
  for to, _ in onward { @sources[to].swap_remove(node) }
  for from in replace(edit @sources[node], Set()) {
    if from == node { continue }
    entering = @edges[from].swap_remove(node) else panic("a source has an edge here")
    through = entering.mul(visits)
    for to, chance in onward {
      add_edge(edit @edges[from], to, through.mul(chance))
      @sources[to].add(from)
    }
  }
}

// Any order gives the same answer. This one is quick, because each node has few sources left when
// its turn comes: it's topological, but for the nodes that break cycles, which go last.
fn removal_order(nodes: [Edges]) -> List<Int> {
  var waiting = List.filled(nodes.size, 0)
  for edges in nodes {
    for to, _ in edges { waiting[to] += 1 }
  }

  var order = List<Int>(), last = List<Int>(), is_placed = List.filled(nodes.size, false)
  for first in 0..nodes.size {
    if is_placed[first] { continue }
    is_placed[first] = true
    last.push(first)

    var ready: List<Int> = [first]
    while ready.pop() is some(node) {
      for to, _ in nodes[node] {
        waiting[to] -= 1
        if waiting[to] > 0 or is_placed[to] { continue }
        is_placed[to] = true
        order.push(to)
        ready.push(to)
      }
    }
  }

  order + last.reversed()
}
