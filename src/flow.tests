type Node = Int where 0 <= it < 7

// Makes a graph in which all of a node's edges are equally likely.
fn fair(targets: [List<Int>]) -> List<Edges> {
  targets.map(listed => {
    var edges = Map<Int, Fraction>()
    for to in listed { add_edge(edit edges, to, Fraction.ratio(1, listed.size)) }
    edges
  })
}

test "paths that meet are added up" {
  found = endings(fair([[1, 2], [2, 3], [], []]))
  expect found.chances == Map.of_pairs([(2, Fraction.ratio(3, 4)), (3, Fraction.ratio(1, 4))])
  expect not found.has_cycle
}

test "a gambler with one coin of four is ruined three times in four" {
  found = endings(fair([[3, 1], [0, 2], [1, 4], [], []]))
  expect found.chances == Map.of_pairs([(3, Fraction.ratio(3, 4)), (4, Fraction.ratio(1, 4))])
  expect found.has_cycle
}

test "a cycle with no way out keeps its chance" {
  found = endings(fair([[1, 2], [1], []]))
  expect found.chances == Map.of_pairs([(1, Fraction.ratio(1, 2)), (2, Fraction.ratio(1, 2))])
}

test "no chance is lost, and each end's is near what a long walk gives" (pairs: [(Node, Node); 5]) {
  nodes = fair(pairs.map(((first, second)) => [first, second]) + [[], []])
  var walked = [1.0, 0.0, 0.0, 0.0, 0.0, 0.0, 0.0]
  for _ in 0..2000 {
    var next = [0.0, 0.0, 0.0, 0.0, 0.0, walked[5], walked[6]]
    for from, (first, second) in pairs {
      next[first] += walked[from] / 2.0
      next[second] += walked[from] / 2.0
    }

    walked = next
  }

  found = endings(nodes).chances
  var total = Fraction.zero()
  for _, chance in found { total = total.add(chance) }
  expect total.is_one()
  for end in 5..7 {
    chance = found.get(end) else Fraction.zero()
    expect chance.numerator.to_integer().divide_to_float(chance.denominator.to_integer())
        is some(near)
      and (near - walked[end]).abs() < 1e-9
  }
}
