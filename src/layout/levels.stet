// Puts the nodes of a graph on levels, so that its important links point down.
import graph

// Returns a level for each node. The links come most important first, and one points up only if it
// would close a circle. The two ends of a link are never on the same level.
pub fn assign(node_count: Size, links: [(Size, Size)]) -> List<Size> {
  require links.all(((from, to)) => from != to)

  var below = List.filled(node_count, List<Int>())
  for (from, to) in links {
    if graph.reachable([Int(to)], node => below[node]).has(from) {
      below[to].push(from)
    } else {
      below[from].push(to)
    }
  }

  bottom_up = graph.Graph.of_lists(below).reverse_toposort() catch _ {
    panic("a link that would close a circle was turned around")
  }

  var levels = List<Size>.filled(node_count, 0)
  for node in reverse bottom_up {
    for lower in below[node] { levels[lower] = max(levels[lower], levels[node] + 1) }
  }

  levels
}

test "a shortcut doesn't lift a node, and a way back doesn't sink one" {
  expect assign(4, [(0, 1), (1, 2), (2, 3), (0, 3), (3, 1)]) == [0, 1, 2, 3]
}

test "between siblings, the more important link points down" {
  expect assign(3, [(0, 1), (0, 2), (2, 1), (1, 2)]) == [0, 2, 1]
}

test "linked nodes never share a level" (pairs: List<(u8, u8)>) {
  links = pairs.map(((a, b)) => (Size(a % 7), Size(b % 7))).filter(((a, b)) => a != b)
  levels = assign(7, links)
  expect links.all(((from, to)) => levels[from] != levels[to])
}
