// Puts the components of a design in order, or finds a loop that makes that impossible.

// A component, as the ordering sees it. `feeders` are the nodes that reach it with no delay, and
// `span` is the number of levels that it takes up, which is one for each of its reactions.
pub data Node { feeders: List<Size>, span: Size }

// Each of these nodes is fed by the next, and the last is fed by the first.
pub data Loop { nodes: List<Size> }

// Returns the earliest level at which each node can start.
pub fn first_levels(nodes: [Node]) -> List<Size> fails Loop {
  require every node in nodes {
    every feeder in node.feeders { feeder < nodes.size }
  }

  // A node starts only after the last level of everything that feeds it.
  claim if succeeds { result.size == nodes.size }
  claim if succeeds {
    every n, node in nodes {
      every feeder in node.feeders { result[feeder] + nodes[feeder].span <= result[n] }
    }
  }

  // And no later, or nodes that could run side by side would wait for each other.
  claim if succeeds {
    every n, node in nodes {
      result[n] == 0
        or any feeder in node.feeders { result[feeder] + nodes[feeder].span == result[n] }
    }
  }

  // It only refuses a real loop, and it refuses every one, even of nodes that take up no levels.
  claim if fails Loop(found) { is_loop(nodes, found.nodes) }
  claim if succeeds {
    every path: List<Size> { not is_loop(nodes, path) }
  }

  claim terminates

  // This is a depth-first search with its own stack, since a chain of components may be long.
  // `counted[n]` is how many of n's feeders its level allows for so far.
  var levels = List<Size>.filled(nodes.size, 0), counted = List<Size>.filled(nodes.size, 0)
  var was_entered = List.filled(nodes.size, false)

  // These are the levels that the nodes would have if each took up one.
  spec var depths: [Int] = levels
  for root in 0..nodes.size {
    invariant every n in 0..root { counted[n] == nodes[n].feeders.size }

    var path: List<Size> = [root]
    was_entered[root] = true
    while path.last() is some(n) {
      invariant allows_for(nodes, levels, counted) and is_path(nodes, path)
      invariant is_deeper(nodes, depths, counted) and is_tight(nodes, levels, counted)
      invariant counted[root] == nodes[root].feeders.size or path.first() == root
      decreases (
        was_entered.count(it => not it),
        nodes.sum(node => node.feeders.size) - counted.sum(),
        path.size,
      )

      feeder = nodes[n].feeders.get(counted[n]) else {
        _ = path.pop()
        continue
      }

      if counted[feeder] == nodes[feeder].feeders.size {
        levels[n] = max(levels[n], levels[feeder] + nodes[feeder].span)
        spec depths[n] = max(depths[n], depths[feeder] + 1)
        counted[n] += 1
      } else if was_entered[feeder] {
        start = path.find(feeder) else panic("an unfinished node that was entered is on the path")
        fail Loop { nodes: copy path[start..] }
      } else {
        was_entered[feeder] = true
        path.push(feeder)
      }
    }
  }

  prove every path: List<Size> { not is_loop(nodes, path) } by { no_way_back(nodes, depths, path) }

  levels
}

// The feeders that have been counted are finished, and end before their node starts.
spec fn allows_for(nodes: [Node], levels: [Size], counted: [Size]) -> Bool {
  levels.size == nodes.size and counted.size == nodes.size and every n, node in nodes {
    counted[n] <= node.feeders.size and every k in 0..counted[n] {
      feeder = node.feeders[k]
      feeder < nodes.size
        and counted[feeder] == nodes[feeder].feeders.size
        and levels[feeder] + nodes[feeder].span <= levels[n]
    }
  }
}

spec fn is_deeper(nodes: [Node], depths: [Int], counted: [Size]) -> Bool {
  depths.size == nodes.size and counted.size == nodes.size and every n, node in nodes {
    counted[n] <= node.feeders.size and every k in 0..counted[n] {
      node.feeders[k] < nodes.size and depths[node.feeders[k]] < depths[n]
    }
  }
}

// Each node starts at 0, or just as one of its counted feeders ends.
spec fn is_tight(nodes: [Node], levels: [Size], counted: [Size]) -> Bool {
  require allows_for(nodes, levels, counted)

  every n, node in nodes {
    levels[n] == 0 or any k in 0..counted[n] {
      levels[node.feeders[k]] + nodes[node.feeders[k]].span == levels[n]
    }
  }
}

// Depths fall all along a path, so it can't come back to where it began.
proof fn no_way_back(nodes: [Node], depths: [Int], path: [Size]) {
  require depths.size == nodes.size,
    every n, node in nodes {
      every feeder in node.feeders { feeder < nodes.size and depths[feeder] < depths[n] }
    }

  claim not is_loop(nodes, path)
}

pub spec fn is_path(nodes: [Node], path: [Size]) -> Bool {
  (every n in path { n < nodes.size })
    and every i in 1..path.size { nodes[path[i - 1]].feeders.has(path[i]) }
}

pub spec fn is_loop(nodes: [Node], path: [Size]) -> Bool {
  path.size > 0 and is_path(nodes, path) and nodes[path[path.size - 1]].feeders.has(path[0])
}
