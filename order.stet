// Puts a design's reactions in levels, or refuses it for a loop or for a loss that can't happen.

part of reactor

// Whether a connection with no delay goes from one component to another.
spec fn Design.feeds(self, from: Int, to: Int) -> Bool {
  any input in @inputs { @is_link(input, from, to) }
}

spec fn Design.is_link(self, input: Inlet, from: Int, to: Int) -> Bool {
  input.component is some(component)
    and component == to
    and @signals.get(input.signal) is some(:output(outlet))
    and outlet.component == from
}

// Whether each of some components is fed by the next, and the last by the first.
spec fn Design.is_loop(self, path: [Size]) -> Bool {
  path.size > 0
    and (every i in 1..path.size { @feeds(path[i], path[i - 1]) })
    and @feeds(path[0], path[path.size - 1])
}

// Whether one reaction has to finish before another starts, when both run in an instant.
spec fn Design.must_precede(self, earlier: Int, later: Int) -> Bool {
  @reactions.get(earlier) is some(a)
    and @reactions.get(later) is some(b)
    and if a.component == b.component { earlier < later } else { @feeds(a.component, b.component) }
}

// Every reaction is in one level, which is later than those of all that it has to follow. A level
// has at most one reaction of each component, and has them in the components' order.
spec fn Design.is_leveled(self, by_level: [List<u32>]) -> Bool {
  opaque

  (every level in by_level {
    every id in level { id < @reactions.size }
  })
    and (every id in 0..@reactions.size {
      any level in by_level {
        any each in level { each == id }
      }
    })
    and (every level in by_level {
      every j in 0..level.size {
        every i in 0..j {
          @reactions[level[i]].component < @reactions[level[j]].component
        }
      }
    })
    and every l in 0..by_level.size {
      every m in 0..by_level.size {
        every a in by_level[l] {
          every b in by_level[m] { (a != b or l == m) and (not @must_precede(a, b) or l < m) }
        }
      }
    }
}

fn Design.reactions_by_level(self) -> List<List<u32>> fails DesignError {
  claim if succeeds { @is_leveled(result) }

  // Just the designs that have a loop are refused for one, whatever else is wrong with them.
  claim if fails :undelayed_loop(_) {
    any path: List<Size> { @is_loop(path) }
  } else {
    every path: List<Size> { not @is_loop(path) }
  }

  // Any other is refused just if a reaction waits for a loss in vain. The first such input is
  // named.
  claim if succeeds {
    every input in 0..@inputs.size { not @waits_in_vain(input) }
  } else {
    (fails :undelayed_loop(_))
      or (fails :never_lost(name) and any id, input in @inputs {
        input.name == name
          and @waits_in_vain(id)
          and every earlier in 0..id { not @waits_in_vain(earlier) }
      })
  }

  // What's shown is such a loop.
  claim if fails :undelayed_loop(links) {
    any path: List<Size> { @is_loop(path) and @shows(links, path) }
  }

  nodes = @nodes()
  first_levels = levels.first_levels(nodes) catch found {
    fail :undelayed_loop(@links_around(found))
  }

  if @first_vain_wait() is some(input) { fail :never_lost(@inputs[input].name) }
  @sorted_into_levels(first_levels)
}

// Whether a reaction is started by the loss of an input that no loss can reach.
spec fn Design.waits_in_vain(self, input: Int) -> Bool {
  @inputs.get(input)?.loss == silent_signal and any reaction in @reactions {
    any each in reaction.losses { each.id == input }
  }
}

fn Design.first_vain_wait(self) -> u32? {
  claim if result is some(input) {
    @waits_in_vain(input) and every earlier in 0..input { not @waits_in_vain(earlier) }
  } else {
    every input in 0..@inputs.size { not @waits_in_vain(input) }
  }

  awaited = @reactions.flat_map(reaction => reaction.losses).map(input => input.id)
  awaited.filter(id => @inputs[id].loss == silent_signal).min()
}

fn Design.nodes(self) -> List<levels.Node> {
  claim @has_nodes(result)

  var nodes = @components.map(each => levels.Node { feeders: [], span: each.reactions.size })
  for input in @inputs {
    if input.component is some(component) and @signals[input.signal] is :output(outlet) {
      nodes[component].feeders.push(outlet.component)
    }
  }

  nodes
}

// Gives each component's reactions a level each, from its first one on.
fn Design.sorted_into_levels(self, first_levels: [Size]) -> List<List<u32>> {
  proved require first_levels.size == @components.size
  proved require every from, component in @components {
    every to in 0..@components.size {
      if @feeds(from, to) {
        first_levels[from] + component.reactions.size <= first_levels[to]
      }
    }
  }

  claim @is_leveled(result)

  var by_level = List<List<u32>>()
  for index, component in @components {
    invariant @is_sorted_up_to(first_levels, by_level, index, 0)

    for position, id in component.reactions {
      invariant @is_sorted_up_to(first_levels, by_level, index, position)

      level = first_levels[index] + position
      by_level.grow_to(level + 1, [])
      by_level[level].push(id)
    }
  }

  by_level
}

// Names a connection for each step around a loop, in the direction that values travel.
fn Design.links_around(self, found: levels.Loop) -> List<Link> {
  claim @shows(result, found.nodes)

  var link_between = Map<(Int, Int), Link>()
  for input in reverse @inputs {
    invariant every ends, link in link_between { @names_link(link, ends.0, ends.1) }

    if input.component is some(component) and @signals[input.signal] is :output(outlet) {
      link_between[(outlet.component, component)] = Link { from: outlet.name, to: input.name }
    }
  }

  spec path = found.nodes
  var links = List<Link>(), from = found.nodes[0]
  for left, to in reverse found.nodes {
    invariant links.size == path.size - left
      and from == path[if links.size == 0 { 0 } else { left }]

    links.push(link_between.get((from, to)) else panic("each step of a loop is a connection"))
    from = to
  }

  links
}

// The links go around a loop from its first component, against the order of `path`.
spec fn Design.shows(self, links: [Link], path: [Size]) -> Bool {
  links.size == path.size and every k, link in links {
    @names_link(link, path[if k == 0 { 0 } else { path.size - k }], path[path.size - 1 - k])
  }
}

spec fn Design.names_link(self, link: Link, from: Int, to: Int) -> Bool {
  any input in @inputs {
    @is_link(input, from, to)
      and link.to == input.name
      and @signals[input.signal] is :output(outlet)
      and link.from == outlet.name
  }
}
