// Why the components' first levels put their reactions in order.

part of reactor

spec fn Design.has_nodes(self, nodes: [levels.Node]) -> Bool {
  nodes.size == @components.size
    and (every to, node in nodes { node.span == @components[to].reactions.size })
    and every from: Size {
      every to: Size {
        @feeds(from, to) == (to < nodes.size and nodes[to].feeders.has(from))
      }
    }
}

// The levels have the reactions of the components before `index`, and that one's before `position`.
spec fn Design.is_sorted_up_to(
  self,
  first_levels: [Size],
  by_level: [List<u32>],
  index: Int,
  position: Int,
) -> Bool {
  first_levels.size == @components.size
    and (every l, level in by_level {
      every id in level {
        c = @reactions.get(id)?.component else 0
        id < @reactions.size
          and c < @components.size
          and @components[c].reactions.get(l - first_levels[c]) == id
          and (c < index or (c == index and l - first_levels[c] < position))
      }
    })
    and (every c, component in @components {
      every p, id in component.reactions {
        if c < index or (c == index and p < position) {
          first_levels[c] + p < by_level.size and by_level[first_levels[c] + p].has(id)
        }
      }
    })
    and every level in by_level {
      every j in 0..level.size {
        every i in 0..j {
          @reactions[level[i]].component < @reactions[level[j]].component
        }
      }
    }
}
