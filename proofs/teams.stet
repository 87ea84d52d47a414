// Why teams that are cut from a design's levels keep their order.

part of reactor

spec fn Design.are_cut_from(self, teams: [Team], by_level: [List<u32>], threads: Int) -> Bool {
  (every b, team in teams {
    team.level < by_level.size
      and team.start < by_level[team.level].size
      and team.reactions
        == by_level[team.level][team.start..min(team.start + 64, by_level[team.level].size)]
      and team.may_be_shared
        == (threads > 1 and by_level[team.level].count(id => @is_heavy(id)) > 1)
      and b < team.level_end
  })
    and every c, second in teams {
      every first in teams[..c] {
        if c < first.level_end {
          first.level == second.level
            and first.level_end == second.level_end
            and first.start + 64 <= second.start
        } else {
          first.level < second.level
        }
      }
    }
}

// The teams have all of the levels before `level`, and that one's reactions before `end`.
spec fn cover(teams: [Team], by_level: [List<u32>], level: Int, end: Int) -> Bool {
  every l, ids in by_level {
    every i in 0..ids.size {
      if l < level or (l == level and i < end) {
        any team in teams { team.level == l and team.start <= i < team.start + 64 }
      }
    }
  }
}

proof fn cutting_keeps_the_order<State: Owned + Copy, Value: Owned + Copy>(
  design: Design<State, Value>,
  by_level: [List<u32>],
  teams: [Team],
  threads: Int,
) {
  require design.is_leveled(by_level), design.are_cut_from(teams, by_level, threads)
  require cover(teams, by_level, by_level.size, 0),
    every team in teams { team.level_end <= teams.size }

  claim design.is_teamed(teams)

  unfold design.is_leveled(by_level)
  unfold design.is_teamed(teams)
  prove every team in teams {
    every p, id in team.reactions { id == by_level[team.level][team.start + p] }
  }

  prove design.are_levels(teams)
  prove every ids in by_level {
    every i, id in ids {
      any team in teams { team.reactions.get(i - team.start) == id }
    }
  }
}

proof fn cutting_keeps_the_sharing<State: Owned + Copy, Value: Owned + Copy>(
  design: Design<State, Value>,
  by_level: [List<u32>],
  teams: [Team],
  threads: Int,
) {
  require design.are_cut_from(teams, by_level, threads)

  claim design.is_shared_on(teams, threads)

  unfold design.is_shared_on(teams, threads)
  prove every team in teams {
    every other in teams {
      other.level_end != team.level_end or other.level == team.level
    }
  }

  prove every team in teams {
    every id in team.reactions { by_level[team.level].has(id) }
  }

  prove every ids in by_level {
    every x in ids {
      every y in ids {
        x == y
          or not (design.is_heavy(x) and design.is_heavy(y))
          or ids.count(id => design.is_heavy(id)) > 1
      }
    }
  }
}
