// Why teams that are cut from a design's levels keep their order.

part of reactor

spec fn Design.are_cut_from(self, teams: [Team], by_level: [List<u32>], threads: Int) -> Bool {
  (every b, team in teams {
    team.level < by_level.size
      and team.start < by_level[team.level].size
      and team.reactions
        == by_level[team.level][team.start..min(team.start + 64, by_level[team.level].size)]
      and team.may_be_shared
        == (threads > 1 and by_level[team.level].count(id => @is_heavy(id)) > 1)
      and b < team.level_end
  })
    and every c, second in teams {
      every first in teams[..c] {
        if c < first.level_end {
          first.level == second.level
            and first.level_end == second.level_end
            and first.start + 64 <= second.start
        } else {
          first.level < second.level
        }
      }
    }
}

// The teams have all of the levels before `level`, and that one's reactions before `end`.
spec fn cover(teams: [Team], by_level: [List<u32>], level: Int, end: Int) -> Bool {
  every l, ids in by_level {
    every i in 0..ids.size {
      if l < level or (l == level and i < end) {
        any team in teams { team.level == l and team.start <= i < team.start + 64 }
      }
    }
  }
}

proof fn cutting_keeps_the_order<State: Owned + Copy, Value: Owned + Copy>(
  design: Design<State, Value>,
  by_level: [List<u32>],
  teams: [Team],
  threads: Int,
) {
  require design.is_leveled(by_level), design.are_cut_from(teams, by_level, threads)
  require cover(teams, by_level, by_level.size, 0),
    every team in teams { team.level_end <= teams.size }

  claim design.is_teamed(teams)
}
