// Cuts a design's levels into teams, each of which fills one block of the schedule.

part of reactor

// A level's reactions from `start` on, up to 64 of them.
data Team {
  reactions: List<u32>,
  level: Size,
  start: Size,
  level_end: u32,  // The first team of the next level
  may_be_shared: Bool,
}

fn Design.teams(self, by_level: [List<u32>], threads: Size) -> List<Team> {
  proved require @is_leveled(by_level)

  claim @is_teamed(result) and @is_shared_on(result, threads)

  var teams = List<Team>()
  for level, ids in by_level {
    // The earlier levels are complete.
    invariant every team in teams { team.level < level and team.level_end <= teams.size }

    spec level_start = teams.size
    count = ids.size.ceil_div(64)
    level_end = u32(teams.size + count)
    may_be_shared = threads > 1 and ids.count(id => @is_heavy(id)) > 1
    for k in 0..count {
      invariant teams.size == level_start + k
      invariant @are_cut_from(teams, by_level, threads) and cover(teams, by_level, level, k * 64)
      invariant every b, team in teams {
        if b < level_start {
          team.level < level and team.level_end <= level_start
        } else {
          team.level == level
            and team.level_end == level_end
            and team.start == (b - level_start) * 64
        }
      }

      start = k * 64
      reactions = copy ids[start..min(start + 64, ids.size)]
      teams.push(Team { reactions, level, start, level_end, may_be_shared })
    }
  }

  proof cutting_keeps_the_order(self, by_level, teams, threads)
  teams
}

fn Design.is_heavy(self, reaction: u32) -> Bool { @reactions.get(reaction)?.weight == :heavy }

// Every reaction has one place, in a later level than all that it has to follow. A level is a run
// of teams, and has at most one reaction of each component, in the components' order.
spec fn Design.is_teamed(self, teams: [Team]) -> Bool {
  opaque

  @are_levels(teams)
    and (every id in 0..@reactions.size {
      any team in teams {
        any member in team.reactions { member == id }
      }
    })
    and every b, first in teams {
      every c, second in teams {
        every p, x in first.reactions {
          every q, y in second.reactions {
            (x != y or (b == c and p == q))
              and (not @must_precede(x, y) or first.level_end <= c)
              and if b * 64 + p < c * 64 + q and c < first.level_end {
                @reactions[x].component < @reactions[y].component
              }
          }
        }
      }
    }
}

spec fn Design.are_levels(self, teams: [Team]) -> Bool {
  every b, team in teams {
    1 <= team.reactions.size <= 64
      and (every id in team.reactions { id < @reactions.size })
      and b < team.level_end <= teams.size
      and every c in b..team.level_end {
        teams[c].level_end == team.level_end and teams[c].may_be_shared == team.may_be_shared
      }
  }
}

// One thread shares nothing. Several may share any level that has two heavy reactions.
spec fn Design.is_shared_on(self, teams: [Team], threads: Int) -> Bool {
  opaque

  every team in teams {
    if threads <= 1 {
      not team.may_be_shared
    } else {
      team.may_be_shared or every other in teams {
        other.level_end != team.level_end or every x in team.reactions {
          every y in other.reactions { x == y or not (@is_heavy(x) and @is_heavy(y)) }
        }
      }
    }
  }
}
