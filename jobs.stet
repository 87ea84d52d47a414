// Makes the blocks and jobs that a runtime calls reactions from.

part of reactor

// Up to 64 reactions of one level. The masks have a bit for each.
data Block {
  first_job: u32,
  level_end: u32,  // The first block of the next level
  last_position: Position,
  may_be_shared: Bool,
  heavy: u64 = 0,
  with_deadline: u64 = 0,
}

type Position = u8 where it < 64

// A reaction's *turn* is its block's number times 64, plus its position there. Its fallback has the
// same turn.
type Job<State: Owned + Copy, Value: Owned + Copy> {
  body: fn(edit State, edit Instant<Value>),
  component: u32,
  deadline: u32,  // An index into `deadlines`, if its block says that it has one
  turn: ProofOnly<Int>,
}

data Deadline { reaction: Reaction, length: Duration, fallback_job: u32 }

// Makes a block for each team, and a job for each reaction and each fallback.
fn Design.jobs_for(self, teams: [Team]) -> (List<Block>, List<Job<State, Value>>, List<Deadline>) {
  proved require @are_levels(teams)

  claim @has_jobs_for(teams, result.0, result.1, result.2)

  // Fallbacks are never woken, but only swapped in, so they go after all the reactions.
  first_fallback = teams.sum(team => team.reactions.size)
  var blocks = List<Block>(), deadlines = List<Deadline>()
  var jobs = List<Job<State, Value>>(), fallbacks = List<Job<State, Value>>()
  for index, team in teams {
    invariant blocks.size == index and jobs.size == teams[..index].sum(each => each.reactions.size)
    invariant every b, made in blocks {
      made.is_for(teams[b]) and every p, id in teams[b].reactions {
        @has_job_at(id, b, made, p, jobs, deadlines, first_fallback, fallbacks)
      }
    }

    var block = Block {
      first_job: u32(jobs.size),
      level_end: team.level_end,
      last_position: u8(team.reactions.size - 1),
      may_be_shared: team.may_be_shared,
    }

    spec first_job = jobs.size
    for position, id in team.reactions {
      // The block's jobs are side by side, from its first one on.
      invariant block.is_for(team)
        and block.first_job == first_job
        and jobs.size == first_job + position
      invariant every p in position..64 {
        not has_bit(block.heavy, p) and not has_bit(block.with_deadline, p)
      }

      invariant every p in 0..position {
        @has_job_at(team.reactions[p], index, block, p, jobs, deadlines, first_fallback, fallbacks)
      }

      // The lists only grow, so the earlier blocks' jobs stay as they are.
      invariant every b, made in blocks {
        every p, each in teams[b].reactions {
          @has_job_at(each, b, made, p, jobs, deadlines, first_fallback, fallbacks)
        }
      }

      reaction = @reactions[id]
      (component, deadline) = (reaction.component, u32(deadlines.size))
      turn: ProofOnly<Int> = proof_only(index * 64 + position)
      jobs.push(Job { body: reaction.body, component, deadline, turn })
      if reaction.weight == :heavy { block.heavy |= ready.bit(position) }
      if reaction.fallback is some(fallback) {
        block.with_deadline |= ready.bit(position)
        deadlines.push(Deadline {
          reaction: Reaction { id },
          length: fallback.deadline,
          fallback_job: u32(first_fallback + fallbacks.size),
        })

        fallbacks.push(Job { body: fallback.body, component, deadline, turn })
      }
    }

    blocks.push(block)
  }

  jobs.append(fallbacks)
  (blocks, jobs, deadlines)
}

// Each reaction's job has its own body, state and weight, and its own deadline and fallback.
spec fn Design.has_jobs_for(
  self,
  teams: [Team],
  blocks: [Block],
  jobs: [Job<State, Value>],
  deadlines: [Deadline],
) -> Bool {
  opaque

  blocks.size == teams.size and every b, block in blocks {
    block.is_for(teams[b]) and every p, id in teams[b].reactions {
      @has_job_at(id, b, block, p, jobs, deadlines, 0, jobs)
    }
  }
}

spec fn Block.is_for(self, team: Team) -> Bool {
  @last_position + 1 == team.reactions.size
    and @level_end == team.level_end
    and @may_be_shared == team.may_be_shared
}

spec fn Design.has_job_at(
  self,
  id: Int,
  b: Int,
  block: Block,
  p: Int,
  jobs: [Job<State, Value>],
  deadlines: [Deadline],
  first_fallback: Int,
  fallbacks: [Job<State, Value>],
) -> Bool {
  reaction = @reactions.get(id) else return false
  job = jobs.get(block.first_job + p) else return false
  job.turn == b * 64 + p
    and job.component == reaction.component
    and identical(job.body, reaction.body)
    and has_bit(block.heavy, p) == (reaction.weight == :heavy)
    and has_bit(block.with_deadline, p) == (reaction.fallback is not none)
    and if reaction.fallback is some(fallback) {
      deadlines.get(job.deadline) is some(deadline)
        and deadline.reaction.id == id
        and deadline.length == fallback.deadline
        and fallbacks.get(deadline.fallback_job - first_fallback) is some(stand_in)
        and identical(stand_in, Job { ..job, body: fallback.body })
    }
}

// That's all that dispatch needs to know: each job and its fallback have their position's turn.
spec fn are_numbered<State: Owned + Copy, Value: Owned + Copy>(
  blocks: [Block],
  jobs: [Job<State, Value>],
  deadlines: [Deadline],
) -> Bool {
  opaque

  every b, block in blocks {
    b < block.level_end <= blocks.size
      and (every c in b..block.level_end { blocks[c].level_end == block.level_end })
      and every p in 0..block.last_position + 1 {
        turn_of(jobs, block.first_job + p) == b * 64 + p
          and if has_bit(block.with_deadline, p) {
            has_fallback(jobs, deadlines, block.first_job + p)
          }
      }
  }
}

spec fn turn_of<State: Owned + Copy, Value: Owned + Copy>(
  jobs: [Job<State, Value>],
  id: Int,
) -> Int {
  if jobs.get(id) is some(job) { job.turn } else { -1 }
}

spec fn has_fallback<State: Owned + Copy, Value: Owned + Copy>(
  jobs: [Job<State, Value>],
  deadlines: [Deadline],
  id: Int,
) -> Bool {
  jobs.get(id) is some(job)
    and deadlines.get(job.deadline) is some(deadline)
    and turn_of(jobs, deadline.fallback_job) == job.turn
}
