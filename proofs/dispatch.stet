// Why dispatch's tricks with bits start each waiting job once, and in order.

part of reactor

// The turns of some positions in a block.
spec fn turns_in(block: Int, bits: u64) -> [Int] {
  opaque

  ready.positions(bits).map(p => block * 64 + p)
}

// The turns of some jobs, whose positions count from `first`.
spec fn turns_at<State: Owned + Copy, Value: Owned + Copy>(
  jobs: [Job<State, Value>],
  first: Int,
  bits: u64,
) -> [Int] {
  opaque

  ready.positions(bits).map(p => turn_of(jobs, first + p))
}

spec fn bits_from(bits: u64, position: Int) -> u64 {
  opaque

  if 0 <= position < 64 { (bits >> position) <<% position } else { 0 }
}

// Adding a word's lowest bit to it carries through the stretch of set bits that begins there.
proof fn stretch_is_set(bits: u64) {
  require bits != 0

  spec start = bits.trailing_zeros()
  spec carried = bits +% (u64(1) <<% start)
  spec end = carried.trailing_zeros()
  claim every p in 0..64 {
    if start <= p < end { has_bit(bits, p) }
  } by bits

  claim start < end and (bits >> start) <<% start == bits by bits
  claim (if end < 64 { (bits >> end) <<% end } else { 0 }) == bits & carried by bits
}

proof fn one_turn<State: Owned + Copy, Value: Owned + Copy>(jobs: [Job<State, Value>], id: Int) {
  claim turns_at(jobs, id, 1) == [turn_of(jobs, id)] and turns_at(jobs, id, 0) == []
}

proof fn next_turn<State: Owned + Copy, Value: Owned + Copy>(
  jobs: [Job<State, Value>],
  first: Int,
  bits: u64,
  position: Int,
) {
  require has_bit(bits, position)

  claim turns_at(jobs, first, bits_from(bits, position))
    == [turn_of(jobs, first + position)] + turns_at(jobs, first, bits_from(bits, position + 1))

  left = bits_from(bits, position)
  prove left != 0 and left.trailing_zeros() == position
  prove left & (left -% 1) == bits_from(bits, position + 1)
}

proof fn block_is_numbered<State: Owned + Copy, Value: Owned + Copy>(
  schedule: Schedule<State, Value>,
  index: Int,
) {
  require 0 <= index < schedule.blocks.size

  spec block = schedule.blocks[index]
  claim index < block.level_end <= schedule.blocks.size
  claim every p in 0..block.last_position + 1 {
    turn_of(schedule.jobs, block.first_job + p) == index * 64 + p
      and if has_bit(block.with_deadline, p) {
        has_fallback(schedule.jobs, schedule.deadlines, block.first_job + p)
      }
  }
}

proof fn turns_of_block<State: Owned + Copy, Value: Owned + Copy>(
  schedule: Schedule<State, Value>,
  index: Int,
  bits: u64,
) {
  require 0 <= index < schedule.blocks.size, schedule.blocks[index].has_all(bits)

  claim turns_at(schedule.jobs, schedule.blocks[index].first_job, bits) == turns_in(index, bits)

  block_is_numbered(schedule, index)
  ready.positions_are_the_bits(bits)
  prove every p in 0..64 {
    not has_bit(bits, p) or p <= schedule.blocks[index].last_position
  }
}

proof fn lowest_in_block<State: Owned + Copy, Value: Owned + Copy>(
  schedule: Schedule<State, Value>,
  index: Int,
  bits: u64,
) {
  require 0 <= index < schedule.blocks.size, schedule.blocks[index].has_all(bits), bits != 0

  spec block = schedule.blocks[index]
  spec job = block.first_job + bits.trailing_zeros()
  claim block.has_all(bits & (bits - 1))
  claim turns_in(index, bits) == [turn_of(schedule.jobs, job)] + turns_in(index, bits & (bits - 1))
  claim if block.with_deadline & ready.bit(bits.trailing_zeros()) != 0 {
    has_fallback(schedule.jobs, schedule.deadlines, job)
  }

  split_at_deadline(block, bits)
}

// The jobs up to the next deadline come before the rest, and only the first can have one.
proof fn next_in_block<State: Owned + Copy, Value: Owned + Copy>(
  schedule: Schedule<State, Value>,
  index: Int,
  bits: u64,
) {
  require 0 <= index < schedule.blocks.size, schedule.blocks[index].has_all(bits), bits != 0

  spec block = schedule.blocks[index]
  spec job = block.first_job + bits.trailing_zeros()
  spec rest = bits & (bits - 1)
  spec together = bits & ready.bits_before(rest & block.with_deadline)
  claim block.has_all(rest) and block.has_all(bits ^ together)
  claim turns_in(index, bits) == [turn_of(schedule.jobs, job)] + turns_in(index, rest)
  claim turns_in(index, bits)
    == turns_at(schedule.jobs, block.first_job, together) + turns_in(index, bits ^ together)
  claim if together & block.with_deadline != 0 {
    has_fallback(schedule.jobs, schedule.deadlines, job)
  }

  block_is_numbered(schedule, index)
  split_at_deadline(block, bits)
  unfold ready.positions(bits)
  ready.positions_in_parts(together, bits ^ together)
  turns_of_block(schedule, index, together)
}

proof fn split_at_deadline(block: Block, bits: u64) {
  require block.has_all(bits), bits != 0

  spec rest = bits & (bits - 1)
  spec together = bits & ready.bits_before(rest & block.with_deadline)
  claim block.has_all(rest) and block.has_all(together) and block.has_all(bits ^ together) by bits
  claim bits.trailing_zeros() <= block.last_position by bits
  claim together | (bits ^ together) == bits by bits
  claim together & ~ready.bits_before(bits ^ together) == 0 by bits
  claim (together & block.with_deadline != 0)
    == has_bit(block.with_deadline, bits.trailing_zeros()) by bits
}

proof fn block_has_started(before: [Int], waiting: ReadySet, block: Int) {
  require block >= 0

  claim turns_in(block, 0) == []
  claim has_started(
    before,
    before + turns_in(block, waiting.waiting(block)),
    waiting,
    block,
    block + 1,
  )

  turns = turns_in(block, waiting.waiting(block))
  ready.positions_are_the_bits(waiting.waiting(block))
  prove are_waiting(turns, waiting, block, block + 1)
}

// Any blocks after this one, up to `next`, have no jobs waiting.
proof fn block_is_added(turns: [Int], waiting: ReadySet, first: Int, block: Int, next: Int) {
  require 0 <= first <= block < next, are_waiting(turns, waiting, first, block)
  require every b in block + 1..next { waiting.waiting(b) == 0 }

  claim turns_in(block, 0) == []
  claim are_waiting(turns + turns_in(block, waiting.waiting(block)), waiting, first, next)

  block_has_started([], waiting, block)
  prove are_waiting(turns_in(block, waiting.waiting(block)), waiting, block, block + 1)
}

proof fn later_turn<State: Owned + Copy, Value: Owned + Copy>(
  jobs: [Job<State, Value>],
  first: Int,
  bits: u64,
  last: Int,
  position: Int,
) {
  require 0 <= last < position < 64, bits >> last <= 1

  spec more = bits | ready.bit(position)
  claim turns_at(jobs, first, more)
    == turns_at(jobs, first, bits) + [turn_of(jobs, first + position)]
  claim more >> position <= 1

  ready.one_position(position)
  ready.positions_in_parts(bits, ready.bit(position))
}

// From `start` on, each job of a batch that's marked as having a deadline has a fallback.
spec fn Schedule.can_fall_back(self, batch: [u32], loads: [waves.Load], start: Int) -> Bool {
  start >= 0 and loads.size == batch.size and every k in start..batch.size {
    if loads[k].has_deadline { has_fallback(@jobs, @deadlines, batch[k]) }
  }
}

// Just the jobs of a batch that have deadlines are marked as such.
spec fn Schedule.are_marked(self, batch: [u32], loads: [waves.Load]) -> Bool {
  loads.size == batch.size
    and every k, id in batch { loads[k].has_deadline == @has_deadline(turn_of(@jobs, id)) }
}

// The turns that have a deadline, or those that have none.
spec fn Schedule.picked(self, turns: [Int], with_deadline: Bool) -> [Int] {
  turns.filter(turn => @has_deadline(turn) == with_deadline)
}

proof fn picks_are_rising<State: Owned + Copy, Value: Owned + Copy>(
  schedule: Schedule<State, Value>,
  turns: [Int],
  with_deadline: Bool,
) {
  require ready.is_rising(turns)
  decreases turns.size

  claim ready.is_rising(schedule.picked(turns, with_deadline))

  if turns.size > 0 {
    picks_are_rising(schedule, turns[..turns.size - 1], with_deadline)
  }
}

// A level's waiting jobs are still in order when those with deadlines go first.
proof fn deadlines_may_go_first<State: Owned + Copy, Value: Owned + Copy>(
  schedule: Schedule<State, Value>,
  turns: [Int],
  waiting: ReadySet,
  first: Int,
) {
  require 0 <= first < schedule.blocks.size
  require are_waiting(turns, waiting, first, schedule.blocks[first].level_end)

  spec sorted = schedule.picked(turns, true) + schedule.picked(turns, false)
  claim schedule.are_in_order(sorted)
  claim are_just(sorted, waiting, first, schedule.blocks[first].level_end)

  // The turns that have a deadline keep their order.
  picks_are_rising(schedule, turns, true)

  // The same goes for those that have none.
  picks_are_rising(schedule, turns, false)
}
