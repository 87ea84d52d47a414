// The jobs that are waiting to run at this instant.
//
// Jobs come in blocks of up to 64, which are numbered in the order that they have to run. So the
// queue is just a word of bits for each block. That sorts the jobs for free, and one that's woken
// twice still runs once.

// Some of the jobs in one block.
pub data Group { block: u32, mask: Mask }
pub type Mask = u64 where it != 0

// Bit k of `summary` says whether `words[k]` has any bit set, so a search skips 64 idle blocks at a
// time.
pub type ReadySet { words: List<u64> = [], summary: List<u64> = [] }
  claim @words.size <= @summary.size * 64
  claim every block in 0..@summary.size * 64 {
    has_bit(@summary[block / 64], block % 64) == (block < @words.size and @words[block] != 0)
  }

// The bits of a block's waiting jobs.
pub spec fn ReadySet.waiting(self, block: Int) -> u64 { @words.get(block) else 0 }

pub spec fn ReadySet.block_count(self) -> Int { @words.size }

// Whether any of some groups has the job at `position` in `block`.
pub spec fn has_job(groups: [Group], block: Int, position: Int) -> Bool {
  any group in groups { group.block == block and has_bit(group.mask, position) }
}

// The jobs that are waiting are just those that were before, and those of some groups.
pub spec fn ReadySet.has_woken(self, before: ReadySet, groups: [Group]) -> Bool {
  @block_count() == before.block_count() and every block: Size {
    every p in 0..64 {
      has_bit(@waiting(block), p)
        == (has_bit(before.waiting(block), p) or has_job(groups, block, p))
    }
  }
}

pub inline fn ReadySet.empty() -> ReadySet { ReadySet {} }

pub fn ReadySet.new(block_count: Size) -> ReadySet {
  claim result.block_count() == block_count and every block: Size { result.waiting(block) == 0 }

  ReadySet {
    words: List.filled(block_count, u64(0)),
    summary: List.filled(block_count.ceil_div(64), u64(0)),
  }
}

// Adds a job to a list of groups. If jobs are added in order, each block gets only one group.
pub fn add_job(edit groups: List<Group>, block: u32, position: Size) {
  require position < 64

  claim every b: Int {
    every p in 0..64 {
      has_job(groups, b, p) == (has_job(old groups, b, p) or (b == block and p == position))
    }
  }

  if groups.last()?.block == block {
    groups[groups.size - 1].mask |= bit(position)
  } else {
    groups.push(Group { block, mask: bit(position) })
  }
}

pub inline fn ReadySet.has_block(self, block: Size) -> Bool { block < @words.size }

pub inline fn ReadySet.wake(edit self, group: Group) {
  claim @block_count() == old @block_count()
  claim every block: Size {
    @waiting(block) == old @waiting(block) | if block == group.block { group.mask } else { 0 }
  }

  before = @words[group.block]
  @words[group.block] = before | group.mask
  if before == 0 { @summary[group.block >> 6] |= bit(group.block) }
}

// Returns the first block that has a waiting job. The caller knows that there's none below `from`.
// If this comes across one anyway, it panics, so that no block can have a second turn.
pub inline fn ReadySet.first(self, from: Size) -> Size? {
  claim if result is some(block) { block >= from and @waiting(block) != 0 }
  claim every block in from..(result else @block_count()) { @waiting(block) == 0 }

  for index in from >> 6..@summary.size {
    if @summary[index] != 0 {
      block = index * 64 + @summary[index].trailing_zeros()
      if block < from { panic("a job was woken after its turn") }
      return block
    }
  }

  none
}

// Removes a block's waiting jobs, and returns their bits.
pub inline fn ReadySet.take_block(edit self, block: Size) -> u64 {
  claim result == old @waiting(block) and @block_count() == old @block_count()
  claim every b: Int {
    @waiting(b) == if b == block { 0 } else { old @waiting(b) }
  }

  @summary[block >> 6] &= ~bit(block)
  replace(edit @words[block], 0)
}

// Removes a block's waiting jobs, and passes each one's position in the block to `run`. If that
// fails, the job and those after it are still waiting.
pub inline fn ReadySet.drain<E>(edit self, block: Size, run: fn(Size) fails E) fails E {
  spec jobs = positions(old @waiting(block))

  // Each job is offered once and in order, and only one that's accepted stops waiting.
  claim before offer(position, _) { jobs.get(offer.calls.size) == position }
  claim if succeeds {
    offer.calls.size == jobs.size and @waiting(block) == 0
  } else {
    1 <= offer.calls.size <= jobs.size
      and positions(@waiting(block)) == jobs[offer.calls.size - 1..]
  }

  claim every b: Size { b == block or @waiting(b) == old @waiting(b) }

  var bits = @take_block(block)
  while bits != 0 {
    invariant offer.calls.size <= jobs.size and positions(bits) == jobs[offer.calls.size..]

    proof next_position(jobs, offer.calls.size, bits)
    offer(bits.trailing_zeros(), run) catch failure {
      @wake(Group { block: u32(block), mask: bits })
      fail failure
    }

    bits &= bits - 1
  }
}

// A claim can ask about the calls of this function, but not about those of a closure.
inline fn offer<E>(position: Size, run: fn(Size) fails E) fails E { run(position) }

// The positions of a word's set bits, lowest first.
pub spec fn positions(bits: u64) -> [Int] {
  opaque

  decreases bits

  if bits == 0 { return [] }
  [bits.trailing_zeros()] + positions(bits & (bits -% 1))
}

// The step of a loop that visits them.
pub proof fn next_position(all: [Int], done: Int, bits: u64) {
  require 0 <= done <= all.size, bits != 0, positions(bits) == all[done..]

  claim done < all.size and all[done] == bits.trailing_zeros()
  claim positions(bits & (bits - 1)) == all[done + 1..]
}

// A word's positions can be taken in two parts, if all of the first come before the second.
pub proof fn positions_in_parts(low: u64, high: u64) {
  require low & ~bits_before(high) == 0
  decreases low

  claim positions(low | high) == positions(low) + positions(high)

  if low != 0 {
    unfold positions(low | high)
    prove (low | high).trailing_zeros() == low.trailing_zeros()
    prove (low | high) & ((low | high) -% 1) == (low & (low -% 1)) | high
    positions_in_parts(low & (low -% 1), high)
  }
}

pub proof fn one_position(position: Size) {
  require position < 64

  claim positions(bit(position)) == [position] and positions(0) == []
}

// Each set bit is there, once.
pub proof fn positions_are_the_bits(bits: u64) {
  decreases bits

  claim every p in positions(bits) { has_bit(bits, p) }
  claim every p in 0..64 {
    if has_bit(bits, p) { positions(bits).has(p) }
  }

  claim is_rising(positions(bits))

  if bits != 0 { positions_are_the_bits(bits & (bits -% 1)) }
}

pub spec fn is_rising(numbers: [Int]) -> Bool {
  every later in 0..numbers.size {
    every earlier in 0..later { numbers[earlier] < numbers[later] }
  }
}

// The bit that stands for `position` within its word.
pub inline fn bit(position: Size) -> u64 { u64(1) << (position & 63) }

// The bits below the lowest one of `bits`, or all of them if it has none.
pub inline fn bits_before(bits: u64) -> u64 { ~bits & (bits -% 1) }
