// The jobs that are waiting to run at this instant.
//
// Jobs come in blocks of up to 64, which are numbered in the order that they have to run. So the
// queue is just a word of bits for each block. That sorts the jobs for free, and one that's woken
// twice still runs once.

// Some of the jobs in one block.
pub data Group { block: u32, mask: u64 }

// Bit k of `summary` says whether `words[k]` has any bit set, so a search skips 64 idle blocks at a
// time.
pub type ReadySet { words: List<u64> = [], summary: List<u64> = [] }

pub inline fn ReadySet.empty() -> ReadySet { ReadySet {} }

pub fn ReadySet.new(block_count: Size) -> ReadySet {
  ReadySet {
    words: List.filled(block_count, u64(0)),
    summary: List.filled(block_count.ceil_div(64), u64(0)),
  }
}

// Adds a job to a list of groups. If jobs are added in order, each block gets only one group.
pub fn add_job(edit groups: List<Group>, block: u32, position: Size) {
  require position < 64

  if groups.last()?.block != block { groups.push(Group { block, mask: 0 }) }
  groups[groups.size - 1].mask |= bit(position)
}

pub inline fn ReadySet.has_block(self, block: Size) -> Bool { block < @words.size }

pub inline fn ReadySet.wake(edit self, group: Group) {
  before = @words[group.block]
  @words[group.block] = before | group.mask
  if before == 0 { @summary[group.block >> 6] |= bit(group.block) }
}

// Returns the first block that has a waiting job. The caller knows that there's none below `from`.
pub inline fn ReadySet.first(self, from: Size) -> Size? {
  for index in from >> 6..@summary.size {
    if @summary[index] != 0 { return index * 64 + @summary[index].trailing_zeros() }
  }

  none
}

// Removes a block's waiting jobs, and returns their bits.
pub inline fn ReadySet.take_block(edit self, block: Size) -> u64 {
  @summary[block >> 6] &= ~bit(block)
  replace(edit @words[block], 0)
}

// Removes a block's waiting jobs, and passes each one's position in the block to `run`. If that
// fails, the job and those after it are still waiting.
pub inline fn ReadySet.drain<E>(edit self, block: Size, run: fn(Size) fails E) fails E {
  var bits = @take_block(block)
  while bits != 0 {
    run(bits.trailing_zeros()) catch failure {
      @wake(Group { block: u32(block), mask: bits })
      fail failure
    }

    bits &= bits - 1
  }
}

// The bit that stands for `position` within its word.
pub inline fn bit(position: Size) -> u64 { u64(1) << (position & 63) }

// The bits below the lowest one of `bits`, or all of them if it has none.
pub inline fn bits_before(bits: u64) -> u64 { ~bits & (bits -% 1) }
