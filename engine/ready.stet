// The jobs that are waiting to run at this instant.
//
// Jobs are numbered in the order that they have to run, so the queue is just a set of bits. That
// sorts them for free, and a job that's woken twice still runs once.

// Up to 64 neighboring jobs, which can be woken together.
pub data Group { word: u32, mask: u64 }

// Bit k of `summary` says whether `words[k]` has any bit set, so a search skips 4,096 idle jobs at
// a time.
pub type ReadySet { words: List<u64>, summary: List<u64> }

pub fn ReadySet.new(job_count: Size) -> ReadySet {
  ReadySet {
    words: List.filled(job_count.ceil_div(64), u64(0)),
    summary: List.filled(job_count.ceil_div(64 * 64), u64(0)),
  }
}

// Packs jobs into as few groups as it can.
pub fn groups_of(jobs: [u32]) -> List<Group> {
  var groups = List<Group>()
  for job in jobs.sorted() {
    if groups.last()?.word != job >> 6 { groups.push(Group { word: job >> 6, mask: 0 }) }
    groups[groups.size - 1].mask |= bit(job)
  }

  groups
}

pub inline fn ReadySet.wake(edit self, group: Group) {
  @words[group.word] |= group.mask
  @summary[group.word >> 6] |= bit(group.word)
}

// Returns the first waiting job. The caller knows that there's none below `from`.
pub inline fn ReadySet.first(self, from: Size) -> Size? {
  for index in from >> 12..@summary.size {
    if @summary[index] != 0 {
      word = index * 64 + @summary[index].trailing_zeros()
      return word * 64 + @words[word].trailing_zeros()
    }
  }

  none
}

// Moves the waiting jobs from `first`, which is the first of them, up to `end` into `jobs`, in
// order.
pub inline fn ReadySet.take_up_to(edit self, first: Size, end: Size, edit jobs: List<u32>) {
  var word = first >> 6
  loop {
    var bits = @words[word]
    if end - word * 64 < 64 { bits &= bit(end) - 1 }
    @words[word] ^= bits
    if @words[word] == 0 { @summary[word >> 6] &= ~bit(word) }
    while bits != 0 {
      jobs.push(u32(word * 64 + bits.trailing_zeros()))
      bits &= bits - 1
    }

    if (word + 1) * 64 >= end { return }
    next = @first((word + 1) * 64) else return
    if next >= end { return }
    word = next >> 6
  }
}

// The bit that stands for `position` within its word.
inline fn bit(position: Size) -> u64 { u64(1) << (position & 63) }
