// These few jobs lie around the edges of blocks and of summary words.
type Edge = Int where 0 <= it < 9
const edges: List<u32> = [0, 1, 63, 64, 65, 4095, 4096, 4097, 12_287]
const block_count = 192

type Step = wake(List<Edge>) | take_first

fn groups_of(jobs: [u32]) -> List<Group> {
  var groups = List<Group>()
  for job in jobs { add_job(edit groups, job / 64, job % 64) }
  groups
}

test "jobs come out once each and in order, as they would from a sorted list" (steps: List<Step>) {
  var ready = ReadySet.new(block_count), model = List<u32>()
  for step in steps {
    match step {
      :wake(picks) => {
        jobs = picks.map(pick => edges[pick])
        for group in groups_of(jobs) { ready.wake(group) }
        for job in jobs { model.push_unique(job) }
        model.sort()
      }
      :take_first => if ready.first(0) is some(block) {
        taken = Group { block: u32(block), mask: ready.take_block(block) }
        expect [taken].list() == groups_of(model.filter(job => job / 64 <= block))
        model.retain(job => job / 64 > block)
      }
    }

    expect ready.first(0) == model.first().map(job => Int(job / 64))
  }
}

test "neighbors are woken by one group" {
  expect groups_of([0, 1, 1, 66]) == [Group { block: 0, mask: 3 }, Group { block: 1, mask: 4 }]
}
