// These few jobs lie around the edges of words and of summary words.
type Edge = Int where 0 <= it < 9
const edges: List<u32> = [0, 1, 63, 64, 65, 4095, 4096, 4097, 12_287]
const job_count = 12_288

type Step = wake(List<Edge>) | take_through(Edge)

test "jobs come out once each and in order, as they would from a sorted list" (steps: List<Step>) {
  var ready = ReadySet.new(job_count), model = List<u32>()
  for step in steps {
    match step {
      :wake(picks) => {
        jobs = picks.map(pick => edges[pick])
        for group in groups_of(jobs) { ready.wake(group) }
        for job in jobs { model.push_unique(job) }
        model.sort()
      }
      :take_through(pick) => if ready.first(0) is some(first) and first <= edges[pick] {
        var taken = List<u32>()
        ready.take_up_to(first, edges[pick] + 1, edit taken)
        expect taken == model.filter(job => job <= edges[pick])
        model.retain(job => job > edges[pick])
      }
    }

    expect ready.first(0) == model.first().map(job => Int(job))
  }
}

test "neighbors are woken by one group" {
  expect groups_of([66, 1, 0, 1]) == [Group { word: 0, mask: 3 }, Group { word: 1, mask: 4 }]
}
