// Why the heap of heads stays in step with its lanes.

part of agenda

proof fn first_head_is_earliest<T: Owned>(lanes: Lanes<T>) {
  claim if lanes.heads.items().first() is some(Head { at, lane }) {
    lanes.lane(lane).size > 0 and lanes.lane(lane)[0].at == at and lanes.has_none_before(at)
  } else {
    every queue in lanes.queues { queue.size == 0 }
  }
}

proof fn each_lane_has_a_head<T: Owned>(lanes: Lanes<T>) {
  claim every lane in 0..lanes.queues.size {
    lanes.lane(lane).size == 0
      or any head in lanes.heads.items() { head.lane == lane and head.at == lanes.lane(lane)[0].at }
  }
}

proof fn head_is_added(heads: [Head], times: [Int?], after: [Head], head: Head) {
  require are_heads(heads, times), head.lane < times.size, times[head.lane] is none
  require is_permutation(after, heads + [head])

  claim are_heads(after, times.with_item_at(head.lane, some(head.at)))
}

proof fn head_is_removed(heads: [Head], times: [Int?], after: [Head]) {
  require are_heads(heads, times), heads.size > 0, heads[0].lane < times.size
  require is_permutation(after + [heads[0]], heads)

  claim are_heads(after, times.with_item_at(heads[0].lane, none))

  unfold are_heads(heads, times)
}

proof fn head_is_replaced(heads: [Head], times: [Int?], after: [Head], at: Int) {
  require are_heads(heads, times), heads.size > 0, heads[0].lane < times.size
  require is_permutation(after, heads.with_item_at(0, Head { at, lane: heads[0].lane }))

  claim are_heads(after, times.with_item_at(heads[0].lane, some(at)))
}
