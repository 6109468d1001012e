// Why the heap keeps its jobs, and keeps the first of them at its root.

part of schedule

spec fn has_distinct_flows<Flow: Key + Copy + Owned>(heap: [Current<Flow>]) -> Bool {
  every i in 0..heap.size {
    every j in 0..heap.size { i == j or heap[i].flow != heap[j].flow }
  }
}

spec fn job_of<Flow: Key + Copy + Owned>(heap: [Current<Flow>], flow: Flow) -> Current<Flow>? {
  heap[try heap.find_where(current => current.flow == flow)]
}

spec fn has_same_jobs<Flow: Key + Copy + Owned>(a: [Current<Flow>], b: [Current<Flow>]) -> Bool {
  every flow: Flow { identical(job_of(a, flow), job_of(b, flow)) }
}

// Whether the jobs other than the one at `gap` are in order.
spec fn is_heap_without<Flow: Key + Copy + Owned>(heap: [Current<Flow>], gap: Int) -> Bool {
  every i in 1..heap.size {
    parent = (i - 1) / 2
    if parent == gap {
      gap == 0 or not precedes(heap[i], heap[(gap - 1) / 2])
    } else {
      i == gap or not precedes(heap[i], heap[parent])
    }
  }
}

spec fn leads_children<Flow: Key + Copy + Owned>(heap: [Current<Flow>], at: Int) -> Bool {
  every i in 1..heap.size { (i - 1) / 2 != at or not precedes(heap[i], heap[at]) }
}

pub proof fn precedes_is_an_order<Flow: Key + Copy + Owned>(
  a: Current<Flow>,
  b: Current<Flow>,
  c: Current<Flow>,
) {
  about precedes(a, c), precedes(a, b)
  claim not (precedes(a, b) and precedes(b, a))
  claim if precedes(a, c) { precedes(a, b) or precedes(b, c) }
}

proof fn root_is_first<Flow: Key + Copy + Owned>(heap: [Current<Flow>]) {
  require is_heap(heap, precedes)
  claim every i in 0..heap.size { not precedes(heap[i], heap[0]) }
}

proof fn removing_keeps_others<Flow: Key + Copy + Owned>(
  before: [Current<Flow>],
  after: [Current<Flow>],
  at: Int,
) {
  require 0 <= at < before.size, identical(after, before.swap_removed(at))
  require has_distinct_flows(before)
  claim has_distinct_flows(after) and job_of(after, before[at].flow) is none
  claim every flow: Flow {
    flow == before[at].flow or identical(job_of(after, flow), job_of(before, flow))
  }
}
