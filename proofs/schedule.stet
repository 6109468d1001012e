// Why the heap keeps its jobs, and keeps the first of them at its root.

part of schedule

spec fn has_every_job<Flow: Key + Copy + Owned>(
  heap: [Current<Flow>],
  jobs: Map<Flow, Current<Flow>>,
) -> Bool {
  every _, current in jobs {
    any entry in heap { identical(entry, current) }
  }
}

// Whether the jobs other than the one at `gap` are in order.
spec fn is_heap_without<Flow: Key + Copy + Owned>(heap: [Current<Flow>], gap: Int) -> Bool {
  every i in 1..heap.size {
    parent = (i - 1) / 2
    if parent == gap {
      gap == 0 or not precedes(heap[i], heap[(gap - 1) / 2])
    } else {
      i == gap or not precedes(heap[i], heap[parent])
    }
  }
}

spec fn leads_children<Flow: Key + Copy + Owned>(heap: [Current<Flow>], at: Int) -> Bool {
  every i in 1..heap.size { (i - 1) / 2 != at or not precedes(heap[i], heap[at]) }
}

pub proof fn precedes_is_an_order<Flow: Key + Copy + Owned>(
  a: Current<Flow>,
  b: Current<Flow>,
  c: Current<Flow>,
) {
  about precedes(a, c), precedes(a, b)
  claim not (precedes(a, b) and precedes(b, a))
  claim if precedes(a, c) { precedes(a, b) or precedes(b, c) }
}

proof fn root_is_first<Flow: Key + Copy + Owned>(heap: [Current<Flow>]) {
  require is_heap(heap, precedes)
  claim every i in 0..heap.size { not precedes(heap[i], heap[0]) }
}
