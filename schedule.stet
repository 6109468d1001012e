// Jobs that the fluid is working on, at most one for each flow, in the order that they'll finish.
//
// This is a binary heap. std's Heap only promises its order for a comparison that's proved always
// to return, and that can't be proved of one that multiplies big integers.

part proofs/schedule

import ./virtual_time { VirtualTime }

// Tickets count up as jobs arrive, and settle ties.
pub data Job { ticket: Int, size: Size }

pub fn Job.shortened_by(self, amount: Size) -> Job {
  require amount <= @size

  Job { ..self, size: @size - amount }
}

pub spec fn are_oldest_first(jobs: [Job]) -> Bool {
  every j in 0..jobs.size {
    every i in 0..j { jobs[i].ticket < jobs[j].ticket }
  }
}

pub spec fn all_but(jobs: [Job], ticket: Int) -> List<Job> {
  jobs.filter(job => job.ticket != ticket)
}

// The job that the fluid is working on for a flow.
pub data Current<Flow: Key + Copy + Owned> { flow: Flow, job: Job, finish: Frozen<VirtualTime> }

pub type Schedule<Flow: Key + Copy + Owned> { heap: List<Current<Flow>> }
  claim has_distinct_flows(@heap)
  claim is_heap(@heap, precedes)

// Whether `a` finishes before `b`, or finishes with it and arrived earlier.
pub spec fn precedes<Flow: Key + Copy + Owned>(a: Current<Flow>, b: Current<Flow>) -> Bool {
  opaque
  a.finish.is_before(b.finish.value)
    or (not b.finish.is_before(a.finish.value) and a.job.ticket < b.job.ticket)
}

pub fn Current.finishes_before(self, other: Current<Flow>) -> Bool {
  claim result == precedes(self, other)

  order = @finish.compare(other.finish.value)
  order < 0 or (order == 0 and @job.ticket < other.job.ticket)
}

// Returns a flow's job, if it's here. The claims below are written in terms of this.
pub spec fn Schedule.get(self, flow: Flow) -> Current<Flow>? {
  opaque

  claim if result is some(current) { current.flow == flow }

  job_of(@heap, flow)
}

// Returns the job that `first` does. No other precedes it.
pub spec fn Schedule.head(self) -> Current<Flow>? {
  opaque

  claim if result is some(first) {
    identical(@get(first.flow), result)
      and every flow: Flow { not (@get(flow) is some(other) and precedes(other, first)) }
  } else {
    @is_empty()
  }

  proof root_is_first(@heap)

  @heap.first()
}

pub spec fn Schedule.is_empty(self) -> Bool {
  every flow: Flow { @get(flow) is none }
}

// Whether this has the jobs of `whole`, apart from any of one flow.
pub spec fn Schedule.is_without(self, whole: Schedule<Flow>, flow: Flow) -> Bool {
  @get(flow) is none
    and every other: Flow { other == flow or identical(@get(other), whole.get(other)) }
}

pub fn Schedule.new() -> Schedule<Flow> {
  claim result.is_empty()

  Schedule { heap: [] }
}

// Returns the job that finishes first.
pub fn Schedule.first(self) -> read Current<Flow>? {
  claim identical(result, @head())

  @heap.first()
}

internal fn Schedule.add(edit self, take current: Current<Flow>) {
  proved require @get(current.flow) is none
  claim identical(@get((old current).flow), some(old current))
  claim (old self).is_without(self, (old current).flow)
  claim identical(@head(), some(old current)) or identical(@head(), (old self).head())

  @heap.push(current)
  rise(edit @heap, @heap.size - 1)
}

// Removes and returns the job that finishes first.
pub fn Schedule.remove_first(edit self) -> Current<Flow>? {
  claim identical(result, (old self).head())
  claim if result is some(first) {
    @is_without(old self, first.flow)
  } else {
    identical(self, old self)
  }

  if @heap.is_empty() { return none }
  @remove_at(0)
}

// Removes and returns a flow's job, if it's here. This searches all of the jobs.
pub fn Schedule.remove(edit self, flow: Flow) -> Current<Flow>? {
  claim identical(result, (old self).get(flow)) and @is_without(old self, flow)
  claim if result is none { identical(self, old self) }

  @remove_at(try @heap.find_where(current => current.flow == flow))
}

fn Schedule.remove_at(edit self, at: Size) -> Current<Flow> {
  require at < @heap.size
  claim identical(result, (old @heap)[at]) and @is_without(old self, result.flow)

  leaf = sink(edit @heap, at)
  spec before = @heap
  removed = @heap.swap_remove(leaf)
  proof removing_keeps_others(before, @heap, leaf)
  if leaf < @heap.size { rise(edit @heap, leaf) }
  removed
}

// Moves a job up to its place.
fn rise<Flow: Key + Copy + Owned>(edit heap: List<Current<Flow>>, start: Size) {
  require start < heap.size
  proved require has_distinct_flows(heap), is_heap_without(heap, start)
  proved require 2 * start + 1 >= heap.size
  claim has_distinct_flows(heap) and is_heap(heap, precedes) and has_same_jobs(heap, old heap)
  claim identical(heap[0], (old heap)[0]) or identical(heap[0], (old heap)[start])

  var at = start
  while at > 0 {
    invariant is_heap_without(heap, at) and leads_children(heap, at)
    invariant identical(heap[at], (old heap)[start])

    parent = (at - 1) / 2
    if not heap[at].finishes_before(heap[parent]) { return }
    heap.swap(at, parent)
    at = parent
  }
}

// Moves a job down to a leaf, whenever it finishes, and returns where it ends up. That takes one
// comparison at each level.
fn sink<Flow: Key + Copy + Owned>(edit heap: List<Current<Flow>>, start: Size) -> Size {
  require start < heap.size
  proved require has_distinct_flows(heap), is_heap(heap, precedes)
  claim result < heap.size <= 2 * result + 1 and identical(heap[result], (old heap)[start])
  claim has_distinct_flows(heap) and is_heap_without(heap, result) and has_same_jobs(heap, old heap)

  var at = start
  while at < heap.size / 2 {
    // The job is like a gap, and the others stay in order around it.
    invariant is_heap_without(heap, at)

    left = 2 * at + 1
    is_right = left + 1 < heap.size and heap[left + 1].finishes_before(heap[left])
    child = if is_right { left + 1 } else { left }
    heap.swap(at, child)
    at = child
  }

  at
}
