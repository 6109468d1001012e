// Jobs that the fluid is working on, at most one for each flow, in the order that they'll finish.
//
// This is a binary heap. std's Heap only promises its order for a comparison that's proved always
// to return, and that can't be proved of one that multiplies big integers.
//
// Removing or replacing a job doesn't search the heap. Its entry stays until it reaches the root,
// or until such stale entries outnumber the others, so that takes an amortized O(log jobs) steps.

part proofs/schedule

import ./virtual_time { VirtualTime }

// Tickets count up as jobs arrive, and settle ties.
pub data Job { ticket: Int, size: Size }

pub fn Job.shortened_by(self, amount: Size) -> Job {
  require amount <= @size

  Job { ..self, size: @size - amount }
}

pub spec fn are_oldest_first(jobs: [Job]) -> Bool {
  every j in 0..jobs.size {
    every i in 0..j { jobs[i].ticket < jobs[j].ticket }
  }
}

pub spec fn all_but(jobs: [Job], ticket: Int) -> List<Job> {
  jobs.filter(job => job.ticket != ticket)
}

// The job that the fluid is working on for a flow.
pub data Current<Flow: Key + Copy + Owned> { flow: Flow, job: Job, finish: Frozen<VirtualTime> }

pub type Schedule<Flow: Key + Copy + Owned> {
  jobs: Map<Flow, Current<Flow>>,
  heap: List<Current<Flow>>,
}
  claim every flow, current in @jobs { current.flow == flow }
  claim is_heap(@heap, precedes) and has_every_job(@heap, @jobs)
  claim if @heap.first() is some(root) { is_live(root, @jobs) }

// Whether `a` finishes before `b`, or finishes with it and arrived earlier.
pub spec fn precedes<Flow: Key + Copy + Owned>(a: Current<Flow>, b: Current<Flow>) -> Bool {
  opaque
  a.finish.is_before(b.finish.value)
    or (not b.finish.is_before(a.finish.value) and a.job.ticket < b.job.ticket)
}

pub fn Current.finishes_before(self, other: Current<Flow>) -> Bool {
  claim result == precedes(self, other)

  order = @finish.compare(other.finish.value)
  order < 0 or (order == 0 and @job.ticket < other.job.ticket)
}

// Returns a flow's job and its finish, if it's here. The claims below are written in terms of this.
pub spec fn Schedule.get(self, flow: Flow) -> Current<Flow>? {
  opaque

  claim if result is some(current) { current.flow == flow }

  @jobs.get(flow)
}

// Returns the job that `first` does. No other precedes it.
pub spec fn Schedule.head(self) -> Current<Flow>? {
  opaque

  claim if result is some(first) {
    identical(@get(first.flow), result)
      and every flow: Flow { not (@get(flow) is some(other) and precedes(other, first)) }
  } else {
    @is_empty()
  }

  proof root_is_first(@heap)

  @heap.first()
}

pub spec fn Schedule.is_empty(self) -> Bool {
  every flow: Flow { @get(flow) is none }
}

// Whether this has the jobs of `whole`, apart from any of one flow.
pub spec fn Schedule.is_without(self, whole: Schedule<Flow>, flow: Flow) -> Bool {
  @get(flow) is none
    and every other: Flow { other == flow or identical(@get(other), whole.get(other)) }
}

pub fn Schedule.new() -> Schedule<Flow> {
  claim result.is_empty()

  Schedule { jobs: Map(), heap: [] }
}

// Returns a flow's job, if it's here.
pub fn Schedule.job(self, flow: Flow) -> Job? {
  claim result == @get(flow)?.job

  @jobs.get(flow)?.job
}

// Returns the job that finishes first.
pub fn Schedule.first(self) -> read Current<Flow>? {
  claim identical(result, @head())

  @heap.first()
}

// Adds a flow's job, in place of any that it has here.
internal fn Schedule.put(edit self, take current: Current<Flow>) {
  spec flow = (old current).flow
  claim identical(@get(flow), some(old current))
  claim every other: Flow {
    other == flow or identical(@get(other), (old self).get(other))
  }

  claim if (old self).get(flow) is none {
    identical(@head(), some(old current)) or identical(@head(), (old self).head())
  }

  flows = @jobs.size
  @jobs[current.flow] = current
  push(edit @heap, current)
  if @jobs.size == flows { tidy(edit @heap, @jobs) }  // The job that it replaced is now stale.
}

// Removes and returns the job that finishes first.
pub fn Schedule.remove_first(edit self) -> Current<Flow>? {
  claim identical(result, (old self).head())
  claim if result is some(first) {
    @is_without(old self, first.flow)
  } else {
    identical(self, old self)
  }

  if @heap.is_empty() { return none }
  first = pop(edit @heap)
  _ = @jobs.swap_remove(first.flow)
  tidy(edit @heap, @jobs)
  first
}

// Removes and returns a flow's job, if it's here.
pub fn Schedule.remove(edit self, flow: Flow) -> Current<Flow>? {
  claim identical(result, (old self).get(flow)) and @is_without(old self, flow)
  claim if result is none { identical(self, old self) }

  removed = try @jobs.swap_remove(flow)
  tidy(edit @heap, @jobs)
  removed
}

fn is_live<Flow: Key + Copy + Owned>(entry: Current<Flow>, jobs: Map<Flow, Current<Flow>>) -> Bool {
  claim result == identical(jobs.get(entry.flow), some(entry))

  jobs.get(entry.flow) is some(current) and current == entry
}

// Drops the stale entries at the root, or all of them if they outnumber the others.
fn tidy<Flow: Key + Copy + Owned>(edit heap: List<Current<Flow>>, jobs: Map<Flow, Current<Flow>>) {
  proved require every flow, current in jobs { current.flow == flow }
  proved require is_heap(heap, precedes), has_every_job(heap, jobs)
  claim is_heap(heap, precedes) and has_every_job(heap, jobs)
  claim if heap.first() is some(root) { is_live(root, jobs) }

  if heap.size > 2 * jobs.size {
    heap.clear()
    for _, current in jobs { push(edit heap, current) }
  }

  while heap.first() is some(root) and not is_live(root, jobs) {
    decreases heap.size

    _ = pop(edit heap)
  }
}

fn push<Flow: Key + Copy + Owned>(edit heap: List<Current<Flow>>, take entry: Current<Flow>) {
  proved require is_heap(heap, precedes)
  claim is_heap(heap, precedes) and is_permutation(heap, old heap + [old entry])
  claim identical(heap[0], old entry) or identical(heap.first(), (old heap).first())

  heap.push(entry)
  rise(edit heap, heap.size - 1)
}

fn pop<Flow: Key + Copy + Owned>(edit heap: List<Current<Flow>>) -> Current<Flow> {
  require heap.size > 0
  proved require is_heap(heap, precedes)
  claim is_heap(heap, precedes) and is_permutation(heap + [result], old heap)
  claim identical(result, (old heap)[0])

  leaf = sink(edit heap, 0)
  root = heap.swap_remove(leaf)
  if leaf < heap.size { rise(edit heap, leaf) }
  root
}

// Moves a job up to its place.
fn rise<Flow: Key + Copy + Owned>(edit heap: List<Current<Flow>>, start: Size) {
  require start < heap.size
  proved require is_heap_without(heap, start)
  proved require 2 * start + 1 >= heap.size
  claim is_heap(heap, precedes) and is_permutation(heap, old heap)
  claim identical(heap[0], (old heap)[0]) or identical(heap[0], (old heap)[start])

  var at = start
  while at > 0 {
    invariant is_heap_without(heap, at) and leads_children(heap, at)
    invariant identical(heap[at], (old heap)[start])

    parent = (at - 1) / 2
    if not heap[at].finishes_before(heap[parent]) { return }
    heap.swap(at, parent)
    at = parent
  }
}

// Moves a job down to a leaf, whenever it finishes, and returns where it ends up. That takes one
// comparison at each level.
fn sink<Flow: Key + Copy + Owned>(edit heap: List<Current<Flow>>, start: Size) -> Size {
  require start < heap.size
  proved require is_heap(heap, precedes)
  claim result < heap.size <= 2 * result + 1 and identical(heap[result], (old heap)[start])
  claim is_heap_without(heap, result) and is_permutation(heap, old heap)

  var at = start
  while at < heap.size / 2 {
    // The job is like a gap, and the others stay in order around it.
    invariant is_heap_without(heap, at)

    left = 2 * at + 1
    is_right = left + 1 < heap.size and heap[left + 1].finishes_before(heap[left])
    child = if is_right { left + 1 } else { left }
    heap.swap(at, child)
    at = child
  }

  at
}
