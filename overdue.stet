// Jobs that the fluid has finished but the sender hasn't had, in the order that they finished. Of
// those that finished at the same instant, the oldest is first.
//
// That's usually the order in which they come here. But a job of size 0 finishes as soon as the one
// before it is withdrawn, and it may be older than others that finished at that instant.

part proofs/overdue

import sorted { Entry, SortedMap }
import ./schedule { Job, all_but }

pub data Late<Flow: Key + Copy + Owned> { flow: Flow, job: Job }

pub type Overdue<Flow: Key + Copy + Owned> {
  // The key is the instant at which a job finished, and its ticket. Instants count up.
  jobs: SortedMap<(Int, Int), Late<Flow>>,
  instant: Int,

  // The instant of each job of size 0, by its ticket.
  zero_sized: Map<Int, Int>,
}
  claim @jobs.is_valid()
  claim every entry in @jobs.entries() {
    entry.key.0 <= @instant and entry.key.1 == entry.value.job.ticket
  }

  claim has_distinct_tickets(@jobs.entries())
  claim every ticket, instant in @zero_sized {
    any entry in @jobs.entries() { entry.key == (instant, ticket) and entry.value.job.size == 0 }
  }

// Returns the jobs in order. The claims below are written in terms of this.
pub spec fn Overdue.items(self) -> [Late<Flow>] {
  opaque
  @jobs.entries().map(entry => entry.value)
}

pub spec fn jobs_of<Flow: Key + Copy + Owned>(items: [Late<Flow>], flow: Flow) -> List<Job> {
  items.filter(late => late.flow == flow).map(late => late.job)
}

pub spec fn size_of<Flow: Key + Copy + Owned>(items: [Late<Flow>]) -> Int {
  items.sum(late => late.job.size)
}

// Whether one job has been added, behind the others of its flow.
pub spec fn has_gained<Flow: Key + Copy + Owned>(
  after: [Late<Flow>],
  before: [Late<Flow>],
  late: Late<Flow>,
) -> Bool {
  opaque
  size_of(after) == size_of(before) + late.job.size
    and after.first() is some(first)
    and (first == late or first == before.first())
    and every flow: Flow {
      jobs_of(after, flow)
        == jobs_of(before, flow) + if flow == late.flow { [late.job] } else { [] }
    }
}

// Whether the job that had a ticket has gone, and no other.
pub spec fn has_lost<Flow: Key + Copy + Owned>(
  after: [Late<Flow>],
  before: [Late<Flow>],
  ticket: Int,
) -> Bool {
  opaque
  (any late in before {
    late.job.ticket == ticket and size_of(after) == size_of(before) - late.job.size
  })
    and every flow: Flow {
      jobs_of(after, flow) == all_but(jobs_of(before, flow), ticket)
    }
}

pub fn Overdue.new() -> Overdue<Flow> {
  claim result.items().size == 0

  Overdue { jobs: SortedMap.new(), instant: 0, zero_sized: Map() }
}

pub fn Overdue.first(self) -> read Late<Flow>? {
  claim identical(result, @items().first())

  (try @jobs.first()).value
}

// Says that the jobs still to come will finish later than those that are here.
pub fn Overdue.end_instant(edit self) {
  claim identical(@items(), (old self).items())

  @instant += 1
}

internal fn Overdue.add(edit self, flow: Flow, job: Job) {
  proved require every late in @items() {
    if late.flow == flow { late.job.ticket < job.ticket } else { late.job.ticket != job.ticket }
  }

  claim has_gained(@items(), (old self).items(), Late { flow, job })

  _ = @jobs.put((@instant, job.ticket), Late { flow, job })
  spec added = Entry { key: (@instant, job.ticket), value: Late { flow, job } }
  proof putting_adds_one((old @jobs).entries(), @jobs.entries(), added)
  if job.size == 0 { @zero_sized[job.ticket] = @instant }
}

pub fn Overdue.pop_first(edit self) -> Late<Flow>? {
  claim identical(result, (old self).items().first())
  claim identical(@items(), (old self).items()[if result is none { 0 } else { 1 }..])

  Entry { value: late, .. } = try @jobs.pop_first()
  if late.job.size == 0 { _ = @zero_sized.swap_remove(late.job.ticket) }
  late
}

// Removes a job if it's here and its size is 0, and returns whether it did.
pub fn Overdue.remove_zero_sized(edit self, ticket: Int) -> Bool {
  spec before = (old self).items()
  claim if result { has_lost(@items(), before, ticket) } else { identical(self, old self) }

  instant = @zero_sized.swap_remove(ticket) else return false
  proof @jobs.is_ascending_when_valid()
  _ = @jobs.remove((instant, ticket))
  proof removing_takes_one((old @jobs).entries(), @jobs.entries(), (instant, ticket))
  true
}
