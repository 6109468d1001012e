// Why no job is lost, repeated or moved within its flow, and why a withdrawal takes just one.

part of fluid

// Each busy flow has its current job in just one of the schedules, and no other flow has one.
spec fn Fluid.is_linked(self) -> Bool {
  opaque
  every flow: Flow { @links(flow) }
}

spec fn Fluid.links(self, flow: Flow) -> Bool {
  unsent = @unreleased.get(flow)
  sent = @released.get(flow)
  state = @busy.get(flow) else return unsent is none and sent is none
  (unsent is none or sent is none)
    and (unsent else sent) is some(current)
    and current.job == state.job
    and identical(current.finish, state.finish)
}

proof fn appending_keeps_jobs<Flow: Key + Copy + Owned>(
  before: Fluid<Flow>,
  after: Fluid<Flow>,
  flow: Flow,
  job: Job,
) {
  require after.has_appended(before, flow, job)
  claim after.has_added(before, flow, job)
}

proof fn waking_keeps_jobs<Flow: Key + Copy + Owned>(
  before: Fluid<Flow>,
  after: Fluid<Flow>,
  flow: Flow,
  job: Job,
  start: VirtualTime,
) {
  require after.has_woken(before, flow, job, start)
  claim after.has_added(before, flow, job)
}

proof fn reweighting_keeps_jobs<Flow: Key + Copy + Owned>(
  before: Fluid<Flow>,
  after: Fluid<Flow>,
  flow: Flow,
  from: VirtualTime,
) {
  require after.has_reweighted(before, flow, from)
  claim every each: Flow { after.waiting(each) == before.waiting(each) }
}

proof fn sending_keeps_jobs<Flow: Key + Copy + Owned>(
  before: Fluid<Flow>,
  after: Fluid<Flow>,
  flow: Flow,
  size: Size,
) {
  require after.has_handed_over(before, flow, size)
  claim after.has_sent(before, flow) and before.waiting(flow)[0].size == size
}

proof fn finishing_keeps_jobs<Flow: Key + Copy + Owned>(
  before: Fluid<Flow>,
  after: Fluid<Flow>,
  flow: Flow,
) {
  require after.has_finished(before, flow)
  claim every each: Flow { after.waiting(each) == before.waiting(each) }
}

// The number of jobs that the fluid hasn't finished.
spec fn Fluid.jobs_left(self) -> Int {
  opaque

  claim result >= 0

  @flows().sum(flow => @job_count(flow))
}

spec fn Fluid.job_count(self, flow: Flow) -> Int {
  if @share(flow) is some(share) { 1 + share.unstarted.size } else { 0 }
}

proof fn finishing_leaves_fewer<Flow: Key + Copy + Owned>(
  before: Fluid<Flow>,
  after: Fluid<Flow>,
  flow: Flow,
) {
  require after.has_finished(before, flow)
  claim after.jobs_left() == before.jobs_left() - 1

  sum_but_one(
    after.flows(),
    before.flows(),
    flow,
    each => after.job_count(each),
    each => before.job_count(each),
  )
}

// Whether a job has gone without leaving a gap.
spec fn Fluid.has_removed(self, before: Fluid<Flow>, flow: Flow, job: Job) -> Bool {
  @is_valid()
    and @keeps_weights(before)
    and identical(@gaps, before.gaps)
    and @has_lost(before, flow, job)
}

spec fn Fluid.has_lost(self, before: Fluid<Flow>, flow: Flow, job: Job) -> Bool {
  @waiting(flow) == all_but(before.waiting(flow), job.ticket)
    and every other: Flow { other == flow or @waiting(other) == before.waiting(other) }
}

spec fn Share.current(self) -> List<Job> {
  if @unsent is some(job) { [job] } else { [] }
}

proof fn unqueuing_removes_one<Flow: Key + Copy + Owned>(
  before: Fluid<Flow>,
  after: Fluid<Flow>,
  flow: Flow,
  job: Job,
) {
  require before.is_valid(), after.is_linked(), after.has_unqueued(before, flow, job)
  require before.waiting(flow).has(job), after.next_ticket == before.next_ticket
  claim after.has_removed(before, flow, job)

  if before.share(flow) is some(was) {
    only_one_has(jobs_of(before.overdue.items(), flow), was.current(), was.unstarted, job)
  }

  losing_stays_numbered(before, after, flow, job)
  prove every each: Flow { after.has_fair_jobs(each) } by { prove before.has_fair_jobs(each) }
  pausing_keeps_balance(before, after)
  pausing_stays_fair(before, after)
}

proof fn rewinding_removes_one<Flow: Key + Copy + Owned>(
  before: Fluid<Flow>,
  after: Fluid<Flow>,
  flow: Flow,
  job: Job,
) {
  require before.is_numbered(), after.has_rewound(before, flow, job)
  require after.next_ticket == before.next_ticket
  claim after.has_lost(before, flow, job) and after.is_numbered() and after.keeps_weights(before)

  if before.share(flow) is some(was) {
    only_one_has(jobs_of(before.overdue.items(), flow), [job], was.unstarted, job)
  }

  losing_stays_numbered(before, after, flow, job)
}

proof fn withdrawing_zero_sized_removes_one<Flow: Key + Copy + Owned>(
  before: Fluid<Flow>,
  after: Fluid<Flow>,
  flow: Flow,
  job: Job,
) {
  require before.is_valid(), before.waiting(flow).has(job), job.size == 0
  require identical(after, Fluid { ..before, overdue: after.overdue })
  require overdue.has_lost(after.overdue.items(), before.overdue.items(), job.ticket)
  claim after.has_removed(before, flow, job)

  spec items = before.overdue.items()
  ticket_names_one(before, flow, job)
  overdue_jobs_wait(before)
  overdue.each_is_its_flows(items)
  keeps_all_shares(before, after)
  prove jobs_of(items, flow).has(job) and after.overdue_size() == before.overdue_size()
  if before.share(flow) is some(was) {
    only_one_has(jobs_of(items, flow), was.current(), was.unstarted, job)
  }

  prove every other: Flow {
    other == flow or jobs_of(after.overdue.items(), other) == jobs_of(items, other)
  } by {
    prove every each in jobs_of(items, other) { before.waiting(other).has(each) }
  }

  losing_stays_numbered(before, after, flow, job)
  prove every each: Flow { after.has_fair_jobs(each) } by { prove before.has_fair_jobs(each) }
  pausing_keeps_balance(before, after)
  pausing_stays_fair(before, after)
}

proof fn cutting_keeps_jobs<Flow: Key + Copy + Owned>(
  before: Fluid<Flow>,
  after: Fluid<Flow>,
  flow: Flow,
  spare: Size,
) {
  require after.has_cut(before, flow, spare), before.is_numbered()
  claim after.is_numbered() and every each: Flow { after.waiting(each) == before.waiting(each) }

  prove every each: Flow { after.waiting(each) == before.waiting(each) }
}

proof fn dropping_removes_one<Flow: Key + Copy + Owned>(
  before: Fluid<Flow>,
  after: Fluid<Flow>,
  flow: Flow,
  job: Job,
  at: VirtualTime,
  span: VirtualTime,
) {
  require before.is_numbered(), after.has_dropped(before, flow, job, at, span)
  claim after.has_lost(before, flow, job) and after.is_numbered() and after.keeps_weights(before)
  claim before.waiting(flow).has(job)

  if before.share(flow) is some(was) {
    only_one_has(jobs_of(before.overdue.items(), flow), [job], was.unstarted, job)
  }

  losing_stays_numbered(before, after, flow, job)
}

// The job that's next is its flow's first, and after it has been sent it isn't waiting anywhere.
proof fn sending_takes_next<Flow: Key + Copy + Owned>(
  before: Fluid<Flow>,
  after: Fluid<Flow>,
  flow: Flow,
  job: Job,
) {
  require before.is_valid(), before.next() == flow, before.next_job() == job
  require after.has_sent(before, flow)
  claim before.waiting(flow) == [job] + after.waiting(flow)
  claim every each: Flow {
    not after.waiting(each).has(job)
      and every other in before.waiting(each) { other == job or after.waiting(each).has(other) }
  }
}
