// Why no job is lost, repeated or moved within its flow.

part of fluid

// Each busy flow has its current job in just one of the schedules, and no other flow has one.
spec fn Fluid.is_linked(self) -> Bool {
  opaque
  every flow: Flow { @links(flow) }
}

spec fn Fluid.links(self, flow: Flow) -> Bool {
  unsent = @unreleased.get(flow)
  sent = @released.get(flow)
  state = @busy.get(flow) else return unsent is none and sent is none
  (unsent is none or sent is none)
    and (unsent else sent) is some(current)
    and current.job == state.job
    and identical(current.finish, state.finish)
}

proof fn appending_keeps_jobs<Flow: Key + Copy + Owned>(
  before: Fluid<Flow>,
  after: Fluid<Flow>,
  flow: Flow,
  job: Job,
) {
  require after.has_appended(before, flow, job)
  claim after.has_added(before, flow, job)
}

proof fn waking_keeps_jobs<Flow: Key + Copy + Owned>(
  before: Fluid<Flow>,
  after: Fluid<Flow>,
  flow: Flow,
  job: Job,
  start: VirtualTime,
) {
  require after.has_woken(before, flow, job, start)
  claim after.has_added(before, flow, job)
}

proof fn sending_keeps_jobs<Flow: Key + Copy + Owned>(
  before: Fluid<Flow>,
  after: Fluid<Flow>,
  flow: Flow,
  size: Size,
) {
  require after.has_handed_over(before, flow, size)
  claim after.has_sent(before, flow) and before.waiting(flow)[0].size == size
}

proof fn finishing_keeps_jobs<Flow: Key + Copy + Owned>(
  before: Fluid<Flow>,
  after: Fluid<Flow>,
  flow: Flow,
) {
  require after.has_finished(before, flow)
  claim every each: Flow { after.waiting(each) == before.waiting(each) }
}

// The number of jobs that the fluid hasn't finished.
spec fn Fluid.jobs_left(self) -> Int {
  opaque

  claim result >= 0

  @flows().sum(flow => @job_count(flow))
}

spec fn Fluid.job_count(self, flow: Flow) -> Int {
  if @share(flow) is some(share) { 1 + share.unstarted.size } else { 0 }
}

proof fn finishing_leaves_fewer<Flow: Key + Copy + Owned>(
  before: Fluid<Flow>,
  after: Fluid<Flow>,
  flow: Flow,
) {
  require after.has_finished(before, flow)
  claim after.jobs_left() == before.jobs_left() - 1

  sum_but_one(
    after.flows(),
    before.flows(),
    flow,
    each => after.job_count(each),
    each => before.job_count(each),
  )
}
