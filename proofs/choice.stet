// Why the job that goes next is, of those that the fluid has started, the one that it finishes
// first.

part of fluid

// The fluid has started a flow's first waiting job unless the sender is ahead of it. What it has
// left of that job is then the lead plus the job's size, or nothing if it has finished.
pub proof fn next_is_started<Flow: Key + Copy + Owned>(
  fluid: Fluid<Flow>,
  flow: Flow,
  scale: Scale,
) {
  spec slack = fluid.slack() * scale.steps_in_tick

  require fluid.is_valid(), fluid.fits(scale), fluid.next() == flow
  require fluid.has_fixed_weights or fluid.precision == :exact

  claim fluid.waiting(flow).size > 0 and fluid.lead_on(flow, scale) <= slack and slack >= 0
  claim if fluid.overdue.items().size > 0 { fluid.left_of_first(flow, scale) <= slack }

  spec (present, horizon) = (fluid.present(scale), fluid.horizon_at(scale))
  head_finishes_first(fluid)
  lead_has_two_parts(fluid, flow, scale)
  slack_reaches_horizon(fluid, scale)
  prove fluid.has_fair_jobs(flow) and fluid.has_started(flow, horizon.instant())
  prove fluid.overdue.items().size == 0 or fluid.is_overdue(flow)
  prove fluid.job_lead(flow, horizon.instant()) <= 0
  prove fluid.job_lead(flow, present) <= slack
  prove fluid.late_size(flow) * scale.unit() >= 0
  if fluid.overdue.items().first() is some(late) {
    prove fluid.waiting(flow).first() == late.job and late.job.size <= fluid.late_size(flow)
    prove late.job.size * scale.unit() <= fluid.late_size(flow) * scale.unit()
  }
}

spec fn Fluid.left_of_first(self, flow: Flow, scale: Scale) -> Int {
  max(0, @lead_on(flow, scale) + (@waiting(flow).first()?.size else 0) * scale.unit())
}

pub proof fn next_finishes_first<Flow: Key + Copy + Owned>(
  fluid: Fluid<Flow>,
  flow: Flow,
  other: Flow,
  scale: Scale,
) {
  spec left = fluid.left_of_first(flow, scale)

  require fluid.is_valid(), fluid.fits(scale), fluid.next() == flow
  require fluid.has_fixed_weights or fluid.precision == :exact
  require fluid.waiting(other).size > 0, fluid.lead_on(other, scale) <= 0

  claim left <= fluid.slack() * scale.steps_in_tick
    or (fluid.busy_weight(flow) > 0
      and fluid.busy_weight(other) > 0
      and left * fluid.busy_weight(other)
        <= fluid.left_of_first(other, scale) * fluid.busy_weight(flow))

  next_is_started(fluid, flow, scale)
  if fluid.overdue.items().size > 0 { return }
  head_finishes_first(fluid)
  is_ready(fluid, 0)
  left_of_current_job(fluid, flow, scale)
  left_of_current_job(fluid, other, scale)
  if fluid.share(flow) is some(ours) and fluid.share(other) is some(theirs) {
    virtual_time.order_in_steps(theirs.finish, ours.finish, scale)
    prove ours.finish.on(scale) <= theirs.finish.on(scale)
  }
}

// With nothing overdue, a waiting job that has been started is its flow's current job.
proof fn left_of_current_job<Flow: Key + Copy + Owned>(
  fluid: Fluid<Flow>,
  flow: Flow,
  scale: Scale,
) {
  require fluid.is_valid(),
    fluid.fits(scale),
    fluid.overdue.items().size == 0,
    fluid.waiting(flow).size > 0
  require fluid.lead_on(flow, scale) <= 0 or fluid.share(flow)?.unsent is not none
  claim fluid.share(flow) is some(share)
    and share.unsent is not none
    and fluid.left_of_first(flow, scale)
      == share.finish.weight * (share.finish.on(scale) - fluid.time_on(scale))

  is_ready(fluid, 0)
  jobs_are_unfinished(fluid, scale)
  lead_has_two_parts(fluid, flow, scale)
  prove fluid.late_size(flow) == 0 and fluid.share(flow) is not none
  if fluid.share(flow) is some(share) {
    spec left = share.finish.weight * (share.finish.on(scale) - fluid.time_on(scale))
    prove fluid.lead_on(flow, scale) == left - share.unsent_size() * scale.unit()
  }
}

proof fn next_is_first<Flow: Key + Copy + Owned>(fluid: Fluid<Flow>) {
  require fluid.is_linked()
  claim if fluid.next() is some(flow) {
    fluid.next_job() is some(job) and fluid.waiting(flow).first() == job
  } else {
    fluid.next_job() is none
  }

  head_finishes_first(fluid)
}

// The next job is an item's or a gap, and if there's none then nothing is left but debts.
pub proof fn next_is_a_first_turn<Flow: Key + Copy + Owned>(fluid: Fluid<Flow>) {
  require fluid.is_settled()
  claim fluid.next() is not none or fluid.next_gap() is none
  claim if fluid.next() is some(flow) {
    fluid.waiting(flow).first() is some(job)
      and not fluid.is_unstarted(flow, job)
      and (fluid.next_gap() else fluid.live(flow).first()) == job
  } else if not fluid.has_debts() {
    fluid.is_idle()
      and fluid.gap_and_debt_count() == 0
      and every flow: Flow { fluid.live(flow).size == 0 and fluid.busy_weight(flow) == 0 }
  }

  next_is_first(fluid)
  has_something_started(fluid)
  if fluid.next() is some(flow) {
    prove fluid.waiting(flow) == [fluid.waiting(flow)[0]] + fluid.waiting(flow)[1..]
  } else if not fluid.has_debts() {
    is_idle_when_empty(fluid)
    is_ready(fluid, 0)
  }
}
