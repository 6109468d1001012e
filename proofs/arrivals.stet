// Why a new job or a new weight moves no flow's lead, or only moves it by the rounding.

part of fluid

proof fn appending_only_adds<Flow: Key + Copy + Owned>(
  before: Fluid<Flow>,
  after: Fluid<Flow>,
  flow: Flow,
  job: Job,
  weight: Weight,
) {
  require after.has_appended(before, flow, job), before.is_valid(), after.is_valid()
  claim after.has_only_added(before, flow, job.size, weight)

  prove every scale: Scale {
    if after.fits(scale) {
      every each: Flow { after.drift(before, flow, job.size, each, scale) == 0 }
    }
  } by {
    backlogs_add_up(before, scale)
    backlogs_add_up(after, scale)

    // The job only adds to what its flow has queued.
    prove after.queued_size(flow) * scale.unit()
      == before.queued_size(flow) * scale.unit() + job.size * scale.unit()

    // No current job has changed.
    prove every each: Flow {
      after.job_lead(each, after.present(scale)) == before.job_lead(each, before.present(scale))
    }
  }
}

// A job of size 0 that comes to an idle flow is overdue at once, and nothing else changes.
proof fn skipping_only_adds<Flow: Key + Copy + Owned>(
  before: Fluid<Flow>,
  after: Fluid<Flow>,
  flow: Flow,
  job: Job,
  weight: Weight,
) {
  require before.is_valid(), before.share(flow) is none, after.has_made_overdue(before, flow, job)
  require job.size == 0, job.ticket == before.next_ticket, after.next_ticket > job.ticket
  require identical(after, Fluid {
    ..before,
    overdue: after.overdue,
    next_ticket: after.next_ticket,
    has_fixed_weights: after.has_fixed_weights,
  })

  require after.has_fixed_weights == (before.has_fixed_weights or before.is_idle())

  claim after.is_valid() and after.has_added(before, flow, job) and after.keeps_weights(before)
  claim after.has_only_added(before, flow, 0, weight)
  claim after.next_job() == job or after.next_job() == before.next_job()

  keeps_all_shares(before, after)
  adding_stays_numbered(before, after, flow, job)
  pausing_keeps_balance(before, after)
  if before.is_idle() {
    no_weight_no_lead(after)
    idle_is_fair(after)
  } else {
    pausing_stays_fair(before, after)
  }
}

// Waking never moves the time on, and its rounding is too little to finish a job that has a size.
proof fn waking_finishes_nothing<Flow: Key + Copy + Owned>(
  before: Fluid<Flow>,
  after: Fluid<Flow>,
  flow: Flow,
  job: Job,
  start: VirtualTime,
) {
  require before.is_valid(), after.has_woken(before, flow, job, start), after.is_balanced(0)
  require job.size > 0
  claim after.is_caught_up()

  spec scale = after.coarsest_scale()
  spec (from, was, time) = (start.on(scale), before.time_on(scale), after.time_on(scale))
  is_ready(before, 0)
  prove before.fits(scale) and after.times_fit(scale)
  jobs_are_unfinished(before, scale)
  if before.now is some(now) { virtual_time.tick_is_near(now, scale) }
  prove 0 <= was - from < scale.steps_in_tick
  mean_is_no_more(before.total_weight(), was, start.weight, from, time)
  if after.share(flow) is some(share) {
    virtual_time.work_takes_a_tick(start.weight, share.finish.on(scale) - from, job.size, scale)
  }

  prove every each: Flow {
    if after.share(each) is some(share) and after.now is some(now) { now.is_before(share.finish) }
  } by {
    if after.share(each) is some(share) and after.now is some(now) {
      virtual_time.order_in_steps(now, share.finish, scale)
    }
  }
}

proof fn waking_only_adds<Flow: Key + Copy + Owned>(
  before: Fluid<Flow>,
  after: Fluid<Flow>,
  flow: Flow,
  job: Job,
  start: VirtualTime,
) {
  require before.is_valid(), after.has_woken(before, flow, job, start), after.is_valid()
  claim after.has_only_added(before, flow, job.size, start.weight)

  totals_move(before, after, flow)
  prove every scale: Scale {
    if after.fits(scale) {
      before.fits(scale)
        and after.drifts_by(before, flow, job.size, start.weight * after.rounding(scale), scale)
    }
  } by {
    change_is_recent(before, start.on(scale), start.weight, scale)
    drift_is_small(
      before,
      after,
      after,
      flow,
      job.size,
      start.weight * after.rounding(scale),
      scale,
    )
  }
}

proof fn reweighting_adds_nothing<Flow: Key + Copy + Owned>(
  before: Fluid<Flow>,
  changed: Fluid<Flow>,
  after: Fluid<Flow>,
  flow: Flow,
  from: VirtualTime,
) {
  spec change = changed.busy_weight(flow) - before.busy_weight(flow)

  require before.is_valid(),
    changed.has_reweighted(before, flow, from),
    after.has_caught_up(changed)

  claim after.has_only_added(before, flow, 0, change.abs())

  totals_move(before, changed, flow)
  prove every scale: Scale {
    if after.fits(scale) {
      before.fits(scale)
        and after.drifts_by(before, flow, 0, change.abs() * after.rounding(scale), scale)
    }
  } by {
    prove after.continues_at(changed, after.present(scale))
    change_is_recent(before, from.on(scale), change, scale)
    backlogs_add_up(before, scale)
    drift_is_small(before, changed, after, flow, 0, change.abs() * after.rounding(scale), scale)
  }
}

// What `finish_due_jobs` does.
spec fn Fluid.has_caught_up(self, before: Fluid<Flow>) -> Bool {
  @is_valid()
    and @continues(before)
    and @waiting_total() == before.waiting_total()
    and @precision == before.precision
    and identical(@debts, before.debts)
}

spec fn Fluid.drifts_by(
  self,
  before: Fluid<Flow>,
  flow: Flow,
  size: Size,
  limit: Int,
  scale: Scale,
) -> Bool {
  every each: Flow { @drift(before, flow, size, each, scale).abs() <= limit }
}

proof fn change_is_recent<Flow: Key + Copy + Owned>(
  fluid: Fluid<Flow>,
  time: Int,
  change: Int,
  scale: Scale,
) {
  require fluid.is_valid(), fluid.fits(scale), fluid.may_change_at(time, scale)
  claim (change * (fluid.time_on(scale) - time)).abs() <= change.abs() * fluid.rounding(scale)

  is_ready(fluid, 0)
  if fluid.now is some(now) { virtual_time.tick_is_near(now, scale) }
}

// Whether the time has gone back or on, all of the other flows move the same way. No work is made
// or lost, so together they move as far as the flow that changed, and the other way.
proof fn drift_is_small<Flow: Key + Copy + Owned>(
  before: Fluid<Flow>,
  changed: Fluid<Flow>,
  after: Fluid<Flow>,
  flow: Flow,
  size: Size,
  limit: Int,
  scale: Scale,
) {
  spec unit = scale.unit()

  require before.is_valid(), before.fits(scale), after.fits(scale), after.has_caught_up(changed)
  require changed.keeps_others(before, flow),
    changed.waiting_total() == before.waiting_total() + size
  require changed.share(flow) is not none, identical(changed.debts, before.debts)
  require (
    changed.job_lead(flow, before.present(scale))
      + changed.queued_size(flow) * unit
      - before.backlog_on(flow, scale)
      - size * unit
  ).abs() <= limit

  claim after.drifts_by(before, flow, size, limit, scale)

  spec flows = changed.flows()
  spec passed = after.time_on(scale) - before.time_on(scale)
  prove after.continues_at(changed, after.present(scale))
  is_ready(after, 0)
  drifts_cancel(before, changed, after, flow, size, scale)
  prove every each: Flow {
    flows.has(each) or after.drift(before, flow, size, each, scale) == 0
  }

  if after.now is none or passed >= 0 {
    prove every each: Flow {
      each == flow or after.drift(before, flow, size, each, scale) <= 0
    } by {
      if after.now is not none {
        backlog_falls(before, each, scale, before.time_on(scale), after.time_on(scale))
      }
    }

    if after.now is not none {
      backlog_falls(changed, flow, scale, before.time_on(scale), after.time_on(scale))
    }

    prove after.drift(before, flow, size, flow, scale) <= limit
    one_against_the_rest(flows, flow, 1, each => after.drift(before, flow, size, each, scale))
  } else {
    prove every each: Flow {
      each == flow or after.drift(before, flow, size, each, scale) >= 0
    } by {
      backlog_falls(before, each, scale, after.time_on(scale), before.time_on(scale))
    }

    backlog_falls(changed, flow, scale, after.time_on(scale), before.time_on(scale))
    prove after.drift(before, flow, size, flow, scale) >= -limit
    one_against_the_rest(flows, flow, -1, each => after.drift(before, flow, size, each, scale))
  }
}

proof fn backlog_falls<Flow: Key + Copy + Owned>(
  fluid: Fluid<Flow>,
  flow: Flow,
  scale: Scale,
  early: Int,
  late: Int,
) {
  require early <= late
  claim fluid.backlog_at(flow, Instant { scale, time: late })
    <= fluid.backlog_at(flow, Instant { scale, time: early })
}

proof fn drifts_cancel<Flow: Key + Copy + Owned>(
  before: Fluid<Flow>,
  changed: Fluid<Flow>,
  after: Fluid<Flow>,
  flow: Flow,
  size: Size,
  scale: Scale,
) {
  require before.is_valid(), before.fits(scale), after.fits(scale), after.has_caught_up(changed)
  require changed.keeps_others(before, flow),
    changed.waiting_total() == before.waiting_total() + size
  require changed.share(flow) is not none, identical(changed.debts, before.debts)
  claim changed.flows().sum(each => after.drift(before, flow, size, each, scale)) == 0

  spec flows = changed.flows()
  backlogs_add_up(before, scale)
  backlogs_add_up(after, scale)
  sum_of_more(before.flows(), flows, each => before.backlog_on(each, scale))
  sum_of_more(after.flows(), flows, each => after.backlog_on(each, scale))
  sum_of_difference(
    flows,
    flow,
    size * scale.unit(),
    each => after.drift(before, flow, size, each, scale),
    each => after.backlog_on(each, scale),
    each => before.backlog_on(each, scale),
  )
}
