// Why no flow's lead is further from 0 than the largest job, given the rule in fairness.stet.

part of fluid

// A flow's lead is its lead on its current job, less its overdue jobs.
proof fn lead_has_two_parts<Flow: Key + Copy + Owned>(
  fluid: Fluid<Flow>,
  flow: Flow,
  scale: Scale,
) {
  require fluid.is_valid(), fluid.fits(scale)
  claim fluid.lead_on(flow, scale)
    == fluid.job_lead(flow, fluid.present(scale)) - fluid.late_size(flow) * scale.unit()

  backlogs_add_up(fluid, scale)
  prove fluid.waiting(flow).sum(job => job.size) == fluid.late_size(flow) + fluid.queued_size(flow)
}

spec fn Fluid.late_size(self, flow: Flow) -> Int {
  claim 0 <= result <= @overdue_size() and (result == 0 or @is_overdue(flow))

  jobs_of(@overdue.items(), flow).sum(job => job.size)
}

spec fn Fluid.horizon_at(self, scale: Scale) -> Outlook {
  Outlook { scale, time: @horizon(scale), until: @horizon(scale) }
}

// Between the present and the horizon, the fluid does no more work than the slack.
proof fn slack_reaches_horizon<Flow: Key + Copy + Owned>(fluid: Fluid<Flow>, scale: Scale) {
  spec gap = fluid.horizon(scale) - fluid.time_on(scale)

  require fluid.is_valid(), fluid.fits(scale)

  claim gap >= 0 and fluid.is_fair_at(fluid.horizon_at(scale))
  claim fluid.weight_sum() * gap + fluid.debts.weight() * fluid.tick(scale)
    <= fluid.slack() * scale.steps_in_tick
  claim fluid.debts.weight() * fluid.tick(scale) >= 0
  claim every flow: Flow {
    0 <= fluid.busy_weight(flow) * gap <= fluid.weight_sum() * gap
  }

  is_ready(fluid, 0)
  horizon_is_near(fluid, scale)
}

proof fn lead_is_bounded<Flow: Key + Copy + Owned>(fluid: Fluid<Flow>, flow: Flow, scale: Scale) {
  require fluid.is_valid(), fluid.fits(scale), fluid.has_fixed_weights
  claim fluid.lead_on(flow, scale).abs()
    <= fluid.largest * scale.unit() + fluid.slack() * scale.steps_in_tick

  spec (present, horizon) = (fluid.present(scale), fluid.horizon_at(scale))
  spec (gap, limit) = (horizon.time - present.time, fluid.largest * scale.unit())
  lead_has_two_parts(fluid, flow, scale)
  slack_reaches_horizon(fluid, scale)
  jobs_are_unfinished(fluid, scale)
  prove fluid.has_started(flow, horizon.instant()) and limit >= 0
  if fluid.is_overdue(flow) {
    prove fluid.balances_at(present, 0)
    prove fluid.late_size(flow) * scale.unit() <= fluid.overdue_size() * scale.unit()
    prove fluid.late_size(flow) * scale.unit() <= fluid.lead_sum(present) - fluid.debts.total(scale)
    ledger.cover_is_bounded(fluid.debts, fluid.turns, horizon.end(), fluid.rounds())
    others_are_not_far_ahead(fluid, flow, present, horizon)
  } else {
    prove fluid.has_fair_jobs(flow)
    prove fluid.job_lead(flow, present) >= -limit
  }
}

proof fn others_are_not_far_ahead<Flow: Key + Copy + Owned>(
  fluid: Fluid<Flow>,
  flow: Flow,
  early: Instant,
  late: Outlook,
) {
  spec gap = late.time - early.time

  require early.scale == late.scale, gap >= 0, late.until == late.time
  require every each: Flow { fluid.has_started(each, late.instant()) }

  claim fluid.lead_sum(early) - fluid.job_lead(flow, early)
    <= fluid.lasting_sum(late) - fluid.lasting_lead(flow, late) + fluid.weight_sum() * gap

  sum_of_rest(fluid.flows(), flow, each => fluid.job_lead(each, early))
  sum_of_rest(fluid.flows(), flow, each => fluid.lasting_lead(each, late))
  sum_of_rest(fluid.flows(), flow, each => fluid.busy_weight(each))
  sum_within_parts(
    fluid.flows().filter(k => k != flow),
    gap,
    each => fluid.job_lead(each, early),
    each => fluid.lasting_lead(each, late),
    each => fluid.busy_weight(each),
  )
}

// Gaps only raise a lead, and only as far as the work that's left on the flow's current job.
pub proof fn lead_with_gaps_is_bounded<Flow: Key + Copy + Owned>(
  fluid: Fluid<Flow>,
  flow: Flow,
  scale: Scale,
) {
  spec items = fluid.live(flow).sum(job => job.size)

  require fluid.is_valid(), fluid.fits(scale), fluid.has_fixed_weights

  claim (fluid.backlog_on(flow, scale) - items * scale.unit()).abs()
    <= fluid.largest * scale.unit() + fluid.slack() * scale.steps_in_tick

  lead_is_bounded(fluid, flow, scale)
  prove items * scale.unit() <= fluid.waiting(flow).sum(job => job.size) * scale.unit()

  backlogs_add_up(fluid, scale)
  slack_reaches_horizon(fluid, scale)
  prove fluid.has_fair_jobs(flow) and fluid.has_started(flow, fluid.horizon_at(scale).instant())
  prove items * scale.unit() >= 0 and fluid.largest * scale.unit() >= 0
  if fluid.share(flow) is some(share) {
    spec started = jobs_of(fluid.overdue.items(), flow) + share.current()
    prove fluid.waiting(flow) == started + share.unstarted
    counts_all_of_second(started, share.unstarted, fluid.gaps)
    prove items >= share.unstarted_size()
    prove items * scale.unit() >= share.unstarted_size() * scale.unit()
    prove share.unsent_size() * scale.unit() <= fluid.largest * scale.unit()
  }
}

proof fn counts_all_of_second(first: [Job], second: [Job], gaps: Set<Job>) {
  require every job in second { not gaps.has(job) }
  claim outside(first + second, gaps).sum(job => job.size) >= second.sum(job => job.size)

  prove outside(second, gaps) == second
}
