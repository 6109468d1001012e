// Why the fluid has done as much work as the turns that have gone, plus what it still owes for
// dropped gaps. So what the sender is ahead by in some flows, it's behind by in the others and in
// the debts.

part of fluid

spec fn Share.unsent_size(self) -> Int { @unsent?.size else 0 }

// How far the sender is ahead of the fluid on a flow's current job, if the fluid is at this
// instant.
spec fn Fluid.job_lead(self, flow: Flow, at: Instant) -> Int {
  share = @share(flow) else return 0
  share.finish.work_on(at.scale)
    - share.finish.weight * at.time
    - share.unsent_size() * at.scale.unit()
}

spec fn Fluid.weight_sum(self) -> Int {
  opaque
  @flows().sum(flow => @busy_weight(flow))
}

spec fn Fluid.lead_sum(self, at: Instant) -> Int {
  opaque
  @flows().sum(flow => @job_lead(flow, at))
}

spec fn Fluid.overdue_size(self) -> Int { size_of(@overdue.items()) }

// What the sender is ahead by on the current jobs, it's behind by on the overdue ones and the
// debts. `unserved` is work that it has just been given, and that the fluid is about to do.
spec fn Fluid.is_balanced(self, unserved: Int) -> Bool {
  opaque
  @weight_sum() == @total_weight() and every at: Instant {
    if @fits(at.scale) { @balances_at(at, unserved) }
  }
}

spec fn Fluid.balances_at(self, at: Instant, unserved: Int) -> Bool {
  @times_fit(at.scale)
    and @lead_sum(at)
      == @work_on(at.scale)
        - @total_weight() * at.time
        + (@overdue_size() + unserved) * at.scale.unit()
        + @debts.total(at.scale)
}

spec fn Fluid.present(self, scale: Scale) -> Instant { Instant { scale, time: @time_on(scale) } }

proof fn weights_move<Flow: Key + Copy + Owned>(
  before: Fluid<Flow>,
  after: Fluid<Flow>,
  flow: Flow,
) {
  require after.keeps_others(before, flow)
  claim after.weight_sum() - after.busy_weight(flow)
    == before.weight_sum() - before.busy_weight(flow)

  sum_but_one(
    after.flows(),
    before.flows(),
    flow,
    each => after.busy_weight(each),
    each => before.busy_weight(each),
  )
}

proof fn leads_move<Flow: Key + Copy + Owned>(
  before: Fluid<Flow>,
  after: Fluid<Flow>,
  flow: Flow,
  at: Instant,
) {
  require after.keeps_others(before, flow)
  claim after.lead_sum(at) - after.job_lead(flow, at)
    == before.lead_sum(at) - before.job_lead(flow, at)

  sum_but_one(
    after.flows(),
    before.flows(),
    flow,
    each => after.job_lead(each, at),
    each => before.job_lead(each, at),
  )
}

// This leaves room in an i128 for another flow's weight.
const max_total_weight = i128(1) << 119

// What a step can rely on. The total covers each flow's weight, so there's a time while any flow is
// busy. There's also one while the fluid has work to do.
proof fn is_ready<Flow: Key + Copy + Owned>(fluid: Fluid<Flow>, unserved: Size) {
  require fluid.is_balanced(unserved)
  claim every flow: Flow { fluid.busy_weight(flow) <= fluid.total_weight() }
  claim fluid.total_weight() <= max_total_weight
  claim fluid.now is not none or unserved == 0
  claim every scale: Scale {
    if fluid.fits(scale) { fluid.times_fit(scale) }
  } by {
    prove fluid.balances_at(fluid.present(scale), unserved)
  }

  prove fluid.balances_at(fluid.present(fluid.grain), unserved)

  no_weight_no_lead(fluid)
  sum_bounds(fluid.flows(), flow => fluid.busy_weight(flow), 0, Int.max_value())
}

proof fn no_weight_no_lead<Flow: Key + Copy + Owned>(fluid: Fluid<Flow>) {
  claim every flow: Flow { fluid.busy_weight(flow) <= fluid.weight_sum() }
  claim if fluid.weight_sum() == 0 { fluid.flows().size == 0 }
}

// If a job is waiting and nothing is owed, then one is overdue, or the fluid is working on one
// that's waiting. Otherwise the sender would be ahead on every current job, and behind on none.
proof fn has_something_started<Flow: Key + Copy + Owned>(fluid: Fluid<Flow>) {
  require fluid.is_valid()
  claim if fluid.next() is none and not fluid.has_debts() {
    every flow: Flow { fluid.waiting(flow).size == 0 }
  }

  spec at = fluid.present(fluid.grain)
  if fluid.next() is none and not fluid.has_debts() {
    prove fluid.balances_at(at, 0)
    jobs_are_unfinished(fluid, at.scale)
    prove every flow in fluid.flows() { fluid.job_lead(flow, at) >= 1 } by {
      prove fluid.unreleased.get(flow) is none
      prove fluid.share(flow) is some(share) and share.unsent is none
    }

    sum_bounds_below(fluid.flows(), flow => fluid.job_lead(flow, at))
    prove fluid.flows().size == 0
  }
}

// By the same sum, the fluid has no work left once the sender has had every job.
proof fn is_idle_when_empty<Flow: Key + Copy + Owned>(fluid: Fluid<Flow>) {
  require fluid.is_valid(), not fluid.has_debts()
  require every flow: Flow { fluid.waiting(flow).size == 0 }
  claim fluid.is_idle()

  spec at = fluid.present(fluid.grain)
  if fluid.overdue.items().first() is some(late) { prove fluid.waiting(late.flow).size > 0 }
  prove fluid.balances_at(at, 0)
  jobs_are_unfinished(fluid, at.scale)
  prove every flow in fluid.flows() { fluid.job_lead(flow, at) >= 1 } by {
    prove fluid.waiting(flow).size == 0
  }

  sum_bounds_below(fluid.flows(), flow => fluid.job_lead(flow, at))
}

proof fn jobs_are_unfinished<Flow: Key + Copy + Owned>(fluid: Fluid<Flow>, scale: Scale) {
  require fluid.is_caught_up(), fluid.times_fit(scale), fluid.weight_sum() == fluid.total_weight()
  claim every flow: Flow {
    if fluid.share(flow) is some(share) { share.finish.on(scale) > fluid.time_on(scale) }
  } by {
    no_weight_no_lead(fluid)
    if fluid.share(flow) is some(share) and fluid.now is some(now) {
      virtual_time.order_in_steps(now, share.finish, scale)
    }
  }
}

proof fn idle_is_balanced<Flow: Key + Copy + Owned>(fluid: Fluid<Flow>) {
  require fluid.now is none, fluid.busy.is_empty(), fluid.overdue.items().size == 0
  require not fluid.has_debts()
  claim fluid.is_balanced(0) and fluid.is_caught_up()
}

proof fn appending_keeps_balance<Flow: Key + Copy + Owned>(
  before: Fluid<Flow>,
  after: Fluid<Flow>,
  flow: Flow,
  job: Job,
) {
  require after.has_appended(before, flow, job), before.is_balanced(0)
  claim after.is_balanced(0)
  claim if before.is_caught_up() { after.is_caught_up() }

  weights_move(before, after, flow)
  prove every at: Instant {
    if after.fits(at.scale) { after.balances_at(at, 0) }
  } by {
    prove before.balances_at(at, 0)
    leads_move(before, after, flow, at)
  }
}

proof fn waking_keeps_balance<Flow: Key + Copy + Owned>(
  before: Fluid<Flow>,
  after: Fluid<Flow>,
  flow: Flow,
  job: Job,
  start: VirtualTime,
) {
  require after.has_woken(before, flow, job, start), before.is_balanced(0)
  claim after.is_balanced(0)

  weights_move(before, after, flow)
  prove every at: Instant {
    if after.fits(at.scale) { after.balances_at(at, 0) }
  } by {
    prove before.balances_at(at, 0)
    leads_move(before, after, flow, at)
  }
}

proof fn reweighting_keeps_balance<Flow: Key + Copy + Owned>(
  before: Fluid<Flow>,
  after: Fluid<Flow>,
  flow: Flow,
  from: VirtualTime,
) {
  require after.has_reweighted(before, flow, from), before.is_balanced(0)
  claim after.is_balanced(0)

  weights_move(before, after, flow)
  prove every at: Instant {
    if after.fits(at.scale) { after.balances_at(at, 0) }
  } by {
    prove before.balances_at(at, 0)
    leads_move(before, after, flow, at)
  }
}

proof fn sending_keeps_balance<Flow: Key + Copy + Owned>(
  before: Fluid<Flow>,
  after: Fluid<Flow>,
  flow: Flow,
  size: Size,
) {
  require after.has_handed_over(before, flow, size), before.is_balanced(0)
  claim after.is_balanced(size)
  claim if before.is_caught_up() { after.is_caught_up() }

  weights_move(before, after, flow)
  prove every at: Instant {
    if after.fits(at.scale) { after.balances_at(at, size) }
  } by {
    prove before.balances_at(at, 0)
    leads_move(before, after, flow, at)
  }
}

proof fn serving_keeps_balance<Flow: Key + Copy + Owned>(
  before: Fluid<Flow>,
  after: Fluid<Flow>,
  amount: Size,
) {
  require after.has_served(before, amount), before.is_balanced(amount)
  claim after.is_balanced(0)

  prove after.weight_sum() == before.weight_sum()
  prove every at: Instant {
    if after.fits(at.scale) { after.balances_at(at, 0) }
  } by {
    prove before.balances_at(at, amount)
    prove after.lead_sum(at) == before.lead_sum(at)
  }
}

proof fn finishing_keeps_balance<Flow: Key + Copy + Owned>(
  before: Fluid<Flow>,
  after: Fluid<Flow>,
  flow: Flow,
) {
  require after.has_finished(before, flow), before.is_balanced(0)
  claim after.is_balanced(0)

  weights_move(before, after, flow)
  no_weight_no_lead(after)
  prove every at: Instant {
    if after.fits(at.scale) { after.balances_at(at, 0) }
  } by {
    prove before.balances_at(at, 0)
    leads_move(before, after, flow, at)
    if before.share(flow) is some(was) and before.now is some(now) {
      virtual_time.order_in_steps(now, was.finish, at.scale)
      prove after.overdue_size() == before.overdue_size() + was.unsent_size()
      prove was.finish.work_on(at.scale) <= was.finish.weight * before.time_on(at.scale)
      prove after.overdue_size() * at.scale.unit() >= 0
      prove after.now is not none or after.lead_sum(at) == 0
    }
  }
}

proof fn pausing_keeps_balance<Flow: Key + Copy + Owned>(before: Fluid<Flow>, after: Fluid<Flow>) {
  require after.has_paused(before), before.is_balanced(0), before.is_caught_up()
  claim after.is_balanced(0) and after.is_caught_up()

  prove after.weight_sum() == before.weight_sum()
  prove every at: Instant {
    if after.fits(at.scale) { after.balances_at(at, 0) }
  } by {
    prove before.balances_at(at, 0)
    prove after.lead_sum(at) == before.lead_sum(at)
  }
}

proof fn rewinding_keeps_balance<Flow: Key + Copy + Owned>(
  before: Fluid<Flow>,
  after: Fluid<Flow>,
  flow: Flow,
  job: Job,
) {
  require after.has_rewound(before, flow, job), before.is_balanced(0)
  claim after.is_balanced(0)

  weights_move(before, after, flow)
  prove every at: Instant {
    if after.fits(at.scale) { after.balances_at(at, 0) }
  } by {
    prove before.balances_at(at, 0)
    leads_move(before, after, flow, at)
  }
}

proof fn trimming_keeps_balance<Flow: Key + Copy + Owned>(
  before: Fluid<Flow>,
  after: Fluid<Flow>,
  flow: Flow,
  job: Job,
  gap: Job,
) {
  require after.has_trimmed(before, flow, job, gap), before.is_balanced(0)
  claim after.is_balanced(0)

  weights_move(before, after, flow)
  prove every at: Instant {
    if after.fits(at.scale) { after.balances_at(at, 0) }
  } by {
    prove before.balances_at(at, 0)
    leads_move(before, after, flow, at)
  }
}

proof fn cutting_keeps_balance<Flow: Key + Copy + Owned>(
  before: Fluid<Flow>,
  after: Fluid<Flow>,
  flow: Flow,
  size: Size,
  spare: Size,
) {
  require after.has_cut(before, flow, spare), before.is_balanced(size + spare)
  claim after.is_balanced(size)

  weights_move(before, after, flow)
  prove every at: Instant {
    if after.fits(at.scale) { after.balances_at(at, size) }
  } by {
    prove before.balances_at(at, size + spare)
    leads_move(before, after, flow, at)
  }
}

proof fn dropping_keeps_balance<Flow: Key + Copy + Owned>(
  before: Fluid<Flow>,
  after: Fluid<Flow>,
  flow: Flow,
  job: Job,
  end: VirtualTime,
  span: VirtualTime,
) {
  require after.has_dropped(before, flow, job, end, span), before.is_valid()
  claim after.is_balanced(0)

  was = before.share(flow) else return
  weights_move(before, after, flow)
  ledger.adding_a_debt(before.debts, after.debts, was.started_in, span, job.size)
  prove every at: Instant {
    if after.fits(at.scale) { after.balances_at(at, 0) }
  } by {
    prove before.balances_at(at, 0)
    jobs_are_unfinished(before, at.scale)
    horizon_stays(before, after, end.on(at.scale), at.scale)
    prove span.work_on(at.scale) <= job.size * at.scale.unit()
    leads_move(before, after, flow, at)
  }
}

proof fn repaying_keeps_balance<Flow: Key + Copy + Owned>(
  before: Fluid<Flow>,
  after: Fluid<Flow>,
  part: VirtualTime,
  started_in: Int,
) {
  require after.has_repaid(before, part, started_in), before.is_balanced(0)
  claim after.is_balanced(0)

  no_weight_no_lead(before)
  prove after.weight_sum() == before.weight_sum()
  prove every at: Instant {
    if after.fits(at.scale) { after.balances_at(at, 0) }
  } by {
    prove before.balances_at(at, 0)
    prove after.lead_sum(at) == before.lead_sum(at)
    prove after.overdue_size() * at.scale.unit() >= 0
    prove after.now is not none or after.lead_sum(at) == 0
  }
}
