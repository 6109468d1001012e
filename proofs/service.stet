// Why the fluid serves its busy flows by weight, however many jobs finish on the way, and why a cut
// takes work from just one flow.

part of fluid

// The work that would be left for a flow at some instant, if no more arrived.
spec fn Fluid.backlog_at(self, flow: Flow, at: Instant) -> Int {
  share = @share(flow) else return 0
  max(
    0,
    share.finish.work_on(at.scale)
      - share.finish.weight * at.time
      + share.unstarted_size() * at.scale.unit(),
  )
}

spec fn Share.unstarted_size(self) -> Int { @unstarted.sum(job => job.size) }

// The size of a flow's waiting jobs, apart from the overdue ones.
spec fn Fluid.queued_size(self, flow: Flow) -> Int {
  if @share(flow) is some(share) { share.unsent_size() + share.unstarted_size() } else { 0 }
}

spec fn Fluid.waiting_total(self) -> Int {
  opaque
  @overdue_size() + @flows().sum(flow => @queued_size(flow))
}

// Whether this is a later point on the course that `before` was on.
spec fn Fluid.continues(self, before: Fluid<Flow>) -> Bool {
  opaque

  claim if identical(self, before) { result }

  @keeps_weights(before) and (@now is none or before.now is not none) and every at: Instant {
    if @fits(at.scale) { @continues_at(before, at) }
  }
}

spec fn Fluid.continues_at(self, before: Fluid<Flow>, at: Instant) -> Bool {
  before.fits(at.scale)
    and (@now is none or before.time_on(at.scale) <= @time_on(at.scale))
    and (@now is none
      or at.time < @time_on(at.scale)
      or every flow: Flow { @backlog_at(flow, at) == before.backlog_at(flow, at) })
}

// The same, except that one flow may have had some of its work taken away.
spec fn Fluid.continues_but(self, before: Fluid<Flow>, cut: Flow?) -> Bool {
  opaque
  @keeps_weights(before) and (@now is none or before.now is not none) and every at: Instant {
    if @fits(at.scale) { @continues_but_at(before, cut, at) }
  }
}

spec fn Fluid.continues_but_at(self, before: Fluid<Flow>, cut: Flow?, at: Instant) -> Bool {
  before.fits(at.scale)
    and (@now is none or before.time_on(at.scale) <= @time_on(at.scale))
    and (@now is none or at.time < @time_on(at.scale) or every flow: Flow {
      @backlog_at(flow, at) <= before.backlog_at(flow, at)
        and (cut == flow or @backlog_at(flow, at) == before.backlog_at(flow, at))
    })
}

proof fn nothing_need_be_cut<Flow: Key + Copy + Owned>(a: Fluid<Flow>, b: Fluid<Flow>, cut: Flow?) {
  about b.continues_but(a, cut)
  claim if b.continues(a) { b.continues_but(a, cut) }
}

proof fn continuing_after_a_cut<Flow: Key + Copy + Owned>(
  a: Fluid<Flow>,
  b: Fluid<Flow>,
  c: Fluid<Flow>,
  cut: Flow?,
) {
  require b.continues_but(a, cut), c.continues_but(b, cut)
  claim c.continues_but(a, cut)

  prove every at: Instant {
    if c.fits(at.scale) { c.continues_but_at(a, cut, at) }
  }
}

proof fn continuing<Flow: Key + Copy + Owned>(a: Fluid<Flow>, b: Fluid<Flow>, c: Fluid<Flow>) {
  about b.continues(a), c.continues(b)
  claim if b.continues(a) and c.continues(b) { c.continues(a) }
}

proof fn totals_move<Flow: Key + Copy + Owned>(
  before: Fluid<Flow>,
  after: Fluid<Flow>,
  flow: Flow,
) {
  require after.keeps_others(before, flow)
  claim after.waiting_total() - after.overdue_size() - after.queued_size(flow)
    == before.waiting_total() - before.overdue_size() - before.queued_size(flow)

  sum_but_one(
    after.flows(),
    before.flows(),
    flow,
    each => after.queued_size(each),
    each => before.queued_size(each),
  )
}

proof fn sending_continues<Flow: Key + Copy + Owned>(
  before: Fluid<Flow>,
  after: Fluid<Flow>,
  flow: Flow,
  size: Size,
) {
  require after.has_handed_over(before, flow, size)
  claim after.continues(before) and after.waiting_total() == before.waiting_total() - size

  totals_move(before, after, flow)
}

proof fn serving_continues<Flow: Key + Copy + Owned>(
  before: Fluid<Flow>,
  after: Fluid<Flow>,
  amount: Size,
) {
  require after.has_served(before, amount)
  claim after.continues(before) and after.waiting_total() == before.waiting_total()
}

proof fn finishing_continues<Flow: Key + Copy + Owned>(
  before: Fluid<Flow>,
  after: Fluid<Flow>,
  flow: Flow,
) {
  require after.has_finished(before, flow), before.is_balanced(0)
  claim after.continues(before) and after.waiting_total() == before.waiting_total()

  totals_move(before, after, flow)
  prove every at: Instant {
    if after.fits(at.scale) { after.continues_at(before, at) }
  } by {
    finishing_moves_time_on(before, after, flow, at.scale)
  }
}

proof fn finishing_moves_time_on<Flow: Key + Copy + Owned>(
  before: Fluid<Flow>,
  after: Fluid<Flow>,
  flow: Flow,
  scale: Scale,
) {
  require after.has_finished(before, flow), before.is_balanced(0), after.fits(scale)
  claim before.fits(scale)
  claim before.share(flow) is some(was) and was.finish.on(scale) <= before.time_on(scale)
  claim after.now is none or before.time_on(scale) <= after.time_on(scale)

  is_ready(before, 0)
  if before.share(flow) is some(was) and before.now is some(now) {
    virtual_time.order_in_steps(now, was.finish, scale)
  }
}

// Between calls, each busy flow has some work left, and all of it adds up to what's waiting.
proof fn backlogs_add_up<Flow: Key + Copy + Owned>(fluid: Fluid<Flow>, scale: Scale) {
  require fluid.is_valid(), fluid.fits(scale)
  claim every flow: Flow {
    fluid.backlog_on(flow, scale)
      == fluid.job_lead(flow, fluid.present(scale)) + fluid.queued_size(flow) * scale.unit()
  }

  claim every flow: Flow {
    (fluid.backlog_on(flow, scale) > 0) == (fluid.busy_weight(flow) > 0)
  }

  claim fluid.total_backlog(scale) == fluid.waiting_total() * scale.unit()

  spec at = fluid.present(scale)
  prove fluid.balances_at(at, 0)
  jobs_are_unfinished(fluid, scale)
  prove every flow: Flow {
    if fluid.share(flow) is some(share) {
      share.finish.work_on(scale) > share.finish.weight * at.time
        and share.unstarted_size() * scale.unit() >= 0
    }
  }

  sum_of_parts(
    fluid.flows(),
    scale.unit(),
    flow => fluid.backlog_on(flow, scale),
    flow => fluid.job_lead(flow, at),
    flow => fluid.queued_size(flow),
  )
}

proof fn adding_unstarted<Flow: Key + Copy + Owned>(
  fluid: Fluid<Flow>,
  flow: Flow,
  current: Fraction,
  backlog: Fraction,
) {
  require fluid.is_valid(),
    fluid.share(flow) is some(share)
      and backlog.equals(
        current.top() + share.unstarted_size() * current.bottom(),
        current.bottom(),
      )
      and every scale: Scale {
        if fluid.fits(scale) {
          current.equals(
            share.finish.weight * (share.finish.on(scale) - fluid.time_on(scale)),
            scale.unit(),
          )
        }
      }

  claim every scale: Scale {
    if fluid.fits(scale) { backlog.equals(fluid.backlog_on(flow, scale), scale.unit()) }
  } by {
    backlogs_add_up(fluid, scale)
    if fluid.share(flow) is some(share) {
      virtual_time.adding_whole_units(
        current,
        share.finish.weight * (share.finish.on(scale) - fluid.time_on(scale)),
        share.unstarted_size(),
        backlog,
        scale,
      )
    }
  }
}

proof fn releasing_shares_work<Flow: Key + Copy + Owned>(
  before: Fluid<Flow>,
  after: Fluid<Flow>,
  cut: Flow?,
  size: Int,
) {
  require before.is_valid(), after.is_valid(), after.continues_but(before, cut)
  require after.waiting_total() == before.waiting_total() - size
  require every flow: Flow {
    after.gaps_in(flow) == before.gaps_in(flow) - if cut == flow { 1 } else { 0 }
  }

  claim after.keeps_weights(before) and after.has_worked(before, size)

  prove every scale: Scale {
    if after.fits(scale) {
      before.fits(scale)
        and after.has_shared_by_weight(before, scale)
        and after.total_backlog(scale) == before.total_backlog(scale) - size * scale.unit()
    }
  } by {
    prove after.continues_but_at(before, cut, after.present(scale))
    backlogs_add_up(before, scale)
    backlogs_add_up(after, scale)
    sharing_by_weight(before, after, cut, scale)
  }
}

// Each flow gets its weight times the time that has passed, or else all that it had left.
proof fn sharing_by_weight<Flow: Key + Copy + Owned>(
  before: Fluid<Flow>,
  after: Fluid<Flow>,
  cut: Flow?,
  scale: Scale,
) {
  require before.is_valid(), after.is_valid(), after.continues_but(before, cut), after.fits(scale)
  require if cut is some(flow) { after.gaps_in(flow) < before.gaps_in(flow) }
  claim after.has_shared_by_weight(before, scale)

  spec passed = after.time_on(scale) - before.time_on(scale)
  prove after.continues_but_at(before, cut, after.present(scale))
  is_ready(after, 0)
  if after.now is not none {
    prove every flow: Flow {
      left = max(0, before.backlog_on(flow, scale) - before.busy_weight(flow) * passed)
      after.backlog_on(flow, scale) <= left
        and (cut == flow or after.backlog_on(flow, scale) == left)
    }
  }
}

pub proof fn busy_flows_have_work<Flow: Key + Copy + Owned>(
  fluid: Fluid<Flow>,
  flow: Flow,
  scale: Scale,
) {
  require fluid.is_valid(), fluid.fits(scale)
  claim (fluid.busy_weight(flow) > 0) == (fluid.backlog_on(flow, scale) > 0)

  backlogs_add_up(fluid, scale)
}

proof fn cutting_continues<Flow: Key + Copy + Owned>(
  before: Fluid<Flow>,
  whole: Fluid<Flow>,
  cut: Fluid<Flow>,
  after: Fluid<Flow>,
  flow: Flow,
  spare: Size,
) {
  require whole.continues(before), cut.has_cut(whole, flow, spare), after.continues(cut)
  claim after.continues_but(before, flow) and cut.waiting_total() == whole.waiting_total()

  totals_move(whole, cut, flow)

  continuing_after_a_cut(before, whole, cut, flow)
}

proof fn repaying_continues<Flow: Key + Copy + Owned>(
  before: Fluid<Flow>,
  after: Fluid<Flow>,
  part: VirtualTime,
  started_in: Int,
) {
  require after.has_repaid(before, part, started_in), before.is_balanced(0)
  claim after.continues(before) and after.waiting_total() == before.waiting_total()

  is_ready(before, 0)
  prove every at: Instant {
    if after.fits(at.scale) { after.continues_at(before, at) }
  } by {
    prove before.debts.fits(at.scale) and part.work_on(at.scale) >= 0
  }
}

proof fn shortening_only_cuts<Flow: Key + Copy + Owned>(
  before: Fluid<Flow>,
  after: Fluid<Flow>,
  flow: Flow,
  job: Job,
) {
  spec cut = (before.share(flow)?.unstarted.first()?.size else 0) - job.size

  require before.is_valid(), after.is_valid(), after.has_shortened(before, flow, job)
  require after.has_replaced_first(before, flow, job)

  claim after.has_only_cut(before, flow, cut)

  prove every each: Flow { after.waiting(each).size == before.waiting(each).size }

  totals_move(before, after, flow)

  prove after.queued_size(flow) == before.queued_size(flow) - cut
  prove every scale: Scale {
    if after.fits(scale) {
      after.total_backlog(scale) == before.total_backlog(scale) - cut * scale.unit()
        and every each: Flow {
          after.backlog_on(each, scale)
            == before.backlog_on(each, scale) - if each == flow { cut * scale.unit() } else { 0 }
        }
    }
  } by {
    backlogs_add_up(before, scale)
    backlogs_add_up(after, scale)
    prove every each: Flow {
      after.job_lead(each, after.present(scale)) == before.job_lead(each, before.present(scale))
    }
  }
}
