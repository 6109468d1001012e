// Why the sender is never ahead by more than the largest job, on one flow or on all that outlast a
// time. leads.stet gets the bound on a lead from that.
//
// A flow is only ahead on its current job, so that half is easy. For the other, take any time
// that's still to come, and add up what the sender is ahead by on the current jobs that outlast it.
// That sum only grows when the sender is given such a job. It's only given one when it has had
// every job that finishes sooner, so the sum was at most 0, and is now at most that job's size. And
// a flow is behind by just what the others are ahead by.
//
// A waiting job is behind, so it lowers the sum. It's only counted once it has been overtaken by a
// turn that outlasts the time, so the sum doesn't grow if it's withdrawn before then, or trimmed.
// If it's dropped, its debt takes its place.

part of fluid

// The leads are taken at `time`, for the jobs that finish after `until`.
spec data Outlook { scale: Scale, time: Int, until: Int }

spec fn Outlook.instant(self) -> Instant { Instant { scale: @scale, time: @time } }

spec fn Outlook.end(self) -> Instant { Instant { scale: @scale, time: @until } }

// The time can go back when :bounded rounds, but never past a tick. This is a time that's not
// before the present, and that never goes back.
spec fn Fluid.horizon(self, scale: Scale) -> Int {
  opaque
  now = @now else return 0
  if @precision == :exact { now.on(scale) } else { now.tick_on(scale) + scale.steps_in_tick }
}

spec fn Fluid.is_ahead(self, at: Outlook) -> Bool {
  @fits(at.scale) and (@now is none or at.time >= @horizon(at.scale)) and at.until >= at.time
}

// A flow's part of that sum.
spec fn Fluid.lasting_lead(self, flow: Flow, at: Outlook) -> Int {
  if @share(flow) is some(share)
      and share.finish.on(at.scale) > at.until
      and (share.unsent is none or @turns.outlasts(share.started_in, at.end())) {
    @job_lead(flow, at.instant())
  } else {
    0
  }
}

spec fn Fluid.lasting_sum(self, at: Outlook) -> Int {
  opaque
  @flows().sum(flow => @lasting_lead(flow, at))
}

spec fn Fluid.rounds(self) -> Bool { @precision == :bounded }

// The most steps from a time that a change may count from to the horizon.
spec fn Fluid.tick(self, scale: Scale) -> Int { ledger.tick(scale, @rounds()) }

spec fn Fluid.cover(self, at: Outlook) -> Int { @debts.cover(@turns, at.end(), @rounds()) }

// The whole sum, with the debts.
spec fn Fluid.exposure(self, at: Outlook) -> Int { @lasting_sum(at) - @cover(at) }

spec fn Fluid.is_overdue(self, flow: Flow) -> Bool { jobs_of(@overdue.items(), flow).size > 0 }

spec fn Fluid.is_fair(self) -> Bool {
  opaque
  @debts.is_within(@largest, @turns.count)
    and (every flow: Flow { @has_fair_jobs(flow) })
    and every at: Outlook {
      if @is_ahead(at) { @is_fair_at(at) }
    }
}

// A flow's jobs are no larger than the largest, and only one that has been started can be a gap.
spec fn Fluid.has_fair_jobs(self, flow: Flow) -> Bool {
  share = @share(flow) else return true
  share.unsent_size() <= @largest
    and share.started_in <= @turns.count
    and every job in share.unstarted { job.size <= @largest and not @gaps.has(job) }
}

// Whether every current job and every debt has been overtaken by a turn that outlasts a time.
spec fn Fluid.is_overtaken(self, at: Outlook) -> Bool {
  @debts.is_overtaken(@turns, at.end()) and every flow: Flow {
    if @share(flow) is some(share) { @turns.outlasts(share.started_in, at.end()) }
  }
}

// Whether they have been by a turn with this finish.
spec fn Fluid.is_overtaken_by(self, finish: VirtualTime) -> Bool {
  every at: Outlook { at.until >= finish.on(at.scale) or @is_overtaken(at) }
}

// Whether the turn of a flow's next job has been counted, if it could put the sender ahead.
spec fn Fluid.has_counted(self, flow: Flow, size: Size) -> Bool {
  size == 0
    or @overdue.items().size > 0
    or (@share(flow) is some(share) and @is_overtaken_by(share.finish))
}

// Whether the sender has had every job that finishes by a time, and the sum counts all the others.
spec fn Fluid.has_sent_all_by(self, at: Outlook) -> Bool {
  @overdue.items().size == 0 and @is_overtaken(at) and @unsent_jobs_outlast(at)
}

spec fn Fluid.unsent_jobs_outlast(self, at: Outlook) -> Bool {
  every flow: Flow {
    if @share(flow) is some(share) and share.unsent is not none {
      share.finish.on(at.scale) > at.until
    }
  }
}

spec fn Fluid.is_fair_at(self, at: Outlook) -> Bool {
  opaque
  limit = @largest * at.scale.unit()
  (if @has_fixed_weights or @precision == :exact {
    every flow: Flow { @has_started(flow, at.instant()) }
  } else {
    true
  })
    and (not @has_fixed_weights
      or (@exposure(at) <= limit and every flow: Flow {
        if @is_overdue(flow) { @exposure(at) - @lasting_lead(flow, at) <= limit }
      }))
}

// Whether the fluid has no more left of a flow's current job than that job's size. The sender
// doesn't skip a flow's overdue jobs, so it isn't ahead on the current job of a flow that has any.
spec fn Fluid.has_started(self, flow: Flow, at: Instant) -> Bool {
  share = @share(flow) else return true
  is_sent = share.unsent is none and not @is_overdue(flow)
  @job_lead(flow, at) <= if is_sent { @largest * at.scale.unit() } else { 0 }
}

proof fn horizon_is_near<Flow: Key + Copy + Owned>(fluid: Fluid<Flow>, scale: Scale) {
  require fluid.now_fits(scale)
  claim 0
    <= fluid.horizon(scale) - fluid.time_on(scale)
    <= if fluid.precision == :exact { 0 } else { scale.steps_in_tick }

  if fluid.now is some(now) { virtual_time.tick_is_near(now, scale) }
}

// `from` is a time that a change may count from, so it's as far as the time can go back.
proof fn horizon_stays<Flow: Key + Copy + Owned>(
  before: Fluid<Flow>,
  after: Fluid<Flow>,
  from: Int,
  scale: Scale,
) {
  require before.now_fits(scale), after.now_fits(scale), after.precision == before.precision
  require before.may_change_at(from, scale)
  claim from <= before.time_on(scale)
  claim if before.now is not none and after.now is not none and from <= after.time_on(scale) {
    before.horizon(scale) <= after.horizon(scale)
  }

  if before.now is some(was) {
    virtual_time.tick_is_near(was, scale)
    if after.now is some(now) { virtual_time.ticks_are_apart(was, now, scale) }
  }
}

proof fn lasting_moves<Flow: Key + Copy + Owned>(
  before: Fluid<Flow>,
  after: Fluid<Flow>,
  flow: Flow,
  at: Outlook,
) {
  require after.keeps_others(before, flow), identical(after.turns, before.turns)
  claim after.lasting_sum(at) - after.lasting_lead(flow, at)
    == before.lasting_sum(at) - before.lasting_lead(flow, at)

  sum_but_one(
    after.flows(),
    before.flows(),
    flow,
    each => after.lasting_lead(each, at),
    each => before.lasting_lead(each, at),
  )
}

proof fn idle_is_fair<Flow: Key + Copy + Owned>(fluid: Fluid<Flow>) {
  require fluid.flows().size == 0, fluid.debts.is_within(fluid.largest, fluid.turns.count)
  claim fluid.is_fair()
}

proof fn appending_stays_fair<Flow: Key + Copy + Owned>(
  before: Fluid<Flow>,
  after: Fluid<Flow>,
  flow: Flow,
  job: Job,
) {
  require after.has_appended(before, flow, job), before.is_fair(), not before.gaps.has(job)
  claim after.is_fair()

  prove every each: Flow { after.has_fair_jobs(each) } by { prove before.has_fair_jobs(each) }
  prove every at: Outlook {
    if after.is_ahead(at) { after.is_fair_at(at) }
  } by {
    prove before.is_fair_at(at)
      and before.largest * at.scale.unit() <= after.largest * at.scale.unit()
    lasting_moves(before, after, flow, at)
  }
}

proof fn waking_stays_fair<Flow: Key + Copy + Owned>(
  before: Fluid<Flow>,
  after: Fluid<Flow>,
  flow: Flow,
  job: Job,
  start: VirtualTime,
) {
  require after.has_woken(before, flow, job, start), before.is_fair(), before.is_balanced(0)
  claim after.is_fair()

  prove every each: Flow { after.has_fair_jobs(each) } by { prove before.has_fair_jobs(each) }
  prove every at: Outlook {
    if after.is_ahead(at) { after.is_fair_at(at) }
  } by {
    spec from = start.on(at.scale)
    horizon_stays(before, after, from, at.scale)
    horizon_is_near(after, at.scale)

    // The new time is a weighted mean of the old one and the flow's start.
    mean_is_no_less(
      before.total_weight(),
      before.time_on(at.scale),
      start.weight,
      from,
      after.time_on(at.scale),
    )
    prove after.job_lead(flow, at.instant()) == start.weight * (from - at.time)
    prove after.job_lead(flow, at.instant()) <= 0
    prove after.lasting_lead(flow, at) == 0

    // An idle fluid keeps nothing of its past, so the bound starts again.
    if before.is_idle() {
      no_weight_no_lead(before)
      prove every each: Flow { each == flow or after.share(each) is none }
      prove every each: Flow { after.lasting_lead(each, at) == 0 }
      prove after.lasting_sum(at) == 0 and after.largest * at.scale.unit() >= 0
    } else {
      prove before.is_fair_at(at)
        and before.largest * at.scale.unit() <= after.largest * at.scale.unit()
      lasting_moves(before, after, flow, at)
    }
  }
}

proof fn reweighting_stays_fair<Flow: Key + Copy + Owned>(
  before: Fluid<Flow>,
  after: Fluid<Flow>,
  flow: Flow,
  from: VirtualTime,
) {
  require after.has_reweighted(before, flow, from),
    before.is_fair(),
    before.is_balanced(0),
    after.is_balanced(0)
  claim after.is_fair()

  is_ready(before, 0)
  prove every each: Flow { after.has_fair_jobs(each) } by { prove before.has_fair_jobs(each) }
  prove every at: Outlook {
    if after.is_ahead(at) { after.is_fair_at(at) }
  } by {
    if after.precision == :exact {
      spec present = before.present(at.scale)
      prove after.work_on(at.scale) == after.total_weight() * present.time
      prove after.time_on(at.scale) == present.time
      horizon_is_near(after, at.scale)
      prove before.is_fair_at(Outlook { ..at, time: present.time }) and before.is_fair_at(at)
      prove before.has_started(flow, present)
      prove after.has_started(flow, at.instant())
    }
  }
}

proof fn sending_stays_fair<Flow: Key + Copy + Owned>(
  before: Fluid<Flow>,
  after: Fluid<Flow>,
  flow: Flow,
  size: Size,
) {
  require after.has_handed_over(before, flow, size),
    before.is_valid(),
    before.has_counted(flow, size)
  claim after.is_fair()

  prove every each: Flow {
    if after.is_overdue(each) { before.is_overdue(each) }
  }

  prove every each: Flow { after.has_fair_jobs(each) } by { prove before.has_fair_jobs(each) }
  prove every at: Outlook {
    if after.is_ahead(at) { after.is_fair_at(at) }
  } by {
    prove before.is_fair_at(at)
    lasting_moves(before, after, flow, at)
    if before.overdue.items().size == 0 and before.share(flow) is some(was) {
      is_ready(before, 0)
      prove before.has_fair_jobs(flow) and before.busy_weight(flow) > 0
      prove size * at.scale.unit() <= after.largest * at.scale.unit()
      if was.finish.on(at.scale) > at.until and before.has_fixed_weights {
        prove before.has_started(flow, at.instant()) and size > 0
        soonest_outlasts(before, was.finish, at)
        nothing_lasting_is_ahead(before, at)
        ledger.cover_is_bounded(before.debts, before.turns, at.end(), before.rounds())
      }
    }
  }
}

proof fn soonest_outlasts<Flow: Key + Copy + Owned>(
  fluid: Fluid<Flow>,
  finish: VirtualTime,
  at: Outlook,
) {
  require fluid.is_soonest(finish), finish.on(at.scale) > at.until
  claim fluid.unsent_jobs_outlast(at)

  prove every flow: Flow {
    if fluid.share(flow) is some(share) and share.unsent is not none {
      share.finish.on(at.scale) > at.until
    }
  } by {
    if fluid.share(flow) is some(share) {
      virtual_time.later_has_more_steps(share.finish, finish, at.scale)
    }
  }
}

// If the sender has had every job that finishes by some time, then it's only ahead on the rest by
// what's owed.
proof fn nothing_lasting_is_ahead<Flow: Key + Copy + Owned>(fluid: Fluid<Flow>, at: Outlook) {
  require fluid.is_valid(), fluid.is_ahead(at), fluid.now is not none, fluid.has_sent_all_by(at)
  claim fluid.lasting_sum(at) <= fluid.debts.total(at.scale)

  spec present = fluid.present(at.scale)
  is_ready(fluid, 0)
  horizon_is_near(fluid, at.scale)
  jobs_are_unfinished(fluid, at.scale)
  prove fluid.balances_at(present, 0) and present.time <= at.time

  sum_le(fluid.flows(), flow => fluid.lasting_lead(flow, at), flow => fluid.job_lead(flow, present))
}

proof fn serving_stays_fair<Flow: Key + Copy + Owned>(
  before: Fluid<Flow>,
  after: Fluid<Flow>,
  amount: Size,
) {
  require after.has_served(before, amount), before.is_fair(), before.is_balanced(amount)
  require after.keeps_record(before, 0)
  claim after.is_fair()

  is_ready(before, amount)
  prove every each: Flow { after.has_fair_jobs(each) } by { prove before.has_fair_jobs(each) }
  prove every at: Outlook {
    if after.is_ahead(at) { after.is_fair_at(at) }
  } by {
    prove before.fits(at.scale) and before.time_on(at.scale) <= after.time_on(at.scale)
    horizon_stays(before, after, before.time_on(at.scale), at.scale)
    prove before.is_fair_at(at) and after.lasting_sum(at) == before.lasting_sum(at)
  }
}

proof fn finishing_stays_fair<Flow: Key + Copy + Owned>(
  before: Fluid<Flow>,
  after: Fluid<Flow>,
  flow: Flow,
) {
  require after.has_finished(before, flow),
    before.is_fair(),
    before.is_balanced(0),
    after.is_balanced(0)
  claim after.is_fair()

  if after.now is none {
    no_weight_no_lead(after)
    idle_is_fair(after)
    return
  }

  prove every each: Flow {
    each == flow or after.is_overdue(each) == before.is_overdue(each)
  }

  prove every each: Flow { after.has_fair_jobs(each) } by { prove before.has_fair_jobs(each) }
  prove every at: Outlook {
    if after.is_ahead(at) { after.is_fair_at(at) }
  } by {
    finishing_moves_time_on(before, after, flow, at.scale)
    horizon_stays(before, after, before.time_on(at.scale), at.scale)
    horizon_is_near(after, at.scale)
    prove before.is_fair_at(at) and before.lasting_lead(flow, at) == 0
    prove after.job_lead(flow, at.instant()) <= 0
    lasting_moves(before, after, flow, at)
  }
}

// Counting a turn adds jobs to the sum, but the sender isn't ahead on any of them.
proof fn pausing_stays_fair<Flow: Key + Copy + Owned>(before: Fluid<Flow>, after: Fluid<Flow>) {
  require after.has_paused(before), before.is_fair(), after.turns.follows(before.turns)
  require after.largest == before.largest, after.has_fixed_weights == before.has_fixed_weights
  require every flow: Flow {
    after.has_fair_jobs(flow)
      and (not after.is_overdue(flow) or before.is_overdue(flow) or before.share(flow) is none)
  }

  claim after.is_fair()

  prove every at: Outlook {
    if after.is_ahead(at) { after.is_fair_at(at) }
  } by {
    prove before.is_ahead(at)
    prove before.is_fair_at(at) and before.largest * at.scale.unit() >= 0
    if before.has_fixed_weights or before.precision == :exact {
      prove every flow: Flow { after.has_started(flow, at.instant()) }
    }

    ledger.cover_grows(after.debts, before.turns, after.turns, at.end(), before.rounds())
    if before.has_fixed_weights { lasting_falls(before, after, at, at) }
  }
}

proof fn lasting_falls<Flow: Key + Copy + Owned>(
  before: Fluid<Flow>,
  after: Fluid<Flow>,
  was: Outlook,
  at: Outlook,
) {
  require after.flows() == before.flows()
  require every flow: Flow {
    after.lasting_lead(flow, at) <= before.lasting_lead(flow, was)
  }

  claim after.lasting_sum(at) <= before.lasting_sum(was)
  claim every flow: Flow {
    after.lasting_sum(at) - after.lasting_lead(flow, at)
      <= before.lasting_sum(was) - before.lasting_lead(flow, was)
  } by {
    sum_of_rest(before.flows(), flow, each => after.lasting_lead(each, at))
    sum_of_rest(before.flows(), flow, each => before.lasting_lead(each, was))
    sum_le(
      before.flows().filter(k => k != flow),
      each => after.lasting_lead(each, at),
      each => before.lasting_lead(each, was),
    )
  }
}

// Each lead only falls as the time goes on.
proof fn fair_stays_fair<Flow: Key + Copy + Owned>(fluid: Fluid<Flow>, was: Outlook, at: Outlook) {
  require fluid.is_fair_at(was), at.scale == was.scale, at.until == was.until, at.time >= was.time
  claim fluid.is_fair_at(at)

  prove every flow: Flow {
    fluid.job_lead(flow, at.instant()) <= fluid.job_lead(flow, was.instant())
  }

  lasting_falls(fluid, fluid, was, at)
}

proof fn counting_stays_valid<Flow: Key + Copy + Owned>(
  before: Fluid<Flow>,
  after: Fluid<Flow>,
  finish: Frozen<VirtualTime>?,
) {
  require before.is_valid(), identical(after, Fluid { ..before, turns: after.turns })
  require after.turns.has_added(before.turns, finish)
  claim after.is_valid() and after.next() == before.next()
  claim if finish is some(end) { after.is_overtaken_by(end.value) }
  claim after.continues(before) and after.waiting_total() == before.waiting_total()
  claim every flow: Flow { after.waiting(flow) == before.waiting(flow) }

  keeps_all_shares(before, after)
  keeps_numbering(before, after)
  pausing_keeps_balance(before, after)
  pausing_stays_fair(before, after)
  if finish is some(end) {
    prove after.is_overtaken_by(end.value) by {
      prove every at: Outlook {
        if at.until < end.on(at.scale) { after.is_overtaken(at) }
      } by {
        ledger.a_turn_overtakes_all(
          after.debts,
          before.largest,
          before.turns.count,
          after.turns,
          at.end(),
        )
      }
    }
  }
}

// The job wasn't in the sum, and what's left of it has finished by the horizon.
proof fn rewinding_stays_fair<Flow: Key + Copy + Owned>(
  before: Fluid<Flow>,
  after: Fluid<Flow>,
  flow: Flow,
  job: Job,
) {
  require after.has_rewound(before, flow, job), before.is_fair()
  claim after.is_fair()

  prove every each: Flow { after.has_fair_jobs(each) } by { prove before.has_fair_jobs(each) }
  prove every at: Outlook {
    if after.is_ahead(at) { after.is_fair_at(at) }
  } by {
    prove before.is_fair_at(at) and before.largest * at.scale.unit() >= 0
    prove after.job_lead(flow, at.instant()) == before.job_lead(flow, at.instant())
    if before.has_fixed_weights or before.precision == :exact {
      prove before.has_started(flow, at.instant()) and after.job_lead(flow, at.instant()) <= 0
      prove before.lasting_lead(flow, at) == 0 and after.lasting_lead(flow, at) == 0
      prove every each: Flow { after.has_started(each, at.instant()) }
    }

    lasting_moves(before, after, flow, at)
  }
}

// The gap is as far behind as the job was, and it's in each sum that the job was in.
proof fn trimming_stays_fair<Flow: Key + Copy + Owned>(
  before: Fluid<Flow>,
  after: Fluid<Flow>,
  flow: Flow,
  job: Job,
  gap: Job,
) {
  require after.has_trimmed(before, flow, job, gap), before.is_valid()
  claim after.is_fair()

  ticket_names_one(before, flow, job)
  prove every each: Flow { after.has_fair_jobs(each) }

  prove every at: Outlook {
    if after.is_ahead(at) { after.is_fair_at(at) }
  } by {
    prove before.is_fair_at(at)
    prove after.job_lead(flow, at.instant()) == before.job_lead(flow, at.instant())
    prove after.lasting_lead(flow, at) == before.lasting_lead(flow, at)
    lasting_moves(before, after, flow, at)
  }
}

// The sender is only less far ahead.
proof fn cutting_stays_fair<Flow: Key + Copy + Owned>(
  before: Fluid<Flow>,
  after: Fluid<Flow>,
  flow: Flow,
  spare: Size,
) {
  require after.has_cut(before, flow, spare), before.is_fair()
  claim after.is_fair()

  prove every each: Flow { after.has_fair_jobs(each) } by { prove before.has_fair_jobs(each) }
  prove every at: Outlook {
    if after.is_ahead(at) { after.is_fair_at(at) }
  } by {
    prove before.is_fair_at(at) and spare * at.scale.unit() >= 0
    prove after.job_lead(flow, at.instant()) <= before.job_lead(flow, at.instant())
    prove after.lasting_lead(flow, at) <= before.lasting_lead(flow, at)
    lasting_moves(before, after, flow, at)
  }
}

// At the horizon, the debt makes up for the job in each sum. Later, the sums are only smaller.
proof fn dropping_stays_fair<Flow: Key + Copy + Owned>(
  before: Fluid<Flow>,
  after: Fluid<Flow>,
  flow: Flow,
  job: Job,
  end: VirtualTime,
  span: VirtualTime,
) {
  require after.has_dropped(before, flow, job, end, span), before.is_valid()
  claim after.is_fair()

  was = before.share(flow) else return
  is_ready(before, 0)
  ledger.adding_a_debt(before.debts, after.debts, was.started_in, span, job.size)
  prove before.has_fair_jobs(flow) and before.busy_weight(flow) > 0
  prove every each: Flow { after.has_fair_jobs(each) } by { prove before.has_fair_jobs(each) }
  prove every at: Outlook {
    if after.is_ahead(at) { after.is_fair_at(at) }
  } by {
    spec first = Outlook { ..at, time: before.horizon(at.scale) }
    prove before.is_ahead(first) and before.is_fair_at(first)
    dropping_is_covered(before, after, flow, job, end, span, first)
    fair_stays_fair(after, first, at)
  }
}

proof fn dropping_is_covered<Flow: Key + Copy + Owned>(
  before: Fluid<Flow>,
  after: Fluid<Flow>,
  flow: Flow,
  job: Job,
  end: VirtualTime,
  span: VirtualTime,
  at: Outlook,
) {
  require after.has_dropped(before, flow, job, end, span), before.is_fair_at(at)
  require after.fits(at.scale), before.now is not none, before.now_fits(at.scale)
  require at.time == before.horizon(at.scale), at.until >= at.time
  claim after.is_fair_at(at)

  was = before.share(flow) else return
  share = after.share(flow) else return
  spec tick = before.tick(at.scale)
  horizon_is_near(before, at.scale)
  prove 0 <= at.time - end.on(at.scale) <= tick and before.largest * at.scale.unit() >= 0
  prove after.job_lead(flow, at.instant())
    == before.job_lead(flow, at.instant()) + span.work_on(at.scale)
  prove after.job_lead(flow, at.instant()) == span.weight * (share.finish.on(at.scale) - at.time)
  ledger.adding_cover(
    before.debts,
    after.debts,
    was.started_in,
    span,
    job.size,
    after.turns,
    at.end(),
    before.rounds(),
  )
  lasting_moves(before, after, flow, at)
  if before.has_fixed_weights or before.precision == :exact {
    prove before.has_started(flow, at.instant())
    prove -span.weight * tick <= after.job_lead(flow, at.instant()) <= 0
    prove share.finish.on(at.scale) <= at.time and after.lasting_lead(flow, at) == 0
    prove after.cover(at) >= before.cover(at) and after.exposure(at) <= before.exposure(at)
    prove every each: Flow { after.has_started(each, at.instant()) }
  }
}

// Whether each sum that a debt is in is one in which the sender isn't ahead.
spec fn Fluid.may_repay(self, started_in: Int) -> Bool {
  opaque
  every at: Outlook {
    if @is_ahead(at) and @now is not none and @turns.outlasts(started_in, at.end()) {
      @has_sent_all_by(at)
    }
  }
}

proof fn due_debt_may_be_repaid<Flow: Key + Copy + Owned>(
  before: Fluid<Flow>,
  after: Fluid<Flow>,
  started_in: Int,
  due: Frozen<VirtualTime>?,
) {
  require before.is_valid(), identical(after, Fluid { ..before, turns: after.turns })
  require after.turns.has_added(before.turns, due)
  require identical(due, before.turns.last_finish(started_in))
  require if due is some(time) { before.can_wait_until(time.value) }
  claim after.may_repay(started_in)

  counting_stays_valid(before, after, due)
  head_finishes_first(after)
  prove every at: Outlook {
    if after.is_ahead(at) and after.now is not none and after.turns.outlasts(started_in, at.end()) {
      after.has_sent_all_by(at)
    }
  } by {
    horizon_is_near(after, at.scale)
    if due is some(time) and after.now is some(now) {
      virtual_time.later_has_more_steps(now, time.value, at.scale)
      prove after.overdue.items().size == 0
      if after.unreleased.head() is some(next) {
        virtual_time.later_has_more_steps(next.finish.value, time.value, at.scale)
        prove after.links(next.flow)
        soonest_outlasts(after, next.finish.value, at)
      }
    }
  }
}

// This is like a send. Each sum that it changes was at most 0, and is now at most the part's size.
proof fn repaying_stays_fair<Flow: Key + Copy + Owned>(
  before: Fluid<Flow>,
  after: Fluid<Flow>,
  part: VirtualTime,
  started_in: Int,
) {
  require after.has_repaid(before, part, started_in),
    before.is_valid(),
    before.may_repay(started_in)
  claim after.is_fair()

  is_ready(before, 0)
  prove before.debts.is_within(before.largest, before.turns.count)
  if after.now is none {
    no_weight_no_lead(before)
    idle_is_fair(after)
    return
  }

  prove every each: Flow { after.has_fair_jobs(each) } by { prove before.has_fair_jobs(each) }
  prove every at: Outlook {
    if after.is_ahead(at) { after.is_fair_at(at) }
  } by {
    prove before.fits(at.scale) and before.debts.fits(at.scale)
    prove before.time_on(at.scale) <= after.time_on(at.scale)
    horizon_stays(before, after, before.time_on(at.scale), at.scale)
    prove before.is_fair_at(at) and after.lasting_sum(at) == before.lasting_sum(at)
    if before.turns.outlasts(started_in, at.end()) {
      nothing_lasting_is_ahead(before, at)
      ledger.cover_is_bounded(after.debts, after.turns, at.end(), before.rounds())
      prove after.exposure(at) <= part.work_on(at.scale)
    } else {
      prove after.cover(at) == before.cover(at)
    }
  }
}
