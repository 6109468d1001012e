// Why dropping a gap and repaying its debt keep the balance, and the bound on a lead.

part of fluid

proof fn dropping_removes_one<Flow: Key + Copy + Owned>(
  before: Fluid<Flow>,
  after: Fluid<Flow>,
  flow: Flow,
  job: Job,
  at: VirtualTime,
  span: VirtualTime,
) {
  require before.is_numbered(), after.has_dropped(before, flow, job, at, span)
  claim after.has_lost(before, flow, job) and after.is_numbered() and after.keeps_weights(before)
  claim before.waiting(flow).has(job)

  if before.share(flow) is some(was) {
    only_one_has(jobs_of(before.overdue.items(), flow), [job], was.unstarted, job)
  }

  losing_stays_numbered(before, after, flow, job)
}

proof fn dropping_keeps_balance<Flow: Key + Copy + Owned>(
  before: Fluid<Flow>,
  after: Fluid<Flow>,
  flow: Flow,
  job: Job,
  end: VirtualTime,
  span: VirtualTime,
) {
  require after.has_dropped(before, flow, job, end, span), before.is_valid()
  claim after.is_balanced(0)

  was = before.share(flow) else return
  weights_move(before, after, flow)
  ledger.adding_a_debt(before.debts, after.debts, was.started_in, span, job.size)
  prove every at: Instant {
    if after.fits(at.scale) { after.balances_at(at, 0) }
  } by {
    prove before.balances_at(at, 0)
    jobs_are_unfinished(before, at.scale)
    horizon_stays(before, after, end.on(at.scale), at.scale)
    prove span.work_on(at.scale) <= job.size * at.scale.unit()
    leads_move(before, after, flow, at)
  }
}

// At the horizon, the debt makes up for the job in each sum. Later, the sums are only smaller.
proof fn dropping_stays_fair<Flow: Key + Copy + Owned>(
  before: Fluid<Flow>,
  after: Fluid<Flow>,
  flow: Flow,
  job: Job,
  end: VirtualTime,
  span: VirtualTime,
) {
  require after.has_dropped(before, flow, job, end, span), before.is_valid()
  claim after.is_fair()

  was = before.share(flow) else return
  is_ready(before, 0)
  ledger.adding_a_debt(before.debts, after.debts, was.started_in, span, job.size)
  prove before.has_fair_jobs(flow) and before.busy_weight(flow) > 0
  prove every each: Flow { after.has_fair_jobs(each) } by { prove before.has_fair_jobs(each) }
  prove every at: Outlook {
    if after.is_ahead(at) { after.is_fair_at(at) }
  } by {
    spec first = Outlook { ..at, time: before.horizon(at.scale) }
    prove before.is_ahead(first) and before.is_fair_at(first)
    dropping_is_covered(before, after, flow, job, end, span, first)
    fair_stays_fair(after, first, at)
  }
}

proof fn dropping_is_covered<Flow: Key + Copy + Owned>(
  before: Fluid<Flow>,
  after: Fluid<Flow>,
  flow: Flow,
  job: Job,
  end: VirtualTime,
  span: VirtualTime,
  at: Outlook,
) {
  require after.has_dropped(before, flow, job, end, span), before.is_fair_at(at)
  require after.fits(at.scale), before.now is not none, before.now_fits(at.scale)
  require at.time == before.horizon(at.scale), at.until >= at.time
  claim after.is_fair_at(at)

  was = before.share(flow) else return
  share = after.share(flow) else return
  spec tick = before.tick(at.scale)
  horizon_is_near(before, at.scale)
  prove 0 <= at.time - end.on(at.scale) <= tick and before.largest * at.scale.unit() >= 0
  prove after.job_lead(flow, at.instant())
    == before.job_lead(flow, at.instant()) + span.work_on(at.scale)
  prove after.job_lead(flow, at.instant()) == span.weight * (share.finish.on(at.scale) - at.time)
  ledger.adding_cover(
    before.debts,
    after.debts,
    was.started_in,
    span,
    job.size,
    after.turns,
    at.end(),
    before.rounds(),
  )
  lasting_moves(before, after, flow, at)
  if before.has_fixed_weights or before.precision == :exact {
    prove before.has_started(flow, at.instant())
    prove -span.weight * tick <= after.job_lead(flow, at.instant()) <= 0
    prove share.finish.on(at.scale) <= at.time and after.lasting_lead(flow, at) == 0
    prove after.cover(at) >= before.cover(at) and after.exposure(at) <= before.exposure(at)
    prove every each: Flow { after.has_started(each, at.instant()) }
  }
}

proof fn dropping_keeps_items<Flow: Key + Copy + Owned>(
  before: Fluid<Flow>,
  ended: Fluid<Flow>,
  after: Fluid<Flow>,
  flow: Flow,
  job: Job,
) {
  require before.is_settled(), before.waiting(flow).has(job), before.gaps.has(job)
  require ended.has_removed(before, flow, job),
    identical(after, Fluid { ..ended, gaps: after.gaps })
  require every each: Job {
    after.gaps.has(each) == (before.gaps.has(each) and each != job)
  }

  claim after.is_settled() and after.keeps_weights(before)
  claim every each: Flow { after.live(each) == before.live(each) } by {
    same_gaps(after.waiting(each), before.gaps, after.gaps)
  }

  ticket_names_one(before, flow, job)
  changing_gaps(ended, after)
  filters_commute(before.waiting(flow), before.gaps, job.ticket)
  prove all_but(before.live(flow), job.ticket) == before.live(flow)
}

// Whether each sum that a debt is in is one in which the sender isn't ahead.
spec fn Fluid.may_repay(self, started_in: Int) -> Bool {
  opaque
  every at: Outlook {
    if @is_ahead(at) and @now is not none and @turns.outlasts(started_in, at.end()) {
      @has_sent_all_by(at)
    }
  }
}

proof fn due_debt_may_be_repaid<Flow: Key + Copy + Owned>(
  before: Fluid<Flow>,
  after: Fluid<Flow>,
  started_in: Int,
  due: Frozen<VirtualTime>?,
) {
  require before.is_valid(), identical(after, Fluid { ..before, turns: after.turns })
  require after.turns.has_added(before.turns, due)
  require identical(due, before.turns.last_finish(started_in))
  require if due is some(time) { before.can_wait_until(time.value) }
  claim after.may_repay(started_in)

  counting_stays_valid(before, after, due)
  head_finishes_first(after)
  prove every at: Outlook {
    if after.is_ahead(at) and after.now is not none and after.turns.outlasts(started_in, at.end()) {
      after.has_sent_all_by(at)
    }
  } by {
    horizon_is_near(after, at.scale)
    if due is some(time) and after.now is some(now) {
      virtual_time.later_has_more_steps(now, time.value, at.scale)
      prove after.overdue.items().size == 0
      if after.unreleased.head() is some(next) {
        virtual_time.later_has_more_steps(next.finish.value, time.value, at.scale)
        prove after.links(next.flow)
        soonest_outlasts(after, next.finish.value, at)
      }
    }
  }
}

proof fn repaying_keeps_balance<Flow: Key + Copy + Owned>(
  before: Fluid<Flow>,
  after: Fluid<Flow>,
  part: VirtualTime,
  started_in: Int,
) {
  require after.has_repaid(before, part, started_in), before.is_balanced(0)
  claim after.is_balanced(0)

  no_weight_no_lead(before)
  prove after.weight_sum() == before.weight_sum()
  prove every at: Instant {
    if after.fits(at.scale) { after.balances_at(at, 0) }
  } by {
    prove before.balances_at(at, 0)
    prove after.lead_sum(at) == before.lead_sum(at)
    prove after.overdue_size() * at.scale.unit() >= 0
    prove after.now is not none or after.lead_sum(at) == 0
  }
}

// This is like a send. Each sum that it changes was at most 0, and is now at most the part's size.
proof fn repaying_stays_fair<Flow: Key + Copy + Owned>(
  before: Fluid<Flow>,
  after: Fluid<Flow>,
  part: VirtualTime,
  started_in: Int,
) {
  require after.has_repaid(before, part, started_in),
    before.is_valid(),
    before.may_repay(started_in)
  claim after.is_fair()

  is_ready(before, 0)
  prove before.debts.is_within(before.largest, before.turns.count)
  if after.now is none {
    no_weight_no_lead(before)
    idle_is_fair(after)
    return
  }

  prove every each: Flow { after.has_fair_jobs(each) } by { prove before.has_fair_jobs(each) }
  prove every at: Outlook {
    if after.is_ahead(at) { after.is_fair_at(at) }
  } by {
    prove before.fits(at.scale) and before.debts.fits(at.scale)
    prove before.time_on(at.scale) <= after.time_on(at.scale)
    horizon_stays(before, after, before.time_on(at.scale), at.scale)
    prove before.is_fair_at(at) and after.lasting_sum(at) == before.lasting_sum(at)
    if before.turns.outlasts(started_in, at.end()) {
      nothing_lasting_is_ahead(before, at)
      ledger.cover_is_bounded(after.debts, after.turns, at.end(), before.rounds())
      prove after.exposure(at) <= part.work_on(at.scale)
    } else {
      prove after.cover(at) == before.cover(at)
    }
  }
}

proof fn repaying_continues<Flow: Key + Copy + Owned>(
  before: Fluid<Flow>,
  after: Fluid<Flow>,
  part: VirtualTime,
  started_in: Int,
) {
  require after.has_repaid(before, part, started_in), before.is_balanced(0)
  claim after.continues(before) and after.waiting_total() == before.waiting_total()

  is_ready(before, 0)
  prove every at: Instant {
    if after.fits(at.scale) { after.continues_at(before, at) }
  } by {
    prove before.debts.fits(at.scale) and part.work_on(at.scale) >= 0
  }
}
