// Why a withdrawal takes away one item and no other, and why a gap is never shown to the sender.

part of fluid

// Whether a job has gone without leaving a gap.
spec fn Fluid.has_removed(self, before: Fluid<Flow>, flow: Flow, job: Job) -> Bool {
  @is_valid()
    and @keeps_weights(before)
    and identical(@gaps, before.gaps)
    and @has_lost(before, flow, job)
}

spec fn Fluid.has_lost(self, before: Fluid<Flow>, flow: Flow, job: Job) -> Bool {
  @waiting(flow) == all_but(before.waiting(flow), job.ticket)
    and every other: Flow { other == flow or @waiting(other) == before.waiting(other) }
}

spec fn Share.current(self) -> List<Job> {
  if @unsent is some(job) { [job] } else { [] }
}

proof fn losing_stays_numbered<Flow: Key + Copy + Owned>(
  before: Fluid<Flow>,
  after: Fluid<Flow>,
  flow: Flow,
  job: Job,
) {
  require before.is_numbered(), after.next_ticket == before.next_ticket
  require after.has_lost(before, flow, job)
  claim after.is_numbered()
}

proof fn unqueuing_removes_one<Flow: Key + Copy + Owned>(
  before: Fluid<Flow>,
  after: Fluid<Flow>,
  flow: Flow,
  job: Job,
) {
  require before.is_valid(), after.is_linked(), after.has_unqueued(before, flow, job)
  require before.waiting(flow).has(job), after.next_ticket == before.next_ticket
  claim after.has_removed(before, flow, job)

  if before.share(flow) is some(was) {
    only_one_has(jobs_of(before.overdue.items(), flow), was.current(), was.unstarted, job)
  }

  losing_stays_numbered(before, after, flow, job)
  prove every each: Flow { after.has_fair_jobs(each) } by { prove before.has_fair_jobs(each) }
  pausing_keeps_balance(before, after)
  pausing_stays_fair(before, after)
}

proof fn rewinding_removes_one<Flow: Key + Copy + Owned>(
  before: Fluid<Flow>,
  after: Fluid<Flow>,
  flow: Flow,
  job: Job,
) {
  require before.is_numbered(), after.has_rewound(before, flow, job)
  require after.next_ticket == before.next_ticket
  claim after.has_lost(before, flow, job) and after.is_numbered() and after.keeps_weights(before)

  if before.share(flow) is some(was) {
    only_one_has(jobs_of(before.overdue.items(), flow), [job], was.unstarted, job)
  }

  losing_stays_numbered(before, after, flow, job)
}

proof fn withdrawing_zero_sized_removes_one<Flow: Key + Copy + Owned>(
  before: Fluid<Flow>,
  after: Fluid<Flow>,
  flow: Flow,
  job: Job,
) {
  require before.is_valid(), before.waiting(flow).has(job), job.size == 0
  require identical(after, Fluid { ..before, overdue: after.overdue })
  require overdue.has_lost(after.overdue.items(), before.overdue.items(), job.ticket)
  claim after.has_removed(before, flow, job)

  spec items = before.overdue.items()
  ticket_names_one(before, flow, job)
  overdue_jobs_wait(before)
  overdue.each_is_its_flows(items)
  keeps_all_shares(before, after)
  prove jobs_of(items, flow).has(job) and after.overdue_size() == before.overdue_size()
  if before.share(flow) is some(was) {
    only_one_has(jobs_of(items, flow), was.current(), was.unstarted, job)
  }

  prove every other: Flow {
    other == flow or jobs_of(after.overdue.items(), other) == jobs_of(items, other)
  } by {
    prove every each in jobs_of(items, other) { before.waiting(other).has(each) }
  }

  losing_stays_numbered(before, after, flow, job)
  prove every each: Flow { after.has_fair_jobs(each) } by { prove before.has_fair_jobs(each) }
  pausing_keeps_balance(before, after)
  pausing_stays_fair(before, after)
}

proof fn removing_keeps_gaps<Flow: Key + Copy + Owned>(
  before: Fluid<Flow>,
  after: Fluid<Flow>,
  flow: Flow,
  job: Job,
) {
  require before.is_valid(), before.has_real_gaps(), before.live(flow).has(job)
  require after.has_removed(before, flow, job)
  claim after.has_real_gaps() and after.live(flow) == all_but(before.live(flow), job.ticket)
  claim every other: Flow { other == flow or after.live(other) == before.live(other) }

  filters_commute(before.waiting(flow), before.gaps, job.ticket)
}

proof fn filters_commute(jobs: [Job], gaps: Set<Job>, ticket: Int) {
  claim outside(all_but(jobs, ticket), gaps) == all_but(outside(jobs, gaps), ticket)
}

proof fn one_more_gap(jobs: [Job], before: Set<Job>, after: Set<Job>, gap: Job) {
  require every job in jobs {
    after.has(job) == (before.has(job) or job.ticket == gap.ticket)
  }

  claim outside(jobs, after) == all_but(outside(jobs, before), gap.ticket)
}

proof fn same_gaps(jobs: [Job], before: Set<Job>, after: Set<Job>) {
  require every job in jobs { after.has(job) == before.has(job) }
  claim outside(jobs, after) == outside(jobs, before)
}

// The other proofs only need to know that no gap is unstarted.
proof fn changing_gaps<Flow: Key + Copy + Owned>(before: Fluid<Flow>, after: Fluid<Flow>) {
  require before.is_valid(), identical(after, Fluid { ..before, gaps: after.gaps })
  require every flow: Flow {
    if before.share(flow) is some(share) {
      every job in share.unstarted { before.gaps.has(job) or not after.gaps.has(job) }
    }
  }

  claim after.is_valid() and after.continues(before)
  claim after.waiting_total() == before.waiting_total()
  claim every flow: Flow { after.waiting(flow) == before.waiting(flow) }

  keeps_numbering(before, after)
  pausing_keeps_balance(before, after)
  pausing_stays_fair(before, after)
}

proof fn noting_a_gap<Flow: Key + Copy + Owned>(
  before: Fluid<Flow>,
  after: Fluid<Flow>,
  flow: Flow,
  job: Job,
) {
  require before.is_valid(), before.has_real_gaps(), before.waiting(flow).has(job)
  require not (before.share(flow) is some(share) and share.unstarted.has(job))
  require identical(after, Fluid { ..before, gaps: after.gaps })
  require every each: Job {
    after.gaps.has(each) == (before.gaps.has(each) or each == job)
  }

  claim after.is_valid() and after.has_real_gaps() and after.keeps_weights(before)
  claim after.live(flow) == all_but(before.live(flow), job.ticket)
  claim every other: Flow { other == flow or after.live(other) == before.live(other) } by {
    if other != flow { same_gaps(before.waiting(other), before.gaps, after.gaps) }
  }

  ticket_names_one(before, flow, job)

  changing_gaps(before, after)
  one_more_gap(before.waiting(flow), before.gaps, after.gaps, job)
}

// The job that's next is its flow's first, and after it has been sent it isn't waiting anywhere.
proof fn sending_takes_next<Flow: Key + Copy + Owned>(
  before: Fluid<Flow>,
  after: Fluid<Flow>,
  flow: Flow,
  job: Job,
) {
  require before.is_valid(), before.next() == flow, before.next_job() == job
  require after.has_sent(before, flow)
  claim before.waiting(flow) == [job] + after.waiting(flow)
  claim every each: Flow {
    not after.waiting(each).has(job)
      and every other in before.waiting(each) { other == job or after.waiting(each).has(other) }
  }
}

proof fn next_is_first<Flow: Key + Copy + Owned>(fluid: Fluid<Flow>) {
  require fluid.is_linked()
  claim if fluid.next() is some(flow) {
    fluid.next_job() is some(job) and fluid.waiting(flow).first() == job
  } else {
    fluid.next_job() is none
  }

  head_finishes_first(fluid)
}

proof fn passing_keeps_items<Flow: Key + Copy + Owned>(
  before: Fluid<Flow>,
  released: Fluid<Flow>,
  after: Fluid<Flow>,
  job: Job,
) {
  require before.is_valid(), before.has_real_gaps(), before.next_job() == job, before.gaps.has(job)
  require released.has_released(before), released.continues_but(before, before.next())
  require identical(released.gaps, before.gaps)
  require identical(after, Fluid { ..released, gaps: after.gaps })
  require every each: Job {
    after.gaps.has(each) == (before.gaps.has(each) and each != job)
  }

  claim after.is_settled() and after.continues_but(before, before.next())
  claim before.next() is some(flow) and after.has_sent(before, flow)
  claim after.waiting_total() == before.waiting_total() - job.size
  claim every flow: Flow { after.live(flow) == before.live(flow) }

  changing_gaps(released, after)
  continuing_after_a_cut(before, released, after, before.next())
  if before.next() is some(flow) {
    sending_takes_next(before, released, flow, job)
    prove every each: Flow { after.live(each) == before.live(each) } by {
      same_gaps(after.waiting(each), before.gaps, after.gaps)
    }
  }
}

proof fn sending_keeps_gaps<Flow: Key + Copy + Owned>(before: Fluid<Flow>, after: Fluid<Flow>) {
  require before.is_settled(), after.has_released(before), identical(after.gaps, before.gaps)
  require before.next_gap() is none
  claim after.has_real_gaps() and after.gap_size() == before.gap_size()
  claim before.next() is some(flow) and after.has_sent_item(before, flow)
  claim before.next() is some(flow) and before.live(flow)[0] == before.waiting(flow)[0]

  next_is_first(before)
}

proof fn adding_stays_settled<Flow: Key + Copy + Owned>(
  before: Fluid<Flow>,
  after: Fluid<Flow>,
  flow: Flow,
  job: Job,
) {
  require before.is_settled(), job.ticket == before.next_ticket
  require after.is_valid(), after.has_added(before, flow, job), identical(after.gaps, before.gaps)
  require after.next_job() == job or after.next_job() == before.next_job()

  claim after.is_settled() and after.has_added_item(before, flow, job)
  claim (after.next() == flow and after.next_gap() is none) or after.has_same_next(before)

  next_is_first(before)
  next_is_first(after)
  if after.next() is some(owner) and after.next_job() is some(next) {
    ticket_names_one(after, owner, next)
  }
}

proof fn new_job_is_no_gap<Flow: Key + Copy + Owned>(fluid: Fluid<Flow>, job: Job) {
  require fluid.is_settled(), job.ticket == fluid.next_ticket
  claim not fluid.gaps.has(job)
}

pub proof fn keeps_gaps<Flow: Key + Copy + Owned>(before: Fluid<Flow>, after: Fluid<Flow>) {
  require before.has_real_gaps(), identical(after.gaps, before.gaps)
  require every flow: Flow { after.waiting(flow) == before.waiting(flow) }
  claim after.has_real_gaps() and every flow: Flow { after.live(flow) == before.live(flow) }
}

// The next job is an item's or a gap, and if there's none then nothing is left but debts.
pub proof fn next_is_a_first_turn<Flow: Key + Copy + Owned>(fluid: Fluid<Flow>) {
  require fluid.is_settled()
  claim fluid.next() is not none or fluid.next_gap() is none
  claim if fluid.next() is some(flow) {
    fluid.waiting(flow).first() is some(job)
      and not fluid.is_unstarted(flow, job)
      and (fluid.next_gap() else fluid.live(flow).first()) == job
  } else if not fluid.has_debts() {
    fluid.is_idle()
      and fluid.gap_and_debt_count() == 0
      and every flow: Flow { fluid.live(flow).size == 0 and fluid.busy_weight(flow) == 0 }
  }

  next_is_first(fluid)
  has_something_started(fluid)
  if fluid.next() is some(flow) {
    prove fluid.waiting(flow) == [fluid.waiting(flow)[0]] + fluid.waiting(flow)[1..]
  } else if not fluid.has_debts() {
    is_idle_when_empty(fluid)
    is_ready(fluid, 0)
  }
}

// Gaps only raise a lead, and only as far as the work that's left on the flow's current job.
pub proof fn lead_with_gaps_is_bounded<Flow: Key + Copy + Owned>(
  fluid: Fluid<Flow>,
  flow: Flow,
  scale: Scale,
) {
  spec items = fluid.live(flow).sum(job => job.size)

  require fluid.is_valid(), fluid.fits(scale), fluid.has_fixed_weights

  claim (fluid.backlog_on(flow, scale) - items * scale.unit()).abs()
    <= fluid.largest * scale.unit() + fluid.slack() * scale.steps_in_tick

  lead_is_bounded(fluid, flow, scale)
  prove items * scale.unit() <= fluid.waiting(flow).sum(job => job.size) * scale.unit()

  backlogs_add_up(fluid, scale)
  slack_reaches_horizon(fluid, scale)
  prove fluid.has_fair_jobs(flow) and fluid.has_started(flow, fluid.horizon_at(scale).instant())
  prove items * scale.unit() >= 0 and fluid.largest * scale.unit() >= 0
  if fluid.share(flow) is some(share) {
    spec started = jobs_of(fluid.overdue.items(), flow) + share.current()
    prove fluid.waiting(flow) == started + share.unstarted
    counts_all_of_second(started, share.unstarted, fluid.gaps)
    prove items >= share.unstarted_size()
    prove items * scale.unit() >= share.unstarted_size() * scale.unit()
    prove share.unsent_size() * scale.unit() <= fluid.largest * scale.unit()
  }
}

proof fn counts_all_of_second(first: [Job], second: [Job], gaps: Set<Job>) {
  require every job in second { not gaps.has(job) }
  claim outside(first + second, gaps).sum(job => job.size) >= second.sum(job => job.size)

  prove outside(second, gaps) == second
}

pub proof fn live_jobs_are_numbered<Flow: Key + Copy + Owned>(fluid: Fluid<Flow>, flow: Flow) {
  require fluid.is_valid()
  claim are_oldest_first(fluid.live(flow))
  claim every job in fluid.live(flow) { job.ticket < fluid.next_ticket }
}

pub proof fn newest_can_leave<Flow: Key + Copy + Owned>(fluid: Fluid<Flow>, flow: Flow) {
  spec jobs = fluid.live(flow)

  require fluid.is_valid(), jobs.size > 0

  claim all_but(jobs, jobs[jobs.size - 1].ticket) == jobs[..jobs.size - 1]

  live_jobs_are_numbered(fluid, flow)
}

pub proof fn first_can_leave<Flow: Key + Copy + Owned>(fluid: Fluid<Flow>, flow: Flow) {
  spec jobs = fluid.live(flow)

  require fluid.is_valid(), jobs.size > 0

  claim all_but(jobs, jobs[0].ticket) == jobs[1..]

  live_jobs_are_numbered(fluid, flow)
}

proof fn shortening_replaces_one<Flow: Key + Copy + Owned>(
  before: Fluid<Flow>,
  after: Fluid<Flow>,
  flow: Flow,
  job: Job,
) {
  require before.is_settled(), after.is_linked(), after.has_shortened(before, flow, job)
  require after.next_ticket == before.next_ticket
  require before.live(flow).first() is some(first)
    and first.ticket == job.ticket
    and first.size >= job.size

  claim after.is_settled() and after.has_replaced_first(before, flow, job)
  claim before.share(flow)?.unstarted.first() == before.live(flow)[0]

  spec first = before.live(flow)[0]
  ticket_names_one(before, flow, first)
  prove not after.gaps.has(job)
  prove every each: Flow { each == flow or after.waiting(each) == before.waiting(each) }
  if before.share(flow) is some(was) {
    spec (front, back) = (jobs_of(before.overdue.items(), flow) + was.current(), was.unstarted[1..])
    prove before.waiting(flow) == front + [was.unstarted[0]] + back
    prove before.waiting(flow)[front.size] == was.unstarted[0] and was.unstarted[0] == first
    prove after.waiting(flow) == front + [job] + back
    replacing_first(front, first, job, back, before.gaps)
  }

  resizing_stays_numbered(before, after)
  prove every each: Flow { after.has_fair_jobs(each) } by { prove before.has_fair_jobs(each) }
  pausing_keeps_balance(before, after)
  pausing_stays_fair(before, after)
}

proof fn trimming_replaces_one<Flow: Key + Copy + Owned>(
  before: Fluid<Flow>,
  after: Fluid<Flow>,
  flow: Flow,
  job: Job,
  gap: Job,
) {
  require before.is_settled(), before.live(flow).has(job), after.has_trimmed(before, flow, job, gap)
  claim after.is_numbered() and after.has_real_gaps() and after.keeps_weights(before)
  claim after.live(flow) == all_but(before.live(flow), job.ticket)
  claim every other: Flow { other == flow or after.live(other) == before.live(other) } by {
    if other != flow { same_gaps(before.waiting(other), before.gaps, after.gaps) }
  }

  prove not before.gaps.has(job)
  prove every each: Flow { each == flow or after.waiting(each) == before.waiting(each) }

  if before.share(flow) is some(was) {
    spec (front, back) = (jobs_of(before.overdue.items(), flow), was.unstarted)
    prove before.waiting(flow) == front + [job] + back
    prove after.waiting(flow) == front + [gap] + back
    replacing_by_a_gap(front, job, gap, back, before.gaps, after.gaps)
  }

  resizing_stays_numbered(before, after)
}

proof fn replacing_by_a_gap(
  front: [Job],
  job: Job,
  gap: Job,
  back: [Job],
  was: Set<Job>,
  gaps: Set<Job>,
) {
  spec (before, after) = (front + [job] + back, front + [gap] + back)

  require are_oldest_first(before), gap.ticket == job.ticket
  require every each: Job { gaps.has(each) == (was.has(each) or each == gap) }

  claim outside(after, gaps) == all_but(outside(before, was), job.ticket)
  claim after.has(gap) and every each in before { each == job or after.has(each) }
  claim after.size == before.size
    and every i in 0..after.size { after[i].ticket == before[i].ticket }

  only_one_has(front, [job], back, job)
  prove every each in front { each.ticket != job.ticket }
  prove every each in back { each.ticket != job.ticket }
  one_more_gap(front, was, gaps, gap)
  same_gaps(front, was, gaps)
  same_gaps(back, was, gaps)
  filters_commute(before, was, job.ticket)
}

proof fn trimming_keeps_balance<Flow: Key + Copy + Owned>(
  before: Fluid<Flow>,
  after: Fluid<Flow>,
  flow: Flow,
  job: Job,
  gap: Job,
) {
  require after.has_trimmed(before, flow, job, gap), before.is_balanced(0)
  claim after.is_balanced(0)

  weights_move(before, after, flow)
  prove every at: Instant {
    if after.fits(at.scale) { after.balances_at(at, 0) }
  } by {
    prove before.balances_at(at, 0)
    leads_move(before, after, flow, at)
  }
}

// The gap is as far behind as the job was, and it's in each sum that the job was in.
proof fn trimming_stays_fair<Flow: Key + Copy + Owned>(
  before: Fluid<Flow>,
  after: Fluid<Flow>,
  flow: Flow,
  job: Job,
  gap: Job,
) {
  require after.has_trimmed(before, flow, job, gap), before.is_valid()
  claim after.is_fair()

  ticket_names_one(before, flow, job)
  prove every each: Flow { after.has_fair_jobs(each) }

  prove every at: Outlook {
    if after.is_ahead(at) { after.is_fair_at(at) }
  } by {
    prove before.is_fair_at(at)
    prove after.job_lead(flow, at.instant()) == before.job_lead(flow, at.instant())
    prove after.lasting_lead(flow, at) == before.lasting_lead(flow, at)
    lasting_moves(before, after, flow, at)
  }
}

proof fn cutting_keeps_jobs<Flow: Key + Copy + Owned>(
  before: Fluid<Flow>,
  after: Fluid<Flow>,
  flow: Flow,
  spare: Size,
) {
  require after.has_cut(before, flow, spare), before.is_numbered()
  claim after.is_numbered() and every each: Flow { after.waiting(each) == before.waiting(each) }

  prove every each: Flow { after.waiting(each) == before.waiting(each) }
}

proof fn cutting_keeps_balance<Flow: Key + Copy + Owned>(
  before: Fluid<Flow>,
  after: Fluid<Flow>,
  flow: Flow,
  size: Size,
  spare: Size,
) {
  require after.has_cut(before, flow, spare), before.is_balanced(size + spare)
  claim after.is_balanced(size)

  weights_move(before, after, flow)
  prove every at: Instant {
    if after.fits(at.scale) { after.balances_at(at, size) }
  } by {
    prove before.balances_at(at, size + spare)
    leads_move(before, after, flow, at)
  }
}

// The sender is only less far ahead.
proof fn cutting_stays_fair<Flow: Key + Copy + Owned>(
  before: Fluid<Flow>,
  after: Fluid<Flow>,
  flow: Flow,
  spare: Size,
) {
  require after.has_cut(before, flow, spare), before.is_fair()
  claim after.is_fair()

  prove every each: Flow { after.has_fair_jobs(each) } by { prove before.has_fair_jobs(each) }
  prove every at: Outlook {
    if after.is_ahead(at) { after.is_fair_at(at) }
  } by {
    prove before.is_fair_at(at) and spare * at.scale.unit() >= 0
    prove after.job_lead(flow, at.instant()) <= before.job_lead(flow, at.instant())
    prove after.lasting_lead(flow, at) <= before.lasting_lead(flow, at)
    lasting_moves(before, after, flow, at)
  }
}

proof fn cutting_continues<Flow: Key + Copy + Owned>(
  before: Fluid<Flow>,
  whole: Fluid<Flow>,
  cut: Fluid<Flow>,
  after: Fluid<Flow>,
  flow: Flow,
  spare: Size,
) {
  require whole.continues(before), cut.has_cut(whole, flow, spare), after.continues(cut)
  claim after.continues_but(before, flow) and cut.waiting_total() == whole.waiting_total()

  totals_move(whole, cut, flow)

  continuing_after_a_cut(before, whole, cut, flow)
}

proof fn replacing_first(front: [Job], first: Job, job: Job, back: [Job], gaps: Set<Job>) {
  spec (before, after) = (front + [first] + back, front + [job] + back)

  require are_oldest_first(before), outside(before, gaps).first() == first
  require job.ticket == first.ticket, not gaps.has(job), not gaps.has(first)

  claim outside(after, gaps) == [job] + outside(before, gaps)[1..]
  claim every each in before { each == first or after.has(each) }
  claim after.size == before.size
    and every i in 0..after.size { after[i].ticket == before[i].ticket }

  prove before[front.size] == first and not front.has(first)
}

proof fn resizing_stays_numbered<Flow: Key + Copy + Owned>(
  before: Fluid<Flow>,
  after: Fluid<Flow>,
) {
  require before.is_numbered(), after.next_ticket == before.next_ticket
  require every flow: Flow {
    jobs = after.waiting(flow)
    jobs.size == before.waiting(flow).size
      and every i in 0..jobs.size { jobs[i].ticket == before.waiting(flow)[i].ticket }
  }

  claim after.is_numbered()
}

proof fn shortening_only_cuts<Flow: Key + Copy + Owned>(
  before: Fluid<Flow>,
  after: Fluid<Flow>,
  flow: Flow,
  job: Job,
) {
  spec cut = (before.share(flow)?.unstarted.first()?.size else 0) - job.size

  require before.is_valid(), after.is_valid(), after.has_shortened(before, flow, job)
  require after.has_replaced_first(before, flow, job)

  claim after.has_only_cut(before, flow, cut)

  prove every each: Flow { after.waiting(each).size == before.waiting(each).size }

  totals_move(before, after, flow)

  prove after.queued_size(flow) == before.queued_size(flow) - cut
  prove every scale: Scale {
    if after.fits(scale) {
      after.total_backlog(scale) == before.total_backlog(scale) - cut * scale.unit()
        and every each: Flow {
          after.backlog_on(each, scale)
            == before.backlog_on(each, scale) - if each == flow { cut * scale.unit() } else { 0 }
        }
    }
  } by {
    backlogs_add_up(before, scale)
    backlogs_add_up(after, scale)
    prove every each: Flow {
      after.job_lead(each, after.present(scale)) == before.job_lead(each, before.present(scale))
    }
  }
}
