// Why each gap is a waiting job, and why making, passing or dropping one leaves the other items'
// jobs as they were.

part of fluid

pub proof fn keeps_gaps<Flow: Key + Copy + Owned>(before: Fluid<Flow>, after: Fluid<Flow>) {
  require before.has_real_gaps(), identical(after.gaps, before.gaps)
  require every flow: Flow { after.waiting(flow) == before.waiting(flow) }
  claim after.has_real_gaps() and every flow: Flow { after.live(flow) == before.live(flow) }
}

proof fn filters_commute(jobs: [Job], gaps: Set<Job>, ticket: Int) {
  claim outside(all_but(jobs, ticket), gaps) == all_but(outside(jobs, gaps), ticket)
}

proof fn one_more_gap(jobs: [Job], before: Set<Job>, after: Set<Job>, gap: Job) {
  require every job in jobs {
    after.has(job) == (before.has(job) or job.ticket == gap.ticket)
  }

  claim outside(jobs, after) == all_but(outside(jobs, before), gap.ticket)
}

proof fn same_gaps(jobs: [Job], before: Set<Job>, after: Set<Job>) {
  require every job in jobs { after.has(job) == before.has(job) }
  claim outside(jobs, after) == outside(jobs, before)
}

// The other proofs only need to know that no gap is unstarted.
proof fn changing_gaps<Flow: Key + Copy + Owned>(before: Fluid<Flow>, after: Fluid<Flow>) {
  require before.is_valid(), identical(after, Fluid { ..before, gaps: after.gaps })
  require every flow: Flow {
    if before.share(flow) is some(share) {
      every job in share.unstarted { before.gaps.has(job) or not after.gaps.has(job) }
    }
  }

  claim after.is_valid() and after.continues(before)
  claim after.waiting_total() == before.waiting_total()
  claim every flow: Flow { after.waiting(flow) == before.waiting(flow) }

  keeps_numbering(before, after)
  pausing_keeps_balance(before, after)
  pausing_stays_fair(before, after)
}

proof fn new_job_is_no_gap<Flow: Key + Copy + Owned>(fluid: Fluid<Flow>, job: Job) {
  require fluid.is_settled(), job.ticket == fluid.next_ticket
  claim not fluid.gaps.has(job)
}

proof fn adding_stays_settled<Flow: Key + Copy + Owned>(
  before: Fluid<Flow>,
  after: Fluid<Flow>,
  flow: Flow,
  job: Job,
) {
  require before.is_settled(), job.ticket == before.next_ticket
  require after.is_valid(), after.has_added(before, flow, job), identical(after.gaps, before.gaps)
  require after.next_job() == job or after.next_job() == before.next_job()

  claim after.is_settled() and after.has_added_item(before, flow, job)
  claim (after.next() == flow and after.next_gap() is none) or after.has_same_next(before)

  next_is_first(before)
  next_is_first(after)
  if after.next() is some(owner) and after.next_job() is some(next) {
    ticket_names_one(after, owner, next)
  }
}

proof fn sending_keeps_gaps<Flow: Key + Copy + Owned>(before: Fluid<Flow>, after: Fluid<Flow>) {
  require before.is_settled(), after.has_released(before), identical(after.gaps, before.gaps)
  require before.next_gap() is none
  claim after.has_real_gaps() and after.gap_size() == before.gap_size()
  claim before.next() is some(flow) and after.has_sent_item(before, flow)
  claim before.next() is some(flow) and before.live(flow)[0] == before.waiting(flow)[0]

  next_is_first(before)
}

proof fn removing_keeps_gaps<Flow: Key + Copy + Owned>(
  before: Fluid<Flow>,
  after: Fluid<Flow>,
  flow: Flow,
  job: Job,
) {
  require before.is_valid(), before.has_real_gaps(), before.live(flow).has(job)
  require after.has_removed(before, flow, job)
  claim after.has_real_gaps() and after.live(flow) == all_but(before.live(flow), job.ticket)
  claim every other: Flow { other == flow or after.live(other) == before.live(other) }

  filters_commute(before.waiting(flow), before.gaps, job.ticket)
}

proof fn noting_a_gap<Flow: Key + Copy + Owned>(
  before: Fluid<Flow>,
  after: Fluid<Flow>,
  flow: Flow,
  job: Job,
) {
  require before.is_valid(), before.has_real_gaps(), before.waiting(flow).has(job)
  require not (before.share(flow) is some(share) and share.unstarted.has(job))
  require identical(after, Fluid { ..before, gaps: after.gaps })
  require every each: Job {
    after.gaps.has(each) == (before.gaps.has(each) or each == job)
  }

  claim after.is_valid() and after.has_real_gaps() and after.keeps_weights(before)
  claim after.live(flow) == all_but(before.live(flow), job.ticket)
  claim every other: Flow { other == flow or after.live(other) == before.live(other) } by {
    if other != flow { same_gaps(before.waiting(other), before.gaps, after.gaps) }
  }

  ticket_names_one(before, flow, job)

  changing_gaps(before, after)
  one_more_gap(before.waiting(flow), before.gaps, after.gaps, job)
}

proof fn trimming_replaces_one<Flow: Key + Copy + Owned>(
  before: Fluid<Flow>,
  after: Fluid<Flow>,
  flow: Flow,
  job: Job,
  gap: Job,
) {
  require before.is_settled(), before.live(flow).has(job), after.has_trimmed(before, flow, job, gap)
  claim after.is_numbered() and after.has_real_gaps() and after.keeps_weights(before)
  claim after.live(flow) == all_but(before.live(flow), job.ticket)
  claim every other: Flow { other == flow or after.live(other) == before.live(other) } by {
    if other != flow { same_gaps(before.waiting(other), before.gaps, after.gaps) }
  }

  prove not before.gaps.has(job)
  prove every each: Flow { each == flow or after.waiting(each) == before.waiting(each) }

  if before.share(flow) is some(was) {
    spec (front, back) = (jobs_of(before.overdue.items(), flow), was.unstarted)
    prove before.waiting(flow) == front + [job] + back
    prove after.waiting(flow) == front + [gap] + back
    replacing_by_a_gap(front, job, gap, back, before.gaps, after.gaps)
  }

  resizing_stays_numbered(before, after)
}

proof fn replacing_by_a_gap(
  front: [Job],
  job: Job,
  gap: Job,
  back: [Job],
  was: Set<Job>,
  gaps: Set<Job>,
) {
  spec (before, after) = (front + [job] + back, front + [gap] + back)

  require are_oldest_first(before), gap.ticket == job.ticket
  require every each: Job { gaps.has(each) == (was.has(each) or each == gap) }

  claim outside(after, gaps) == all_but(outside(before, was), job.ticket)
  claim after.has(gap) and every each in before { each == job or after.has(each) }
  claim after.size == before.size
    and every i in 0..after.size { after[i].ticket == before[i].ticket }

  only_one_has(front, [job], back, job)
  prove every each in front { each.ticket != job.ticket }
  prove every each in back { each.ticket != job.ticket }
  one_more_gap(front, was, gaps, gap)
  same_gaps(front, was, gaps)
  same_gaps(back, was, gaps)
  filters_commute(before, was, job.ticket)
}

proof fn shortening_replaces_one<Flow: Key + Copy + Owned>(
  before: Fluid<Flow>,
  after: Fluid<Flow>,
  flow: Flow,
  job: Job,
) {
  require before.is_settled(), after.is_linked(), after.has_shortened(before, flow, job)
  require after.next_ticket == before.next_ticket
  require before.live(flow).first() is some(first)
    and first.ticket == job.ticket
    and first.size >= job.size

  claim after.is_settled() and after.has_replaced_first(before, flow, job)
  claim before.share(flow)?.unstarted.first() == before.live(flow)[0]

  spec first = before.live(flow)[0]
  ticket_names_one(before, flow, first)
  prove not after.gaps.has(job)
  prove every each: Flow { each == flow or after.waiting(each) == before.waiting(each) }
  if before.share(flow) is some(was) {
    spec (front, back) = (jobs_of(before.overdue.items(), flow) + was.current(), was.unstarted[1..])
    prove before.waiting(flow) == front + [was.unstarted[0]] + back
    prove before.waiting(flow)[front.size] == was.unstarted[0] and was.unstarted[0] == first
    prove after.waiting(flow) == front + [job] + back
    replacing_first(front, first, job, back, before.gaps)
  }

  resizing_stays_numbered(before, after)
  prove every each: Flow { after.has_fair_jobs(each) } by { prove before.has_fair_jobs(each) }
  pausing_keeps_balance(before, after)
  pausing_stays_fair(before, after)
}

proof fn replacing_first(front: [Job], first: Job, job: Job, back: [Job], gaps: Set<Job>) {
  spec (before, after) = (front + [first] + back, front + [job] + back)

  require are_oldest_first(before), outside(before, gaps).first() == first
  require job.ticket == first.ticket, not gaps.has(job), not gaps.has(first)

  claim outside(after, gaps) == [job] + outside(before, gaps)[1..]
  claim every each in before { each == first or after.has(each) }
  claim after.size == before.size
    and every i in 0..after.size { after[i].ticket == before[i].ticket }

  prove before[front.size] == first and not front.has(first)
}

proof fn passing_keeps_items<Flow: Key + Copy + Owned>(
  before: Fluid<Flow>,
  released: Fluid<Flow>,
  after: Fluid<Flow>,
  job: Job,
) {
  require before.is_valid(), before.has_real_gaps(), before.next_job() == job, before.gaps.has(job)
  require released.has_released(before), released.continues_but(before, before.next())
  require identical(released.gaps, before.gaps)
  require identical(after, Fluid { ..released, gaps: after.gaps })
  require every each: Job {
    after.gaps.has(each) == (before.gaps.has(each) and each != job)
  }

  claim after.is_settled() and after.continues_but(before, before.next())
  claim before.next() is some(flow) and after.has_sent(before, flow)
  claim after.waiting_total() == before.waiting_total() - job.size
  claim every flow: Flow { after.live(flow) == before.live(flow) }

  changing_gaps(released, after)
  continuing_after_a_cut(before, released, after, before.next())
  if before.next() is some(flow) {
    sending_takes_next(before, released, flow, job)
    prove every each: Flow { after.live(each) == before.live(each) } by {
      same_gaps(after.waiting(each), before.gaps, after.gaps)
    }
  }
}

proof fn dropping_keeps_items<Flow: Key + Copy + Owned>(
  before: Fluid<Flow>,
  ended: Fluid<Flow>,
  after: Fluid<Flow>,
  flow: Flow,
  job: Job,
) {
  require before.is_settled(), before.waiting(flow).has(job), before.gaps.has(job)
  require ended.has_removed(before, flow, job),
    identical(after, Fluid { ..ended, gaps: after.gaps })
  require every each: Job {
    after.gaps.has(each) == (before.gaps.has(each) and each != job)
  }

  claim after.is_settled() and after.keeps_weights(before)
  claim every each: Flow { after.live(each) == before.live(each) } by {
    same_gaps(after.waiting(each), before.gaps, after.gaps)
  }

  ticket_names_one(before, flow, job)
  changing_gaps(ended, after)
  filters_commute(before.waiting(flow), before.gaps, job.ticket)
  prove all_but(before.live(flow), job.ticket) == before.live(flow)
}
