// The steps that a Fluid takes. Each changes at most one flow's share. The code is proved to take
// these steps, and the other proofs only need to know what's said here.

part of fluid

// With no flow busy, these three are 0.
spec fn Fluid.total_weight(self) -> Int { @now?.weight else 0 }

spec fn Fluid.time_on(self, scale: Scale) -> Int {
  if @now is some(now) { now.on(scale) } else { 0 }
}

spec fn Fluid.work_on(self, scale: Scale) -> Int { @total_weight() * @time_on(scale) }

spec fn Fluid.now_fits(self, scale: Scale) -> Bool {
  not (@now is some(now) and not now.fits(scale))
}

spec fn Fluid.finish_fits(self, flow: Flow, scale: Scale) -> Bool {
  not (@share(flow) is some(share) and not share.finish.fits(scale))
}

spec fn Fluid.times_fit(self, scale: Scale) -> Bool {
  @now_fits(scale) and @debts.fits(scale) and every flow: Flow { @finish_fits(flow, scale) }
}

// These return a grain that's also fine enough for the times that a step has made.
spec fn Fluid.grain_for_now(self) -> Scale {
  if @now is some(now) { @grain.refined_for(now) } else { @grain }
}

spec fn Fluid.grain_for(self, flow: Flow) -> Scale {
  grain = @grain_for_now()
  if @busy.get(flow) is some(state) { grain.refined_for(state.finish.value) } else { grain }
}

// Whether a scale fits the fluid as it was before a step, and the times that the step made.
spec fn Fluid.step_fits(self, before: Fluid<Flow>, flow: Flow, scale: Scale) -> Bool {
  before.fits(scale) and @now_fits(scale) and @finish_fits(flow, scale)
}

// Whether a change of the total weight may count from this time: now, or for :bounded the last
// tick.
spec fn Fluid.may_change_at(self, time: Int, scale: Scale) -> Bool {
  time == @time_on(scale)
    or (@precision == :bounded and @now is some(now) and time == now.tick_on(scale))
}

// Whether a step that was given a job of this size has kept the record of the past.
spec fn Fluid.keeps_record(self, before: Fluid<Flow>, size: Size) -> Bool {
  @largest == max(before.largest, size)
    and @has_fixed_weights == before.has_fixed_weights
    and @keeps_books(before)
}

spec fn Fluid.keeps_books(self, before: Fluid<Flow>) -> Bool {
  identical(@turns, before.turns) and @has_same_gaps(before)
}

// Whether no job that the sender hasn't had finishes before this one.
spec fn Fluid.is_soonest(self, finish: VirtualTime) -> Bool {
  every flow: Flow {
    not (@share(flow) is some(other)
      and other.unsent is not none
      and other.finish.is_before(finish))
  }
}

spec fn Fluid.keeps_time(self, before: Fluid<Flow>) -> Bool {
  identical(@now, before.now) and @grain == before.grain
}

spec fn Fluid.keeps_others(self, before: Fluid<Flow>, flow: Flow) -> Bool {
  @precision == before.precision and every other: Flow {
    other == flow or identical(@share(other), before.share(other))
  }
}

// A busy flow has been given another job.
spec fn Fluid.has_appended(self, before: Fluid<Flow>, flow: Flow, job: Job) -> Bool {
  was = before.share(flow) else return false
  identical(@share(flow), some(Share { ..was, unstarted: was.unstarted + [job] }))
    and @keeps_time(before)
    and @keeps_others(before, flow)
    and @keeps_record(before, job.size)
    and @keeps_overdue(before)
}

// An idle flow has started a job, from the time `start`.
spec fn Fluid.has_woken(
  self,
  before: Fluid<Flow>,
  flow: Flow,
  job: Job,
  start: VirtualTime,
) -> Bool {
  share = @share(flow) else return false
  before.share(flow) is none
    and share.unsent == job
    and share.started_in == @turns.count
    and share.unstarted.size == 0
    and share.finish.weight == start.weight
    and @has_same_gaps(before)
    and @turns.count == before.turns.count
    and (before.is_idle() or identical(@turns, before.turns))
    and @keeps_others(before, flow)
    and @largest == max(before.largest, job.size)
    and @has_fixed_weights == (before.has_fixed_weights or before.is_idle())
    and @keeps_overdue(before)
    and @has_joined(before, start)
    and every scale: Scale {
      if @fits(scale) {
        @step_fits(before, flow, scale)
          and share.finish.work_on(scale) == start.work_on(scale) + job.size * scale.unit()
      }
    }
}

// The first half of that step, in which its weight joins the total.
spec fn Fluid.has_joined(self, before: Fluid<Flow>, start: VirtualTime) -> Bool {
  @total_weight() == before.total_weight() + start.weight and every scale: Scale {
    if before.fits(scale) and @now_fits(scale) {
      start.fits(scale)
        and before.may_change_at(start.on(scale), scale)
        and @work_on(scale) == before.work_on(scale) + start.work_on(scale)
    }
  }
}

// A busy flow's weight has changed, from the time `at`.
spec fn Fluid.has_reweighted(self, before: Fluid<Flow>, flow: Flow, at: VirtualTime) -> Bool {
  was = before.share(flow) else return false
  share = @share(flow) else return false
  change = share.finish.weight - was.finish.weight
  identical(share, Share { ..was, finish: share.finish })
    and @keeps_others(before, flow)
    and @largest == before.largest
    and not @has_fixed_weights
    and @keeps_books(before)
    and @keeps_overdue(before)
    and @total_weight() == before.total_weight() + change
    and every scale: Scale {
      if @fits(scale) {
        @step_fits(before, flow, scale)
          and before.may_change_at(at.on(scale), scale)
          and @work_on(scale) == before.work_on(scale) + change * at.on(scale)
          and share.finish.work_on(scale) == was.finish.work_on(scale) + change * at.on(scale)
      }
    }
}

// The sender has had the first overdue job, or a flow's current job if none was overdue.
spec fn Fluid.has_handed_over(self, before: Fluid<Flow>, flow: Flow, size: Size) -> Bool {
  @keeps_others(before, flow)
    and @keeps_time(before)
    and @keeps_record(before, 0)
    and if before.overdue.items().first() is some(late) {
      late.flow == flow
        and late.job.size == size
        and identical(@overdue.items(), before.overdue.items()[1..])
        and identical(@share(flow), before.share(flow))
    } else {
      @overdue.items().size == 0
        and before.share(flow) is some(was)
        and was.unsent is some(job)
        and job.size == size
        and before.is_soonest(was.finish)
        and identical(@share(flow), some(Share { ..was, unsent: none }))
    }
}

// The time has moved on, though no job has been finished yet.
spec fn Fluid.has_served(self, before: Fluid<Flow>, amount: Size) -> Bool {
  (every flow: Flow { identical(@share(flow), before.share(flow)) })
    and @flows() == before.flows()
    and @precision == before.precision
    and @keeps_overdue(before)
    and identical(@debts, before.debts)
    and @total_weight() == before.total_weight()
    and every scale: Scale {
      if @fits(scale) {
        before.fits(scale)
          and @now_fits(scale)
          and @work_on(scale) == before.work_on(scale) + amount * scale.unit()
      }
    }
}

// A flow's current job was due and has finished, and the flow has started its next one or gone
// idle.
spec fn Fluid.has_finished(self, before: Fluid<Flow>, flow: Flow) -> Bool {
  was = before.share(flow) else return false
  now = before.now else return false
  not now.is_before(was.finish)
    and @keeps_others(before, flow)
    and @keeps_record(before, 0)
    and @has_made_overdue(before, flow, was.unsent)
    and (every scale: Scale {
      if @fits(scale) { @step_fits(before, flow, scale) }
    })
    and if @share(flow) is some(share) {
      @has_moved_on(before, was, share)
    } else {
      @has_left(before, was)
    }
}

spec fn Fluid.has_moved_on(self, before: Fluid<Flow>, was: Share, share: Share) -> Bool {
  job = share.unsent else return false
  was.unstarted == [job] + share.unstarted
    and share.started_in == @turns.count
    and share.finish.weight == was.finish.weight
    and identical(@now, before.now)
    and every scale: Scale {
      if @fits(scale) {
        share.finish.work_on(scale) == was.finish.work_on(scale) + job.size * scale.unit()
      }
    }
}

spec fn Fluid.has_left(self, before: Fluid<Flow>, was: Share) -> Bool {
  was.unstarted.size == 0
    and @total_weight() == before.total_weight() - was.finish.weight
    and every scale: Scale {
      if @fits(scale) and @now is not none {
        @work_on(scale) == before.work_on(scale) - was.finish.work_on(scale)
      }
    }
}

// The first half of that step.
spec fn Fluid.has_popped(self, before: Fluid<Flow>, done: Current<Flow>) -> Bool {
  identical(self, Fluid {
    ..before,
    unreleased: @unreleased,
    released: @released,
    overdue: @overdue,
  })
    and @unreleased.is_without(before.unreleased, done.flow)
    and @released.is_without(before.released, done.flow)
    and identical(before.unreleased.get(done.flow) else before.released.get(done.flow), some(done))
    and @has_made_overdue(before, done.flow, before.unreleased.get(done.flow)?.job)
}

spec fn Fluid.has_made_overdue(self, before: Fluid<Flow>, flow: Flow, unsent: Job?) -> Bool {
  job = unsent else return @keeps_overdue(before)
  overdue.has_gained(@overdue.items(), before.overdue.items(), Late { flow, job })
}

spec fn Fluid.keeps_overdue(self, before: Fluid<Flow>) -> Bool {
  identical(@overdue.items(), before.overdue.items())
}

// A job that the fluid hadn't started has been withdrawn.
spec fn Fluid.has_unqueued(self, before: Fluid<Flow>, flow: Flow, job: Job) -> Bool {
  was = before.share(flow) else return false
  (any other in was.unstarted { other.ticket == job.ticket })
    and identical(
      @share(flow),
      some(Share { ..was, unstarted: all_but(was.unstarted, job.ticket) }),
    )
    and @flows() == before.flows()
    and @keeps_time(before)
    and @keeps_others(before, flow)
    and @keeps_record(before, 0)
    and @keeps_overdue(before)
}

// A job has taken the place of the next that the fluid would have started for a flow.
spec fn Fluid.has_shortened(self, before: Fluid<Flow>, flow: Flow, job: Job) -> Bool {
  was = before.share(flow) else return false
  was.unstarted.first()?.ticket == job.ticket
    and identical(@share(flow), some(Share { ..was, unstarted: [job] + was.unstarted[1..] }))
    and @flows() == before.flows()
    and @keeps_time(before)
    and @keeps_others(before, flow)
    and @keeps_record(before, 0)
    and @keeps_overdue(before)
}

// A flow's current job has been withdrawn, and its finish has gone back to where that job started.
spec fn Fluid.has_rewound(self, before: Fluid<Flow>, flow: Flow, job: Job) -> Bool {
  was = before.share(flow) else return false
  share = @share(flow) else return false
  was.unsent == job
    and was.started_in == @turns.count
    and identical(share, Share { ..was, finish: share.finish, unsent: none })
    and share.finish.weight == was.finish.weight
    and identical(@now, before.now)
    and @keeps_others(before, flow)
    and @keeps_record(before, 0)
    and @keeps_overdue(before)
    and every scale: Scale {
      if @fits(scale) {
        @step_fits(before, flow, scale)
          and share.finish.work_on(scale) == was.finish.work_on(scale) - job.size * scale.unit()
      }
    }
}

// Whether a step has kept the time and the record of the past, apart from the gaps and the debts.
spec fn Fluid.has_stood_still(self, before: Fluid<Flow>, flow: Flow) -> Bool {
  identical(@now, before.now)
    and @keeps_others(before, flow)
    and @keeps_overdue(before)
    and identical(@turns, before.turns)
    and @largest == before.largest
    and @has_fixed_weights == before.has_fixed_weights
    and @next_ticket == before.next_ticket
}

// Whether a flow's finish has come forward by an amount of work.
spec fn Fluid.finishes_sooner(self, before: Fluid<Flow>, flow: Flow, amount: Int) -> Bool {
  was = before.share(flow) else return false
  share = @share(flow) else return false
  share.finish.weight == was.finish.weight and every scale: Scale {
    if @fits(scale) {
      @step_fits(before, flow, scale)
        and share.finish.work_on(scale) == was.finish.work_on(scale) - amount * scale.unit()
    }
  }
}

// A flow's current job has become a smaller gap, which lasts as long as the turns that overtook it.
spec fn Fluid.has_trimmed(self, before: Fluid<Flow>, flow: Flow, job: Job, gap: Job) -> Bool {
  was = before.share(flow) else return false
  share = @share(flow) else return false
  was.unsent == job
    and gap.ticket == job.ticket
    and gap.size < job.size
    and identical(share, Share { ..was, finish: share.finish, unsent: gap })
    and @has_stood_still(before, flow)
    and @finishes_sooner(before, flow, job.size - gap.size)
    and identical(@debts, before.debts)
    and (every each: Job { @gaps.has(each) == (before.gaps.has(each) or each == gap) })
    and every at: Instant {
      if @fits(at.scale) and @turns.outlasts(was.started_in, at) {
        share.finish.on(at.scale) > at.time
      }
    }
}

// The current job that the sender has just had for a flow has lost this much of its work.
spec fn Fluid.has_cut(self, before: Fluid<Flow>, flow: Flow, amount: Size) -> Bool {
  was = before.share(flow) else return false
  share = @share(flow) else return false
  was.unsent is none
    and identical(share, Share { ..was, finish: share.finish })
    and @has_stood_still(before, flow)
    and @finishes_sooner(before, flow, amount)
    and @has_same_gaps(before)
}

// A flow's current job has been dropped. It finishes at the time `at`, or where it started if
// that's later, and the work in the `span` between the two is a debt.
spec fn Fluid.has_dropped(
  self,
  before: Fluid<Flow>,
  flow: Flow,
  job: Job,
  at: VirtualTime,
  span: VirtualTime,
) -> Bool {
  was = before.share(flow) else return false
  share = @share(flow) else return false
  was.unsent == job
    and identical(share, Share { ..was, finish: share.finish, unsent: none })
    and share.finish.weight == was.finish.weight
    and span.weight == was.finish.weight
    and span.top() >= 0
    and @has_stood_still(before, flow)
    and identical(@gaps, before.gaps)
    and @debts.has_added(before.debts, was.started_in, span, job.size)
    and every scale: Scale {
      if @fits(scale) {
        @step_fits(before, flow, scale)
          and span.fits(scale)
          and before.may_change_at(at.on(scale), scale)
          and share.finish.on(scale) >= at.on(scale)
          and (share.finish.on(scale) == at.on(scale) or span.on(scale) == 0)
          and share.finish.work_on(scale) - span.work_on(scale)
            == was.finish.work_on(scale) - job.size * scale.unit()
      }
    }
}

// The time has moved on by a part of a debt, though no job has been finished yet.
spec fn Fluid.has_repaid(self, before: Fluid<Flow>, part: VirtualTime, started_in: Int) -> Bool {
  (every flow: Flow { identical(@share(flow), before.share(flow)) })
    and @flows() == before.flows()
    and @precision == before.precision
    and @keeps_overdue(before)
    and identical(@turns, before.turns)
    and identical(@gaps, before.gaps)
    and @largest == before.largest
    and @has_fixed_weights == before.has_fixed_weights
    and @debts.has_paid(before.debts, part, @turns, started_in)
    and @total_weight() == before.total_weight()
    and every scale: Scale {
      if @fits(scale) {
        before.fits(scale)
          and @now_fits(scale)
          and (@now is none or @work_on(scale) == before.work_on(scale) + part.work_on(scale))
      }
    }
}

// Whatever else a step did, it left the time, the current jobs and the overdue work as they were.
spec fn Fluid.has_paused(self, before: Fluid<Flow>) -> Bool {
  @flows() == before.flows()
    and @precision == before.precision
    and @keeps_time(before)
    and @overdue_size() == before.overdue_size()
    and identical(@debts, before.debts)
    and every flow: Flow {
      if before.share(flow) is some(was) {
        @share(flow) is some(share)
          and identical(share, Share { ..was, unstarted: share.unstarted })
      } else {
        @share(flow) is none
      }
    }
}

proof fn keeps_all_shares<Flow: Key + Copy + Owned>(before: Fluid<Flow>, after: Fluid<Flow>) {
  require identical(after.busy, before.busy), identical(after.unreleased, before.unreleased)
  require identical(after.released, before.released), before.is_linked()
  claim after.is_linked() and after.flows() == before.flows()
  claim every flow: Flow { identical(after.share(flow), before.share(flow)) }
}

proof fn changes_one_flow<Flow: Key + Copy + Owned>(
  before: Fluid<Flow>,
  after: Fluid<Flow>,
  flow: Flow,
) {
  require after.precision == before.precision
  require every other: Flow {
    other == flow or identical(after.busy.get(other), before.busy.get(other))
  }

  require every other: Flow {
    other == flow or identical(after.unreleased.get(other), before.unreleased.get(other))
  }

  claim after.keeps_others(before, flow)
}

// What each step that changes a busy flow's current job or finish needs to know.
proof fn changes_current<Flow: Key + Copy + Owned>(
  before: Fluid<Flow>,
  after: Fluid<Flow>,
  flow: Flow,
) {
  require before.is_linked(), after.precision == before.precision
  require every scale: Scale {
    if before.fits(scale) { before.times_fit(scale) }
  }

  require every other: Flow {
    other == flow
      or (identical(after.busy.get(other), before.busy.get(other))
        and identical(after.unreleased.get(other), before.unreleased.get(other)))
  }

  require every scale: Scale {
    if after.fits(scale) { after.step_fits(before, flow, scale) }
  }

  claim after.keeps_others(before, flow) and before.links(flow)
  claim every scale: Scale {
    if after.fits(scale) {
      after.step_fits(before, flow, scale)
        and before.now_fits(scale)
        and (before.busy.get(flow)?.finish.fits(scale) else true)
        and (after.busy.get(flow)?.finish.fits(scale) else true)
    }
  }
}

// If the first job of each schedule isn't due, then none is.
proof fn nothing_is_due<Flow: Key + Copy + Owned>(fluid: Fluid<Flow>, first: Current<Flow>) {
  require fluid.is_linked(),
    fluid.is_first(first),
    fluid.now is some(now) and now.is_before(first.finish.value)
  claim fluid.is_caught_up()

  prove every flow: Flow {
    if fluid.share(flow) is some(share) and fluid.now is some(now) { now.is_before(share.finish) }
  } by {
    if fluid.share(flow) is some(share) and fluid.now is some(now) {
      prove fluid.links(flow)
      prove not share.finish.is_before(first.finish.value)
    }
  }
}

proof fn head_finishes_first<Flow: Key + Copy + Owned>(fluid: Fluid<Flow>) {
  require fluid.is_linked()
  claim if fluid.unreleased.head() is some(first) {
    fluid.share(first.flow) is some(share)
      and share.unsent == first.job
      and fluid.is_soonest(share.finish)
  }
}
