// The terms that the fluid's claims use.

part of fluid

// A busy flow, as the claims see it. `unsent` is its current job, unless the sender has had that.
spec data Share { finish: VirtualTime, unsent: Job?, started_in: Int, unstarted: List<Job> }

spec fn Fluid.share(self, flow: Flow) -> Share? {
  opaque
  state = try @busy.get(flow)
  unsent = @unreleased.get(flow)?.job
  Share {
    finish: state.finish.value,
    unsent,
    started_in: state.started_in,
    unstarted: state.unstarted.jobs(),
  }
}

// Returns each busy flow once.
pub spec fn Fluid.flows(self) -> [Flow] {
  opaque

  claim result.size <= 1 << 56
  claim every flow: Flow { result.count_of(flow) <= 1 }
  claim every flow: Flow { result.has(flow) == (@share(flow) is not none) }

  @busy.keys()
}

// Returns a flow's weight, or 0 if it's idle.
pub spec fn Fluid.busy_weight(self, flow: Flow) -> Int {
  claim 0 <= result <= Int.max_value()

  @share(flow)?.finish.weight else 0
}

// Whether no flow is busy.
pub spec fn Fluid.is_idle(self) -> Bool { @now is none }

// Returns a flow's jobs that the sender hasn't had, oldest first. That includes its gaps.
pub spec fn Fluid.waiting(self, flow: Flow) -> [Job] {
  opaque
  late = jobs_of(@overdue.items(), flow)
  share = @share(flow) else return late
  late + (if share.unsent is some(job) { [job] } else { [] }) + share.unstarted
}

// Returns the jobs of a flow's waiting items.
pub spec fn Fluid.live(self, flow: Flow) -> [Job] {
  opaque
  outside(@waiting(flow), @gaps)
}

spec fn outside(jobs: [Job], gaps: Set<Job>) -> List<Job> { jobs.filter(job => not gaps.has(job)) }

// Counts the gaps, and the most repayments that the debts can take.
pub spec fn Fluid.gap_and_debt_count(self) -> Int { @gaps.size + @debts.parts() }

pub spec fn Fluid.gaps_in(self, flow: Flow) -> Int { @waiting(flow).size - @live(flow).size }

pub spec fn Fluid.has_debts(self) -> Bool { not @debts.is_empty() }

// Adds up the gaps' sizes. A debt has no size, so this leaves them out.
pub spec fn Fluid.gap_size(self) -> Int { @gaps.keys().sum(gap => gap.size) }

pub spec fn Fluid.has_same_gaps(self, before: Fluid<Flow>) -> Bool {
  identical(@gaps, before.gaps) and identical(@debts, before.debts)
}

// Whether the claims can count this fluid's work on a scale, with nothing rounded.
pub spec fn Fluid.fits(self, scale: Scale) -> Bool { scale.refines(@grain) }

pub spec fn Fluid.coarsest_scale(self) -> Scale {
  claim @fits(result)

  @grain
}

// Returns the work that's left for a flow, as a number of steps.
pub spec fn Fluid.backlog_on(self, flow: Flow, scale: Scale) -> Int {
  opaque

  claim result >= 0 and (result == 0 or @busy_weight(flow) > 0)

  @backlog_at(flow, @present(scale))
}

// Returns the work that's left for all flows, less what the debts will make up.
pub spec fn Fluid.total_backlog(self, scale: Scale) -> Int {
  opaque
  @flows().sum(flow => @backlog_on(flow, scale)) - @debts.total(scale)
}

// Whether, since `before`, no busy flow has had less work for its weight than another flow has.
// The other may have lost more of its backlog if it has lost a gap, since that may have been cut.
pub spec fn Fluid.has_shared_by_weight(self, before: Fluid<Flow>, scale: Scale) -> Bool {
  every a: Flow {
    served = before.backlog_on(a, scale) - @backlog_on(a, scale)
    served >= 0 and every b: Flow {
      if @backlog_on(b, scale) > 0 and @gaps_in(a) >= before.gaps_in(a) {
        served * before.busy_weight(b)
          <= (before.backlog_on(b, scale) - @backlog_on(b, scale)) * before.busy_weight(a)
      }
    }
  }
}

// The most steps by which rounding can move a time. That's less than a tick.
pub spec fn Fluid.rounding(self, scale: Scale) -> Int {
  if @precision == :exact { 0 } else { scale.steps_in_tick - 1 }
}

// Whether one flow's backlog has grown by `size` and no other has changed, apart from the rounding
// for the weight that came or went.
pub spec fn Fluid.has_only_added(
  self,
  before: Fluid<Flow>,
  flow: Flow,
  size: Size,
  weight: Int,
) -> Bool {
  every scale: Scale {
    if @fits(scale) {
      before.fits(scale) and every each: Flow {
        @drift(before, flow, size, each, scale).abs() <= weight * @rounding(scale)
      }
    }
  }
}

spec fn Fluid.drift(
  self,
  before: Fluid<Flow>,
  flow: Flow,
  size: Size,
  each: Flow,
  scale: Scale,
) -> Int {
  added = if each == flow { size * scale.unit() } else { 0 }
  @backlog_on(each, scale) - before.backlog_on(each, scale) - added
}

// Returns how far the sender is ahead of the fluid for a flow, as a number of steps.
pub spec fn Fluid.lead_on(self, flow: Flow, scale: Scale) -> Int {
  @backlog_on(flow, scale) - @waiting(flow).sum(job => job.size) * scale.unit()
}

// How far rounding can take a lead past its bound, in ticks: one for each unit of weight that's
// busy or has left a debt.
pub spec fn Fluid.slack(self) -> Int {
  if @precision == :exact { 0 } else { @weight_sum() + @debts.weight() }
}

// What's true between steps. Its parts are in proofs/.
pub spec fn Fluid.is_valid(self) -> Bool {
  opaque
  @is_linked() and @is_balanced(0) and @is_caught_up() and @is_fair() and @is_numbered()
}

// Whether each gap is one of the waiting jobs.
pub spec fn Fluid.has_real_gaps(self) -> Bool {
  opaque
  every gap: Job {
    not @gaps.has(gap) or any flow: Flow { @waiting(flow).has(gap) }
  }
}

// What's true between the fluid's calls.
pub spec fn Fluid.is_settled(self) -> Bool { @is_valid() and @has_real_gaps() }

// The flow whose job goes next. That's the one that has been overdue the longest, or else the
// current job that finishes first, of those that the sender hasn't had.
pub spec fn Fluid.next(self) -> Flow? {
  opaque
  if @overdue.items().first() is some(late) { late.flow } else { @unreleased.head()?.flow }
}

pub spec fn Fluid.has_same_next(self, before: Fluid<Flow>) -> Bool {
  @next() == before.next() and @next_gap() == before.next_gap()
}

// Whether each flow that's busy has the weight that it had before.
pub spec fn Fluid.keeps_weights(self, before: Fluid<Flow>) -> Bool {
  every flow: Flow {
    @busy_weight(flow) == 0 or @busy_weight(flow) == before.busy_weight(flow)
  }
}

// Whether the first waiting job of one flow has gone, and no other.
pub spec fn Fluid.has_sent(self, before: Fluid<Flow>, flow: Flow) -> Bool {
  before.waiting(flow).size > 0
    and @waiting(flow) == before.waiting(flow)[1..]
    and every other: Flow { other == flow or @waiting(other) == before.waiting(other) }
}

// Whether the same is true of the items' jobs.
pub spec fn Fluid.has_sent_item(self, before: Fluid<Flow>, flow: Flow) -> Bool {
  before.live(flow).size > 0
    and @live(flow) == before.live(flow)[1..]
    and every other: Flow { other == flow or @live(other) == before.live(other) }
}

// Whether one job has been added to the end of a flow, and no other has come or gone.
spec fn Fluid.has_added(self, before: Fluid<Flow>, flow: Flow, job: Job) -> Bool {
  every each: Flow {
    @waiting(each) == before.waiting(each) + if each == flow { [job] } else { [] }
  }
}

// Whether the same is true of the items' jobs.
pub spec fn Fluid.has_added_item(self, before: Fluid<Flow>, flow: Flow, job: Job) -> Bool {
  every each: Flow {
    @live(each) == before.live(each) + if each == flow { [job] } else { [] }
  }
}

pub spec fn Fluid.keeps_other_items(self, before: Fluid<Flow>, flow: Flow) -> Bool {
  every other: Flow { other == flow or @live(other) == before.live(other) }
}

// Whether a job has taken the place of the first of a flow's items' jobs.
pub spec fn Fluid.has_replaced_first(self, before: Fluid<Flow>, flow: Flow, job: Job) -> Bool {
  before.live(flow).size > 0
    and @live(flow) == [job] + before.live(flow)[1..]
    and @keeps_other_items(before, flow)
}

// Whether no job has arrived since `before`, and no weight has changed.
pub spec fn Fluid.is_later(self, before: Fluid<Flow>) -> Bool {
  @keeps_weights(before)
    and @precision == before.precision
    and @largest == before.largest
    and @has_fixed_weights == before.has_fixed_weights
    and @next_ticket == before.next_ticket
}

pub spec fn Fluid.is_unstarted(self, flow: Flow, job: Job) -> Bool {
  @share(flow) is some(share) and share.unstarted.has(job)
}

// Whether the fluid has done this much work, and shared it by weight.
pub spec fn Fluid.has_worked(self, before: Fluid<Flow>, work: Int) -> Bool {
  (every flow: Flow { @gaps_in(flow) <= before.gaps_in(flow) }) and every scale: Scale {
    if @fits(scale) {
      before.fits(scale)
        and @has_shared_by_weight(before, scale)
        and @total_backlog(scale) == before.total_backlog(scale) - work * scale.unit()
    }
  }
}

// Whether this much has been taken off one flow's backlog, and no other has changed.
pub spec fn Fluid.has_only_cut(self, before: Fluid<Flow>, flow: Flow, amount: Int) -> Bool {
  (every each: Flow { @gaps_in(each) == before.gaps_in(each) }) and every scale: Scale {
    cut = amount * scale.unit()
    if @fits(scale) {
      before.fits(scale)
        and @total_backlog(scale) == before.total_backlog(scale) - cut
        and every each: Flow {
          @backlog_on(each, scale)
            == before.backlog_on(each, scale) - if each == flow { cut } else { 0 }
        }
    }
  }
}

// Whether the next job has gone, and the fluid has that much less to do.
spec fn Fluid.has_released(self, before: Fluid<Flow>) -> Bool {
  flow = before.next() else return false
  @is_valid()
    and @has_sent(before, flow)
    and @waiting_total() == before.waiting_total() - before.waiting(flow)[0].size
}

// Whether the fluid still has some work to do on each current job.
spec fn Fluid.is_caught_up(self) -> Bool {
  opaque
  every flow: Flow {
    if @share(flow) is some(share) and @now is some(now) { now.is_before(share.finish) }
  }
}

// Whether no current job precedes this one.
spec fn Fluid.is_first(self, current: Current<Flow>) -> Bool {
  every flow: Flow {
    not ((@unreleased.get(flow) else @released.get(flow)) is some(other)
      and precedes(other, current))
  }
}
