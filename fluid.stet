// The ideal: an imaginary server that works on the first job of every busy flow at once, in
// proportion to the flows' weights. It also chooses which job the real sender gets next, and does
// as much work as that sender has been given, or makes up the difference.
//
// A job is an item's size and its place in line. The items themselves are kept by the queue.
// withdrawal.stet says what becomes of the job when its item is withdrawn, and debt.stet what
// becomes of a gap that no item will use.
//
// The terms in the claims are defined in spec/fluid.stet. The proofs are filed by rule, and not by
// step: proofs/steps.stet says what each step of the code does, and each file after it shows one
// rule, for every step. So `trimming_stays_fair` is in proofs/fairness.stet. A lemma that gathers
// several rules is filed under the one that it adds to the others.

part withdrawal
part debt
part spec/fluid
part proofs/sums  // Arithmetic that the others share.
part proofs/steps
part proofs/jobs      // A step adds or removes just the job that it should.
part proofs/tickets   // A ticket names one job.
part proofs/gaps      // Gaps don't disturb the items' jobs.
part proofs/balance   // No work is made or lost.
part proofs/service   // Work is shared by weight.
part proofs/arrivals  // A new job or weight moves no lead.
part proofs/fairness  // The sender is never far ahead.
part proofs/leads     // So every lead is bounded.
part proofs/choice    // The right job goes next.

import ./fraction { Fraction }
import ./ledger { Ledger }
import ./line { Line }
import ./overdue { Late, Overdue, jobs_of, size_of }
import ./past_turns { PastTurns }
import ./schedule { Current, Job, Schedule, all_but, are_oldest_first, precedes }
import ./virtual_time { Instant, Scale, VirtualTime, work_in_tick }

pub type Weight = Int where it >= 1

// Each time that a flow wakes, changes its weight or drops a gap, the denominators can be
// multiplied by the total weight. Nothing else makes them grow, so that's the only time that
// :bounded has to round.
pub type Precision = exact | bounded

const max_exact_bits = 256

type BusyFlow {
  // The flow's current job, and when the fluid will finish it. One of the schedules has the same
  // two, so only `set_current` may change them.
  job: Job,
  finish: Frozen<VirtualTime>,

  // How many turns had gone when the fluid started that job.
  started_in: Int,
  unstarted: Line<()>,
}
  claim @finish.weight <= Int.max_value()

// Gives a flow its current job and finish, here and in a schedule. The other mustn't have the flow.
fn BusyFlow.set_current<Flow: Key + Copy + Owned>(
  edit self,
  edit schedule: Schedule<Flow>,
  take flow: Flow,
  job: Job,
  take finish: VirtualTime,
) {
  proved require finish.weight <= Int.max_value()

  @job = job
  @finish = Frozen.of(finish)
  schedule.put(Current { flow, job, finish: @finish })
}

pub type Fluid<Flow: Key + Copy + Owned> {
  pub readonly precision: Precision,

  // Its weight is the busy flows' total. With none busy, there's no time to keep.
  now: VirtualTime? = none,
  busy: Map<Flow, BusyFlow> = Map(),

  // Each busy flow has exactly one current job. They're split by whether the sender has had them.
  unreleased: Schedule<Flow> = Schedule(),
  released: Schedule<Flow> = Schedule(),

  overdue: Overdue<Flow> = Overdue(),
  pub readonly next_ticket: Int = 0,

  // The waiting jobs whose items have been withdrawn.
  gaps: Set<Job> = Set(),

  // The work that was done on gaps which have been dropped, and that's still to be made up.
  debts: Ledger = Ledger(),

  // The turns that have gone, apart from jobs of size 0. Those since a job started have overtaken
  // it, so they settle whether it's free to withdraw, how far its gap is trimmed and when its debt
  // is due.
  turns: PastTurns = PastTurns(),

  // The weight that has come or gone at a rounded time, since no flow was last busy. It limits what
  // could be rounding and not work.
  rounded_weight: i128 = 0,

  // A scale that's fine enough for every time so far.
  grain: ProofOnly<Scale> = proof_only(Scale { steps_in_tick: 1 }),

  // The largest job so far, and whether no busy flow's weight has changed since a job last arrived
  // with none busy.
  pub readonly largest: ProofOnly<Size> = proof_only(0),
  pub readonly has_fixed_weights: ProofOnly<Bool> = proof_only(true),
}
  claim every method { @precision == old @precision }
  claim every method except [add] {
    @largest == old @largest and @next_ticket == old @next_ticket
  }
  claim every method except [
    withdraw,
    leave_gap,
    leave_trimmed_gap,
    pass_gap,
    drop_gap,
    drop_current_job,
    repay_debt,
    make_up_work,
  ] { @has_same_gaps(old self) }
  claim every method except [add, set_weight] { @has_fixed_weights == old @has_fixed_weights }

internal fn Fluid.new(precision: Precision) -> Fluid<Flow> {
  claim result.is_settled() and result.precision == precision and result.gap_and_debt_count() == 0
  claim result.largest == 0 and result.has_fixed_weights
  claim every flow: Flow {
    result.live(flow).size == 0 and result.busy_weight(flow) == 0
  }

  fluid = Fluid<Flow> { precision }
  proof idle_is_balanced(fluid)
  proof idle_is_fair(fluid)
  fluid
}

// Gives a flow another job. The weight only matters if the flow isn't busy already.
internal fn Fluid.add(edit self, flow: Flow, weight: Weight, size: Size) {
  spec added = Job { ticket: old @next_ticket, size }

  proved require @is_settled()

  claim @is_settled() and @has_added_item(old self, flow, added) and @next_ticket > added.ticket
  claim every each: Flow {
    @busy_weight(each) == 0
      or @busy_weight(each) == (old self).busy_weight(each)
      or (each == flow and @busy_weight(each) == weight)
  }

  claim @has_only_added(old self, flow, size, weight)
  claim (@next() == flow and @next_gap() is none) or @has_same_next(old self)
  claim @largest == max(old @largest, size)
  claim @has_fixed_weights == (old @has_fixed_weights or (old self).is_idle())

  proof is_ready(self, 0)
  proof next_ticket_is_new(self)
  job = Job { ticket: @next_ticket, size }
  proof new_job_is_no_gap(self, job)
  @next_ticket += 1
  @largest = proof_only(max(@largest, size))
  if edit @busy.get(flow) is some(state) {
    state.unstarted.push(job, ())
    proof appending_keeps_jobs(old self, self, flow, job)
    proof appending_keeps_balance(old self, self, flow, job)
    proof appending_stays_fair(old self, self, flow, job)
    proof appending_only_adds(old self, self, flow, job, weight)
    proof adding_stays_settled(old self, self, flow, job)
    return
  }

  @has_fixed_weights = proof_only(@has_fixed_weights or (old self).is_idle())
  if size == 0 {  // It's finished as soon as it starts, so the flow stays idle.
    @overdue.add(flow, job)
    proof skipping_only_adds(old self, self, flow, job, weight)
    proof adding_stays_settled(old self, self, flow, job)
    return
  }

  start = @join(weight)
  prove (old self).links(flow) and @unreleased.get(flow) is none
  finish = Frozen.of(start.after(size))
  @busy[flow] = BusyFlow { job, finish, started_in: @turns.count, unstarted: Line() }
  @unreleased.put(Current { flow, job, finish })
  @grain = proof_only(@grain_for(flow))
  proof changes_one_flow(old self, self, flow)
  proof waking_keeps_jobs(old self, self, flow, job, start)
  proof waking_keeps_balance(old self, self, flow, job, start)
  proof waking_stays_fair(old self, self, flow, job, start)
  proof waking_finishes_nothing(old self, self, flow, job, start)
  proof waking_only_adds(old self, self, flow, job, start)
  proof adding_stays_settled(old self, self, flow, job)
}

// Returns the flow whose job is to be released next: of the jobs that the fluid has started, the
// one that it finishes first. The fluid and the sender have done the same amount of work, so if any
// job is waiting, then one of those that are waiting has been started, or a debt is due.
internal fn Fluid.next_flow(self) -> read Flow? {
  proved require @is_valid()
  claim result == @next()
  claim if result is some(flow) {
    @waiting(flow).size > 0
  } else {
    @has_debts() or every flow: Flow { @waiting(flow).size == 0 }
  }

  proof has_something_started(self)
  if @overdue.first() is some(late) { return late.flow }
  (try @unreleased.first()).flow
}

// Returns the job that `next_flow` chose.
fn Fluid.next_job(self) -> Job? {
  claim result == (@overdue.items().first()?.job else @unreleased.head()?.job)

  @overdue.first()?.job else @unreleased.first()?.job
}

// Gives the sender the job that `next_flow` chose, and does as much work as it takes.
internal fn Fluid.send(edit self) {
  proved require @is_settled(), @next() is not none, @next_gap() is none
  claim @is_settled() and @keeps_weights(old self)
  claim (old self).next() is some(flow)
    and @has_sent_item(old self, flow)
    and @has_worked(old self, (old self).live(flow)[0].size)

  @release()
  proof sending_keeps_gaps(old self, self)
  proof releasing_shares_work(old self, self, none, (old self).waiting_total() - @waiting_total())
}

// Releases the next job, whether or not it's a gap, and does as much work as that job takes.
fn Fluid.release(edit self) {
  proved require @is_valid(), @next() is not none
  claim @has_released(old self) and @continues(old self)

  @count_turn()
  size = @hand_over()
  @serve(size)
}

// Counts the next job's turn, if it takes any work.
fn Fluid.count_turn(edit self) {
  proved require @is_valid(), @next() is not none
  claim identical(self, Fluid { ..old self, turns: @turns })
  claim @is_valid() and @next() == (old self).next()
  claim @next() is some(flow) and @has_counted(flow, @waiting(flow)[0].size)
  claim every flow: Flow { @waiting(flow) == (old self).waiting(flow) }
  claim @continues(old self) and @waiting_total() == (old self).waiting_total()

  if @next_job() is some(job) and job.size > 0 {
    finish = if @overdue.first() is none { @unreleased.first()?.finish } else { none }
    @turns.add(finish)
    proof counting_stays_valid(old self, self, finish)
    proof head_finishes_first(self)
  }
}

// Changes the weight of a flow from now on, if it's busy.
internal fn Fluid.set_weight(edit self, flow: Flow, weight: Weight) {
  proved require @is_valid()
  claim @is_valid()
  claim every each: Flow { @waiting(each) == (old self).waiting(each) }
  claim every each: Flow {
    @busy_weight(each) == 0
      or @busy_weight(each) == if each == flow { weight } else { (old self).busy_weight(each) }
  }

  spec was = (old self).busy_weight(flow)
  claim @has_only_added(old self, flow, 0, if was == 0 { 0 } else { (weight - was).abs() })
  claim @has_fixed_weights == (old @has_fixed_weights and (was == 0 or was == weight))

  proof is_ready(self, 0)
  old_finish = @busy.get(flow)?.finish else return
  change = i128(weight) - old_finish.weight
  if change == 0 { return }

  at = @change_time(Int(change.abs()), old_finish)
  now = @now else never
  @now = now.reweighted(change, at)
  edit state = @busy.get(flow) else never
  edit schedule = if @unreleased.job(flow) is none { @released } else { @unreleased }
  state.set_current(edit schedule, flow, state.job, old_finish.reweighted(change, at))
  @has_fixed_weights = proof_only(false)
  @grain = proof_only(@grain_for(flow))
  proof changes_current(old self, self, flow)

  proof reweighting_keeps_jobs(old self, self, flow, at)
  proof reweighting_keeps_balance(old self, self, flow, at)
  proof reweighting_stays_fair(old self, self, flow, at)
  spec reweighted = self
  @finish_due_jobs()  // Rounding can move `now` a little further on.
  proof reweighting_adds_nothing(old self, reweighted, self, flow, at)
}

// Whether the fluid has any work left for a flow.
internal fn Fluid.is_busy(self, flow: Flow) -> Bool {
  claim result == (@busy_weight(flow) > 0)

  @busy.has(flow)
}

// Returns the work that the fluid still has to do for a flow.
internal fn Fluid.backlog(self, flow: Flow) -> Fraction {
  proved require @is_valid()
  claim every scale: Scale {
    if @fits(scale) { result.equals(@backlog_on(flow, scale), scale.unit()) }
  }

  proof is_ready(self, 0)
  state = @busy.get(flow) else return Fraction.from_int(0)
  now = @now else never
  current = state.finish.work_since(now)
  backlog = current.add_int(state.unstarted.total_size)
  proof adding_unstarted(self, flow, current, backlog)
  backlog
}

// Adds a flow's weight to the busy total, and returns the time at which that flow starts. It starts
// at the present, which is why it earns nothing while it's idle.
fn Fluid.join(edit self, weight: Weight) -> VirtualTime {
  proved require @total_weight() <= max_total_weight
  proved require every scale: Scale {
    if @fits(scale) { @times_fit(scale) }
  }

  claim identical(self, Fluid {
    ..old self,
    now: @now,
    rounded_weight: @rounded_weight,
    turns: @turns,
  })

  claim @turns.count == old @turns.count and (old @now is none or identical(@turns, old @turns))
  claim result.weight == weight and @has_joined(old self, result)

  if @now is none {
    @now = VirtualTime.zero(weight)
    @rounded_weight = 0
    @turns.forget()
    return VirtualTime.zero(weight)
  }

  start = @change_time(weight, finish: none)
  now = @now else never
  @now = now.reweighted(weight, start)
  start.at_weight(weight)
}

// Returns the time from which some weight comes or goes. `finish` is that of the flow whose weight
// it is, or none if that flow is waking. This is the only place where :bounded rounds. Rounding up
// would leave a waking flow's first job unstarted, and cost it a turn.
fn Fluid.change_time(edit self, weight: Weight, finish: Frozen<VirtualTime>?) -> VirtualTime {
  proved require @now is not none
  claim identical(self, Fluid { ..old self, rounded_weight: @rounded_weight, overdue: @overdue })
  claim @keeps_overdue(old self) and (finish is not none or identical(@overdue, old @overdue))
  claim if @precision == :exact or @longest_denominator(finish) <= 256 {
    identical(some(result), @now)
  }

  claim every scale: Scale {
    if @now_fits(scale) {
      result.fits(scale) and @may_change_at(result.on(scale), scale)
    }
  }

  now = @now else never
  if @precision == :exact or @longest_denominator(finish) <= max_exact_bits { return now }
  @rounded_weight += weight

  // A busy flow may be giving up weight early, which hands the others more work. That moves the
  // time on, so any job that it finishes is later than those that are overdue. Waking never moves
  // the time on, so it stays in the same instant, where ties go by age.
  if finish is not none { @overdue.end_instant() }
  now.rounded_down()
}

// Returns the most bits among the times that a change alters. Two flows' fractions can cancel in
// `now`, so it may be short while a flow's finish is long.
fn Fluid.longest_denominator(self, finish: Frozen<VirtualTime>?) -> Int {
  max(@now?.denominator_bits() else 0, finish?.denominator_bits() else 0)
}

// Counts the next job as the sender's, and returns its size.
fn Fluid.hand_over(edit self) -> Size {
  proved require @is_valid(), @next() is some(flow) and @has_counted(flow, @waiting(flow)[0].size)
  claim @is_linked() and @is_balanced(result) and @is_caught_up() and @is_fair() and @is_numbered()
  claim (old self).next() is some(flow) and @has_sent(old self, flow)
  claim (old self).next() is some(flow) and result == (old self).waiting(flow)[0].size
  claim @continues(old self) and @waiting_total() == (old self).waiting_total() - result
  claim if (old self).overdue.items().size == 0 and (old self).next() is some(flow) {
    @share(flow) is some(share) and share.unsent is none
  }

  if @overdue.pop_first() is some(late) {
    proof sending_keeps_jobs(old self, self, late.flow, late.job.size)
    proof sending_keeps_balance(old self, self, late.flow, late.job.size)
    proof sending_stays_fair(old self, self, late.flow, late.job.size)
    proof sending_continues(old self, self, late.flow, late.job.size)
    return late.job.size
  }

  current = @unreleased.remove_first() else never
  spec flow = current.flow
  proof head_finishes_first(old self)
  size = current.job.size
  @released.put(current)

  proof sending_keeps_jobs(old self, self, flow, size)

  // This is the only step that can put the sender ahead, so it's where the bound is earned.
  proof sending_stays_fair(old self, self, flow, size)
  proof sending_keeps_balance(old self, self, flow, size)
  size
}

fn Fluid.serve(edit self, amount: Size) {
  proved require @is_linked(), @is_balanced(amount), @is_fair(), @is_numbered()
  proved require amount > 0 or @is_caught_up()
  claim @is_valid()
  claim every flow: Flow { @waiting(flow) == (old self).waiting(flow) }
  claim @continues(old self) and @waiting_total() == (old self).waiting_total()

  proof is_ready(self, amount)
  if amount == 0 { return }
  now = @now else never
  @now = now.after(amount)
  @overdue.end_instant()
  @grain = proof_only(@grain_for_now())
  proof serving_keeps_balance(old self, self, amount)
  proof serving_stays_fair(old self, self, amount)
  proof serving_continues(old self, self, amount)
  @finish_due_jobs()
}

// Catches up with `now`, one job at a time.
fn Fluid.finish_due_jobs(edit self) {
  proved require @is_linked(), @is_balanced(0), @is_fair(), @is_numbered()
  claim terminates
  claim @is_valid()
  claim every flow: Flow { @waiting(flow) == (old self).waiting(flow) }
  claim @continues(old self) and @waiting_total() == (old self).waiting_total()
  claim @keeps_weights(old self)

  while @finish_first_job() {
    decreases @jobs_left()

    // Finishing a job keeps every rule but `is_caught_up`.
    invariant @is_linked() and @is_balanced(0) and @is_fair() and @is_numbered()

    // It keeps the fluid on its course.
    invariant @continues(old self) and @waiting_total() == (old self).waiting_total()

    // It changes nothing that's waiting.
    invariant every flow: Flow { @waiting(flow) == (old self).waiting(flow) }
  }
}

// Finishes one job, or returns false if none is due. A flow that runs out hands its unused share to
// the others, which moves `now` further on.
fn Fluid.finish_first_job(edit self) -> Bool {
  proved require @is_linked(), @is_balanced(0), @is_fair(), @is_numbered()
  claim @is_linked() and @is_balanced(0) and @is_fair() and @is_numbered()
  claim result or @is_caught_up()
  claim if result { 0 <= @jobs_left() < (old self).jobs_left() }
  claim every flow: Flow { @waiting(flow) == (old self).waiting(flow) }
  claim @continues(old self) and @waiting_total() == (old self).waiting_total()

  proof is_ready(self, 0)
  done = @pop_finished() else return false
  spec (flow, ended) = (done.flow, done.finish.value)
  edit state = @busy.get(done.flow) else never
  if state.unstarted.pop_first()?.job is some(job) {
    finish = done.finish.after(job.size)
    state.started_in = @turns.count
    state.set_current(edit @unreleased, done.flow, job, finish)
  } else {
    _ = @busy.swap_remove(done.flow)
    now = @now else never
    @now = now.without(done.finish.value)
  }

  @grain = proof_only(@grain_for(flow))
  proof changes_current(old self, self, flow)
  prove (old self).share(flow) is some(was) and identical(was.finish, ended)
  proof finishing_keeps_jobs(old self, self, flow)
  proof finishing_keeps_balance(old self, self, flow)
  proof finishing_stays_fair(old self, self, flow)
  proof finishing_continues(old self, self, flow)
  proof finishing_leaves_fewer(old self, self, flow)
  true
}

// Removes the current job that finishes first, if its time has come.
fn Fluid.pop_finished(edit self) -> Current<Flow>? {
  proved require @is_linked(), @is_numbered()
  claim if result is some(done) {
    @has_popped(old self, done)
      and (old self).is_first(done)
      and old @now is some(now)
      and not now.is_before(done.finish.value)
  } else {
    identical(self, old self) and @is_caught_up()
  }

  now = try @now
  is_released = @released.first() is some(sent)
    and not (@unreleased.first() is some(unsent) and unsent.finishes_before(sent))

  edit schedule = if is_released { @released } else { @unreleased }
  first = try schedule.first()
  prove (old self).is_first(first)
  order = first.finish.compare(now)
  if order > 0 {
    proof nothing_is_due(old self, first)
    return none
  }

  done = try schedule.remove_first()
  if not is_released {
    prove (old self).links(done.flow)
    proof can_be_overdue(old self, done.flow, done.job)
    @overdue.add(done.flow, done.job)
    if order < 0 { @overdue.end_instant() }
  }

  done
}
