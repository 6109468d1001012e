// Dropping a gap that no item will use, and making up the work that the fluid has done on it.
//
// That work came out of the other flows' shares, so it's a debt to them. Repaying it moves the
// fluid on while the sender stands still, so it can't always be done at once: a heavy flow that had
// just woken would get nearly all of it, and fall many items behind. It's safe once every turn that
// went while the gap's job was waiting finishes no later than the next one does.

part of fluid

// Returns the job that the fluid is working on for a flow, if that's a gap.
internal fn Fluid.current_gap(self, flow: Flow) -> Job? {
  job = try @unreleased.job(flow)
  if @gaps.has(job) { job } else { none }
}

// Stops serving a flow's current gap, and notes the work that's been done on it as a debt.
internal fn Fluid.drop_gap(edit self, flow: Flow, job: Job) {
  proved require @is_settled(), @current_gap(flow) == job
  claim @is_settled() and @keeps_weights(old self)
  claim every each: Flow { @live(each) == (old self).live(each) }

  @drop_current_job(flow, job)
  @finish_due_jobs()
  spec ended = self
  _ = @gaps.swap_remove(job)
  proof dropping_keeps_items(old self, ended, self, flow, job)
}

// Has a flow's current job finish at the present, as if the sender had been given that much of it.
fn Fluid.drop_current_job(edit self, flow: Flow, job: Job) {
  proved require @is_valid(), @unreleased.job(flow) == job
  claim @is_linked() and @is_balanced(0) and @is_fair() and @is_numbered()
  claim @has_lost(old self, flow, job) and @keeps_weights(old self)
  claim identical(@gaps, old @gaps) and (old self).waiting(flow).has(job)

  proof is_ready(self, 0)
  prove @links(flow) and @busy_weight(flow) > 0
  current = @unreleased.remove(flow) else never
  weight = current.finish.weight
  at = @change_time(Int(weight), current.finish).at_weight(weight)
  edit state = @busy.get(flow) else never

  // Rounding can put that time before the job's start.
  start = state.finish.before(job.size)
  spec end = at
  state.set_current(edit @released, flow, job, if at.compare(start) > 0 { at } else { start })
  spec ended = state.finish.value
  span = state.finish.since(start)
  @debts.add(state.started_in, span, job.size)
  @grain = proof_only(@grain_for(flow).refined_for(start))
  proof changes_current(old self, self, flow)

  // The debt is the work from the job's start to its new finish.
  prove every scale: Scale {
    if @fits(scale) {
      ended.on(scale) == max(end.on(scale), start.on(scale))
        and span.fits(scale)
        and span.work_on(scale) == ended.work_on(scale) - start.work_on(scale)
    }
  } by {
    virtual_time.order_in_steps(start, end, scale)
  }

  proof dropping_removes_one(old self, self, flow, job, end, span)
  proof dropping_keeps_balance(old self, self, flow, job, end, span)
  proof dropping_stays_fair(old self, self, flow, job, end, span)
}

// Repays one part of a debt, or returns false if none is due. That counts as a turn, which finishes
// when the last of those that it had to wait for does.
internal fn Fluid.repay_debt(edit self) -> Bool {
  proved require @is_settled()
  claim if result {
    @is_settled()
      and @keeps_weights(old self)
      and @has_worked(old self, 0)
      and @gap_and_debt_count() < (old self).gap_and_debt_count()
      and @gap_size() == (old self).gap_size()
      and every flow: Flow { @live(flow) == (old self).live(flow) }
  } else {
    identical(self, old self) and (@next() is not none or not @has_debts())
  }

  started_in = @debts.first_started_in() else return false
  due = @turns.last_finish(started_in)
  if due is some(time) and not @can_wait_until(time.value) { return false }

  @turns.add(due)
  proof counting_stays_valid(old self, self, due)
  proof due_debt_may_be_repaid(old self, self, started_in, due)
  @make_up_work()
  @finish_due_jobs()
  proof keeps_gaps(old self, self)
  proof releasing_shares_work(old self, self, none, 0)
  true
}

// Moves the time on by one part of the debt that's due first.
fn Fluid.make_up_work(edit self) {
  proved require @is_valid(),
    @debts.first_started_in() is some(started_in) and @may_repay(started_in)
  claim @is_linked() and @is_balanced(0) and @is_fair() and @is_numbered()
  claim every flow: Flow { @waiting(flow) == (old self).waiting(flow) }
  claim @continues(old self) and @waiting_total() == (old self).waiting_total()
  claim identical(@gaps, old @gaps) and @debts.parts() < (old @debts).parts()

  proof is_ready(self, 0)
  spec started_in = @debts.first_started_in() else 0
  prove @debts.fits(@grain)
  part = @debts.take_part(@turns)
  if @now is some(now) { @now = now.after_work(part) }
  @overdue.end_instant()
  @grain = proof_only(@grain_for_now())
  proof repaying_keeps_balance(old self, self, part, started_in)
  proof repaying_stays_fair(old self, self, part, started_in)
  proof repaying_continues(old self, self, part, started_in)
}

// Whether a time has come, or no job that has been started and is waiting finishes before it.
fn Fluid.can_wait_until(self, time: VirtualTime) -> Bool {
  claim result
    == (not (@now is some(now) and now.is_before(time))
      or (@overdue.items().size == 0
        and not (@unreleased.head() is some(next) and next.finish.is_before(time))))

  now = @now else return true
  if time.compare(now) <= 0 { return true }
  @overdue.first() is none
    and not (@unreleased.first() is some(next) and next.finish.compare(time) < 0)
}
