// Withdrawing a job from the fluid.
//
// A job that the fluid has done no work on is taken away. Any other stays as a gap, and kept.stet
// says what becomes of its turn. The fluid only goes on serving a gap for as long as it has to, so
// the size of a withdrawn item buys nothing.

part of fluid

// Withdraws a waiting job, and returns whether it left a gap. Either way, a gap may then be next.
internal fn Fluid.withdraw(edit self, flow: Flow, job: Job) -> Bool {
  proved require @is_settled(), @live(flow).has(job)
  claim @is_settled() and @keeps_weights(old self)
  claim @live(flow) == all_but((old self).live(flow), job.ticket)
  claim @keeps_other_items(old self, flow)

  if @remove_unstarted(flow, job) or @remove_untouched(flow, job) or @remove_zero_sized(flow, job) {
    proof removing_keeps_gaps(old self, self, flow, job)
    return false
  }

  if not @leave_trimmed_gap(flow, job) { @leave_gap(flow, job) }
  true
}

// Puts a shorter gap in place of a flow's current job, if it has work to spare. That still finishes
// no sooner than the turns that have overtaken the job, since it's behind by what they're ahead by.
fn Fluid.leave_trimmed_gap(edit self, flow: Flow, job: Job) -> Bool {
  proved require @is_settled(), @live(flow).has(job)
  claim if result {
    @is_settled()
      and @keeps_weights(old self)
      and @live(flow) == all_but((old self).live(flow), job.ticket)
      and @keeps_other_items(old self, flow)
  } else {
    identical(self, old self)
  }

  if @unreleased.job(flow) != job { return false }
  proof is_ready(self, 0)
  edit state = @busy.get(flow) else never
  now = @now else never
  started_in = state.started_in
  due = @turns.last_finish(started_in)
  end = if due is some(time) and time.compare(now) > 0 { time.value } else { now }
  spare = state.finish.whole_work_since(end, job.size)
  if spare == 0 { return false }

  gap = job.shortened_by(spare)
  state.set_current(edit @unreleased, flow, gap, state.finish.before(spare))
  spec sooner = state.finish.value
  @gaps.add(gap)
  @grain = proof_only(@grain_for(flow).refined_for(end))
  proof changes_current(old self, self, flow)

  // The gap outlasts each turn that has overtaken the job.
  prove every at: Instant {
    if @fits(at.scale) and @turns.outlasts(started_in, at) { sooner.on(at.scale) > at.time }
  } by {
    if due is some(time) { virtual_time.later_has_more_steps(end, time.value, at.scale) }
  }

  proof trimming_replaces_one(old self, self, flow, job, gap)
  proof trimming_keeps_balance(old self, self, flow, job, gap)
  proof trimming_stays_fair(old self, self, flow, job, gap)
  spec trimmed = self
  @finish_due_jobs()
  proof keeps_gaps(trimmed, self)
  true
}

// Makes a gap of a job that the fluid has started.
internal fn Fluid.leave_gap(edit self, flow: Flow, job: Job) {
  proved require @is_settled(), @live(flow).has(job), not @is_unstarted(flow, job)
  claim @is_settled() and @keeps_weights(old self)
  claim @live(flow) == all_but((old self).live(flow), job.ticket)
  claim @keeps_other_items(old self, flow)

  @gaps.add(job)
  proof noting_a_gap(old self, self, flow, job)
}

// Returns the next job if it's a gap.
internal fn Fluid.next_gap(self) -> Job? {
  if @gaps.is_empty() { return none }
  job = try @next_job()
  if @gaps.has(job) { job } else { none }
}

// Returns the whole units of work that the fluid has done on the next job.
internal fn Fluid.work_on_next(self) -> Size {
  proved require @is_valid()
  claim result <= (@next_job()?.size else 0)

  if @overdue.first() is some(late) { return late.job.size }
  next = @unreleased.first() else return 0
  proof is_ready(self, 0)
  prove @links(next.flow) and @busy_weight(next.flow) > 0
  now = @now else never
  now.at_weight(next.finish.weight)
    .whole_work_since(next.finish.before(next.job.size), next.job.size)
}

// Releases the gap that's next, after cutting it down to what it's worth, unless the fluid has
// finished it. Any more work that has been done on it goes to its flow's next job.
internal fn Fluid.pass_gap(edit self, worth: Size) {
  proved require @is_settled(), @next_gap() is not none
  spec size = (old self).next_gap()?.size else 0
  claim @is_settled() and @keeps_weights(old self) and @has_worked(old self, size)
  claim @gap_and_debt_count() < (old self).gap_and_debt_count()
    and @gap_size() == (old self).gap_size() - size
  claim every flow: Flow { @live(flow) == (old self).live(flow) }

  job = @next_job() else never
  if @overdue.first() is none and worth < job.size { @release_part(worth) } else { @release() }
  spec released = self
  _ = @gaps.swap_remove(job)
  proof passing_keeps_items(old self, released, self, job)
  proof releasing_shares_work(old self, self, (old self).next(), job.size)
}

// Releases the next job, which isn't overdue, as if this were its size.
fn Fluid.release_part(edit self, size: Size) {
  proved require @is_valid(), @overdue.items().size == 0
  proved require @next_job() is some(job) and size <= job.size
  claim @has_released(old self) and @continues_but(old self, (old self).next())

  proof next_is_first(self)
  next = copy (@next_flow() else never)
  spec flow = next
  @count_turn()
  spare = @hand_over() - size
  spec whole = self
  proof is_ready(self, size + spare)
  edit state = @busy.get(next) else never
  state.set_current(edit @released, next, state.job, state.finish.before(spare))
  @grain = proof_only(@grain_for(flow))
  proof changes_current(whole, self, flow)
  prove @is_linked() and @has_cut(whole, flow, spare)
  proof cutting_keeps_jobs(whole, self, flow, spare)
  proof cutting_keeps_balance(whole, self, flow, size, spare)
  proof cutting_stays_fair(whole, self, flow, spare)
  spec cut = self
  if size > 0 { @serve(size) } else { @finish_due_jobs() }
  proof cutting_continues(old self, whole, cut, self, flow, spare)
}

// Puts a shorter job in place of that of a flow's first item, unless the fluid has started it.
// Returns whether it did.
internal fn Fluid.shorten(edit self, flow: Flow, job: Job) -> Bool {
  proved require @is_settled(),
    @live(flow).first() is some(first) and first.ticket == job.ticket and first.size >= job.size
  claim if result {
    @is_settled()
      and @keeps_weights(old self)
      and @next_gap() == (old self).next_gap()
      and @has_replaced_first(old self, flow, job)
      and @has_only_cut(old self, flow, (old self).live(flow)[0].size - job.size)
  } else {
    identical(self, old self)
  }

  edit state = @busy.get(flow) else return false
  if state.unstarted.first_job()?.ticket != job.ticket { return false }
  state.unstarted.resize_first(job.size)
  proof changes_one_flow(old self, self, flow)
  proof shortening_replaces_one(old self, self, flow, job)
  proof shortening_only_cuts(old self, self, flow, job)
  true
}

fn Fluid.remove_unstarted(edit self, flow: Flow, job: Job) -> Bool {
  proved require @is_valid(), @waiting(flow).has(job)
  claim if result { @has_removed(old self, flow, job) } else { identical(self, old self) }
  claim result or not @is_unstarted(flow, job)

  edit state = @busy.get(flow) else return false
  if state.unstarted.remove(job.ticket) is none { return false }
  proof changes_one_flow(old self, self, flow)
  proof unqueuing_removes_one(old self, self, flow, job)
  true
}

// Removes a flow's current job if the fluid has done no work on it. The flow goes back to just
// before that job, as if the sender had been given one that finishes where it starts.
fn Fluid.remove_untouched(edit self, flow: Flow, job: Job) -> Bool {
  proved require @is_valid(), @waiting(flow).has(job)
  claim if result { @has_removed(old self, flow, job) } else { identical(self, old self) }

  proof is_ready(self, 0)
  start = @start_if_untouched(flow, job) else return false
  if @unreleased.remove(flow) is none { return false }
  edit state = @busy.get(flow) else never
  state.set_current(edit @released, flow, job, start)
  @grain = proof_only(@grain_for(flow))
  proof changes_current(old self, self, flow)
  proof rewinding_removes_one(old self, self, flow, job)
  proof rewinding_keeps_balance(old self, self, flow, job)
  proof rewinding_stays_fair(old self, self, flow, job)
  @finish_due_jobs()
  true
}

// Removes an overdue job if its size is 0.
fn Fluid.remove_zero_sized(edit self, flow: Flow, job: Job) -> Bool {
  proved require @is_valid(), @waiting(flow).has(job)
  claim if result { @has_removed(old self, flow, job) } else { identical(self, old self) }

  if job.size > 0 or not @overdue.remove_zero_sized(job.ticket) { return false }
  proof withdrawing_zero_sized_removes_one(old self, self, flow, job)
  true
}

// Returns a job's start, if it's its flow's current one and the fluid has done no work on it. What
// rounding could account for isn't work, unless a turn has gone since the job started.
fn Fluid.start_if_untouched(self, flow: Flow, job: Job) -> VirtualTime? {
  proved require @is_valid()
  claim if result is some(start) {
    @busy.get(flow) is some(state)
      and state.job == job
      and state.started_in == @turns.count
      and identical(start, state.finish.before(job.size))
  }

  state = try @busy.get(flow)
  if state.job != job or state.started_in != @turns.count { return none }

  proof is_ready(self, 0)
  prove @busy_weight(flow) > 0
  now = @now else never

  // This is quicker, and settles it for a job that has just woken its flow at a rounded time.
  start = state.finish.before(job.size)
  if start.weight <= @rounded_weight and start.is_in_same_tick(now) { return start }

  done = Fraction.from_int(job.size).sub(state.finish.work_since(now))
  if done.compare(work_in_tick(@rounded_weight)) <= 0 { start } else { none }
}
