// Withdrawing a job from the fluid.
//
// A job that the fluid has done no work on is taken away. Any other stays as a gap: the fluid goes
// on serving it, and when its turn comes it's released to nobody.

part of fluid

// Withdraws a waiting job. This may make a gap the next to go, so follow it with `pass_gaps`.
internal fn Fluid.withdraw(edit self, flow: Flow, job: Job) {
  if edit @busy.get(flow) is some(state) and state.unstarted.remove(job.ticket) is not none {
    return
  }

  if @is_untouched(flow, job) and @unreleased.remove(flow) is not none {
    @rewind(flow)
    @finish_due_jobs()
    return
  }

  if not @overdue.remove_weightless(job.ticket) { @gaps.add(job) }
}

// Releases gaps until the next job isn't one.
internal fn Fluid.pass_gaps(edit self) {
  while not @gaps.is_empty() and @next_job() is some(job) and @gaps.swap_remove(job) { @release() }
}

// Whether a job is its flow's current one, and the fluid has done no work on it. What rounding
// could account for isn't work, unless something has been sent since the job started.
fn Fluid.is_untouched(self, flow: Flow, job: Job) -> Bool {
  state = @busy.get(flow) else return false
  if state.job != job { return false }
  if job.size == 0 { return true }
  if state.started_in != @sends { return false }

  now = @now else never
  left = state.finish.work_since(now)
  left.add_int(-job.size).compare(work_in_tick(-@rounded_weight)) >= 0
}

// Puts a flow back to just before its current job, as if the sender had been given one that
// finishes where that job starts. The caller has taken the job out of its schedule.
fn Fluid.rewind(edit self, flow: Flow) {
  edit state = @busy.get(flow) else never
  finish = Frozen.of(state.finish.before(state.job.size))
  state.finish = finish
  @released.add(Current { flow, job: state.job, finish })
}
