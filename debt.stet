// Dropping a gap that no item will use, and making up the work that the fluid has done on it.
//
// That work came out of the other flows' shares, so it's a debt to them. Repaying it moves the
// fluid on while the sender stands still, so it can't always be done at once: a heavy flow that had
// just woken would get nearly all of it, and fall many items behind. It's safe once every turn that
// went while the gap's job was waiting finishes no later than the next one does.

part of fluid

type Debt {
  // The count of the fluid's `sends` when it started one of the gaps that this is for.
  started_in: Int,

  // A length of time, as it's seen by the weight that was served for that long.
  work: VirtualTime,

  // It's repaid in at most this many parts, and none is larger than one of those gaps was.
  parts: Int,
  part_size: Size,
}

// Fewer turns have gone since a job that started later, so its debt is due no later.
fn is_due_sooner(a: Debt, b: Debt) -> Bool { a.started_in > b.started_in }

// Returns the job that the fluid is working on for a flow, if that's a gap.
internal fn Fluid.current_gap(self, flow: Flow) -> Job? {
  job = try @busy.get(flow)?.job
  if @gaps.has(job) { job } else { none }
}

// Stops serving a flow's current gap, and notes the work that's been done on it as a debt.
internal fn Fluid.drop_gap(edit self, flow: Flow) {
  job = @unreleased.remove(flow)?.job else return
  edit state = @busy.get(flow) else never
  now = @now else never
  bits = max(now.denominator_bits(), state.finish.denominator_bits())
  at = change_time(now, bits, @precision)
  if is_too_long(bits, @precision) {
    @rounded_weight += state.finish.weight
    @overdue.end_instant()
  }

  // Rounding can put that time before the job's start.
  start = state.finish.before(job.size)
  finish = Frozen.of(if at.compare(start) > 0 { at.at_weight(start.weight) } else { start })
  work = finish.since(start)
  debt = Debt { started_in: state.started_in, work, parts: 1, part_size: job.size }
  state.finish = finish
  @released.add(Current { flow, job, finish })
  @debts.push(debt, is_due_sooner)
  _ = @gaps.swap_remove(job)
  @finish_due_jobs()
}

// Repays one part of a debt, or returns false if none is due. That counts as a turn, which finishes
// when the last of those that it had to wait for does.
internal fn Fluid.repay_debt(edit self) -> Bool {
  started_in = @debts.peek()?.started_in else return false
  due = @sends.last_finish(started_in)
  if due is some(time) and not @can_wait_until(time.value) { return false }

  debt = take_debts(edit @debts, @sends)
  @sends.add(due)
  part = VirtualTime.zero(1).after(debt.part_size)
  is_last = debt.work.compare(part) <= 0
  if not is_last {
    @debts.push(Debt { ..debt, work: debt.work.since(part), parts: debt.parts - 1 }, is_due_sooner)
  }

  if @now is some(now) {
    @now = now.after_work(if is_last { debt.work } else { part })
  }

  @overdue.end_instant()
  @finish_due_jobs()
  true
}

// Removes the debts that are due first, and returns them as one, at a weight of 1. Repaying one can
// give work to many jobs that are then dropped, so they'd multiply if they were kept apart.
fn take_debts(edit debts: Heap<Debt>, sends: Sends) -> Debt {
  started_in = debts.peek()?.started_in else never
  due = sends.last_finish(started_in)
  var total = Debt { started_in, work: VirtualTime.zero(1), parts: 0, part_size: 0 }
  while debts.peek() is some(next) and sends.last_finish(next.started_in) == due {
    debt = debts.pop(is_due_sooner) else never
    total = Debt {
      started_in,
      work: total.work.after_work(debt.work),
      parts: total.parts + debt.parts,
      part_size: max(total.part_size, debt.part_size),
    }
  }

  total
}

// Whether a time has come, or no job that has been started and is waiting finishes before it.
fn Fluid.can_wait_until(self, time: VirtualTime) -> Bool {
  now = @now else return true
  if time.compare(now) <= 0 { return true }
  @overdue.first() is none
    and not (@unreleased.first() is some(next) and next.finish.compare(time) < 0)
}
