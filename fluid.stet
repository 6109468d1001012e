// The ideal: an imaginary server that works on the first job of every busy flow at once, in
// proportion to the flows' weights. It also chooses which job the real sender gets next, and does
// exactly as much work as that sender has been given.
//
// A job is an item's size and its place in line. The items themselves are kept by the queue.

import ./fraction { Fraction }
import ./schedule { Current, Job, Schedule }
import ./virtual_time { VirtualTime }

pub type Weight = Int where it >= 1

// Each time that a flow wakes or changes its weight, the denominators can be multiplied by the
// total weight. Nothing else makes them grow, so that's the only time that :bounded has to round.
pub type Precision = exact | bounded

const max_exact_bits = 256

type BusyFlow { finish: Frozen<VirtualTime>, unstarted: Deque<Job>, unstarted_size: i128 }

// A job that the fluid has finished, but that the sender hasn't had yet.
type Overdue<Flow: Key + Copy + Owned> { flow: Flow, size: Size }

pub type Fluid<Flow: Key + Copy + Owned> {
  precision: Precision,

  // Its weight is the busy flows' total. With none busy, there's no time to keep.
  now: VirtualTime? = none,
  busy: Map<Flow, BusyFlow> = Map(),

  // Each busy flow has exactly one current job. They're split by whether the sender has had them.
  unreleased: Schedule<Flow> = Schedule(),
  released: Schedule<Flow> = Schedule(),

  // These are in the order that they finished.
  overdue: Deque<Overdue<Flow>> = Deque(),
  next_ticket: Int = 0,
}

pub fn Fluid.new(precision: Precision) -> Fluid<Flow> { Fluid { precision } }

// Gives a flow another job. The weight only matters if the flow isn't busy already.
pub fn Fluid.add(edit self, flow: Flow, weight: Weight, size: Size) {
  job = Job { ticket: @next_ticket, size }
  @next_ticket += 1
  if edit @busy.get(flow) is some(state) {
    state.unstarted.push_back(job)
    state.unstarted_size += size
    return
  }

  finish = Frozen.of(@join(weight).after(size))
  @busy[flow] = BusyFlow { finish, unstarted: Deque(), unstarted_size: 0 }
  @unreleased.add(Current { flow, job, finish })
  @finish_due_jobs()  // A job of size 0 is finished as soon as it starts.
}

// Returns the flow whose job is to be released next: of the jobs that the fluid has started, the
// one that it finishes first. The fluid and the sender have done the same amount of work, so if any
// job is waiting, then one of those that are waiting has been started.
pub fn Fluid.next_flow(self) -> read Flow? {
  if @overdue.first() is some(late) { return late.flow }
  (try @unreleased.first()).flow
}

// Gives the sender the job that `next_flow` chose, and does as much work as that job takes.
pub fn Fluid.release(edit self) {
  if @overdue.pop_front() is some(late) {
    @serve(late.size)
    return
  }

  current = @unreleased.remove_first() else panic("a job is only released if one is waiting")
  size = current.job.size
  @released.add(current)
  @serve(size)
}

// Changes the weight of a flow from now on, if it's busy.
pub fn Fluid.set_weight(edit self, flow: Flow, weight: Weight) {
  edit state = @busy.get(flow) else return
  change = i128(weight) - state.finish.weight
  if change == 0 { return }

  now = @now else panic("there's a time while any flow is busy")
  at = change_time(now, @precision)
  @now = now.reweighted(change, at)
  finish = Frozen.of(state.finish.reweighted(change, at))
  state.finish = finish
  reschedule(edit @unreleased, flow, finish)
  reschedule(edit @released, flow, finish)
  @finish_due_jobs()  // Rounding can move `now` a little further on.
}

// Returns the work that the fluid still has to do for a flow.
pub fn Fluid.backlog(self, flow: Flow) -> Fraction {
  state = @busy.get(flow) else return Fraction.from_int(0)
  now = @now else panic("there's a time while any flow is busy")
  state.finish.work_since(now).add_int(state.unstarted_size)
}

// Adds a flow's weight to the busy total, and returns the time at which that flow starts. It starts
// at the present, which is why it earns nothing while it's idle.
fn Fluid.join(edit self, weight: Weight) -> VirtualTime {
  now = @now else {
    @now = VirtualTime.zero(weight)
    return VirtualTime.zero(weight)
  }

  start = change_time(now, @precision)
  @now = now.reweighted(weight, start)
  start.at_weight(weight)
}

// Returns the time from which a change to the total weight counts. Rounding up would leave a waking
// flow's first job unstarted, and cost it a turn.
fn change_time(now: VirtualTime, precision: Precision) -> VirtualTime {
  is_too_long = precision == :bounded and now.denominator_bits() > max_exact_bits
  if is_too_long { now.rounded_down() } else { now }
}

fn Fluid.serve(edit self, amount: Size) {
  if amount == 0 { return }
  now = @now else panic("the fluid has as much work left as the sender has")
  @now = now.after(amount)
  @finish_due_jobs()
}

// Catches up with `now`, one job at a time. A flow that runs out hands its unused share to the
// others, which moves `now` further on.
fn Fluid.finish_due_jobs(edit self) {
  while @pop_finished() is some(done) {
    edit state = @busy.get(done.flow) else panic("a current job's flow is busy")
    if state.unstarted.pop_front() is some(job) {
      finish = Frozen.of(done.finish.after(job.size))
      state.finish = finish
      state.unstarted_size -= job.size
      @unreleased.add(Current { flow: done.flow, job, finish })
    } else {
      _ = @busy.swap_remove(done.flow)
      now = @now else panic("there's a time while any flow is busy")
      @now = now.without(done.finish.value)
    }
  }
}

// Removes the current job that finishes first, if its time has come.
fn Fluid.pop_finished(edit self) -> Current<Flow>? {
  now = try @now
  is_released = @released.first() is some(sent)
    and not (@unreleased.first() is some(unsent) and unsent.finishes_before(sent))

  edit schedule = if is_released { @released } else { @unreleased }
  if (try schedule.first()).finish.compare(now) > 0 { return none }
  done = try schedule.remove_first()
  if not is_released {
    @overdue.push_back(Overdue { flow: done.flow, size: done.job.size })
  }

  done
}

// Gives a flow's current job a new finish, if it's in this schedule.
fn reschedule<Flow: Key + Copy + Owned>(
  edit schedule: Schedule<Flow>,
  flow: Flow,
  finish: Frozen<VirtualTime>,
) {
  job = schedule.remove(flow)?.job else return
  schedule.add(Current { flow, job, finish })
}
