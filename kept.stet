// The turns that flows keep when they withdraw items, and how their later items use them.
//
// A gap is a turn with no item. If its flow has had items waiting ever since, they go in that turn
// for as long as they fit, and their own jobs are withdrawn. The gap is then passed, and what's
// left of it is saved for the flow's next turn. If that's the turn of an item that the ideal hasn't
// started, its job is shortened by as much, so it goes sooner. Any other gap is just passed.

import ./fluid { Fluid }
import ./line { Line }
import ./schedule { Job }

type Account {
  // A gap with an earlier ticket was lost when the flow last had nothing waiting.
  since: Int,

  // What the flow has saved. It's negative once items have used a gap that's still to be passed.
  credit: Int = 0,

  // The last job that was shortened. Its item is the flow's first, or has left.
  shortened: Job? = none,
}

// Returns the job that the ideal has in place of an item's own.
fn Account.job_for(self, job: Job) -> Job {
  if @shortened is some(short) and short.ticket == job.ticket { short } else { job }
}

// A flow has an account from when it keeps a turn until it has nothing waiting.
pub type KeptTurns<Flow: Key + Copy + Owned> { accounts: Map<Flow, Account> }

internal fn KeptTurns.new() -> KeptTurns<Flow> { KeptTurns { accounts: Map() } }

internal fn KeptTurns.job_for(self, flow: Flow, job: Job) -> Job {
  @accounts.get(flow)?.job_for(job) else job
}

// Lets a flow keep its gaps from this ticket on, unless it keeps them already.
internal fn KeptTurns.keep(edit self, flow: Flow, since: Int) {
  _ = @accounts.get_or_insert(flow, Account { since })
}

// Takes away the turns that a flow hasn't used.
internal fn KeptTurns.forfeit(edit self, flow: Flow) { _ = @accounts.swap_remove(flow) }

// Uses the next turn for its flow's first item, which has this job.
internal fn KeptTurns.send(edit self, edit ideal: Fluid<Flow>, flow: Flow, job: Job) {
  edit account = @accounts.get(flow) else return ideal.send()
  if ideal.next_gap() is not none {
    _ = ideal.withdraw(flow, account.job_for(job))
  } else if account.credit > 0 {
    // The item may not need all of its turn, so the rest is kept.
    ideal.leave_gap(flow, account.job_for(job))
  } else {
    return ideal.send()
  }

  account.credit -= job.size
}

// Passes gaps until the next turn is one that an item goes in.
internal fn KeptTurns.pass_gaps<Flow: Key + Copy + Owned, Item: Owned>(
  edit self,
  edit ideal: Fluid<Flow>,
  lines: Map<Flow, Line<Item>>,
) {
  while ideal.next_gap() is some(gap) {
    flow = copy (ideal.next_flow() else never)
    if edit @accounts.get(flow) is some(account) and gap.ticket >= account.since {
      first = lines.get(flow)?.first_job() else never
      if first.size <= account.credit + gap.size { return }
      account.credit += gap.size

      // This comes first, since passing the gap may start that job.
      short = Job { ..first, size: first.size - account.credit }
      if ideal.shorten(flow, short) { account.shortened = short }
    }

    ideal.pass_gap()
  }
}
