// The turns that flows keep when they withdraw items, and how their later items use them.
//
// A gap is a turn with no item, and it's worth the work that the ideal has done on it. If its flow
// has had items waiting ever since, they go in that turn until they've used that up, or the next
// one doesn't fit in the gap. Their own jobs are withdrawn. The gap is then cut down to its worth
// and passed, and what's left of that is saved for the flow's next turn. If that's the turn of an
// item that the ideal hasn't started, its job is shortened by as much, so it goes sooner.
//
// Once the flow has nothing waiting, the ideal stops serving its gap, unless items have used it.
// Any other gap is just cut down and passed.

part proofs/kept

import ./fluid { Fluid }
import ./line { Line, jobs_in }
import ./schedule { Job, all_but }
import ./virtual_time { Scale }

type Credit = Int where -(1 << 56) <= it <= 1 << 56

type Account {
  // A gap with an earlier ticket was lost when the flow last had nothing waiting.
  first_ticket: Int,

  // What the flow has saved. It's negative once items have used a gap that's still to be passed.
  credit: Credit = 0,

  // How much of that has been taken off the job of the flow's first item.
  paid_ahead: Size = 0,
}

pub type KeptTurns<Flow: Key + Copy + Owned> {
  // A flow has an account from when it keeps a turn until it has nothing waiting.
  accounts: Map<Flow, Account>,

  // How much of each gap has been used, by its ticket. That has to be paid for, account or not.
  used: Map<Int, Size>,
}

internal fn KeptTurns.new() -> KeptTurns<Flow> { KeptTurns { accounts: Map(), used: Map() } }

// Whether a flow has kept a turn since it last had nothing waiting.
internal fn KeptTurns.has(self, flow: Flow) -> Bool { @accounts.has(flow) }

internal fn KeptTurns.paid_ahead(self, flow: Flow) -> Size {
  @accounts.get(flow)?.paid_ahead else 0
}

// Returns what was paid ahead for a flow's first item, which is leaving. It stays in the credit.
internal fn KeptTurns.refund(edit self, flow: Flow) -> Size {
  edit account = @accounts.get(flow) else return 0
  replace(edit account.paid_ahead, 0)
}

// Lets a flow keep its gaps from this ticket on, unless it keeps them already.
internal fn KeptTurns.keep(edit self, flow: Flow, first_ticket: Int) {
  _ = @accounts.get_or_insert(flow, Account { first_ticket })
}

// Takes away the turns that an empty flow hasn't used.
internal fn KeptTurns.forfeit(edit self, edit ideal: Fluid<Flow>, flow: Flow) {
  proved require ideal.is_settled()
  claim ideal.is_settled() and ideal.is_later(old ideal)
  claim every each: Flow { ideal.live(each) == (old ideal).live(each) }
  claim @keeps_others(old self, flow)
  claim every each: Flow { @has(each) == (each != flow and (old self).has(each)) }

  _ = @accounts.swap_remove(flow)
  if ideal.current_gap(flow) is some(gap) and not @used.has(gap.ticket) { ideal.drop_gap(flow) }
}

// Uses the next turn for its flow's first item.
internal fn KeptTurns.send(edit self, edit ideal: Fluid<Flow>, flow: Flow, first: Job) {
  proved require ideal.is_settled(), ideal.next() == flow, @is_usable(ideal, flow, first)
  proved require @paid_ahead(flow) <= first.size
  proved require ideal.live(flow).first() == first.shortened_by(@paid_ahead(flow))
  claim ideal.is_settled() and ideal.has_sent_item(old ideal, flow) and ideal.is_later(old ideal)
  claim @has_same_flows(old self) and @paid_ahead(flow) == 0 and @keeps_others(old self, flow)
  claim if not @has(flow) {
    identical(self, old self)
      and ideal.has_same_gaps(old ideal)
      and ideal.has_worked(old ideal, first.size)
  }

  proof fluid.next_is_a_first_turn(ideal)
  proof fluid.first_can_leave(ideal, flow)
  edit account = @accounts.get(flow) else return ideal.send()
  job = first.shortened_by(replace(edit account.paid_ahead, 0))
  gap = ideal.next_gap()
  if gap is not none {
    _ = ideal.withdraw(flow, job)
  } else if account.credit > 0 {
    ideal.leave_gap(flow, job)  // The item may not need all of its turn, so the rest is kept.
  } else {
    return ideal.send()
  }

  account.credit -= first.size
  if account.credit < 0 { @used[(gap else job).ticket] = -account.credit }
}

// Repays the debts that are due and passes gaps, until the next turn is one that an item goes in.
internal fn KeptTurns.pass_gaps<Flow: Key + Copy + Owned, Item: Owned>(
  edit self,
  edit ideal: Fluid<Flow>,
  lines: Map<Flow, Line<Item>>,
) {
  proved require ideal.is_settled(), @matches(ideal, lines)
  claim terminates
  claim @has_passed_gaps(ideal, old self, old ideal) and @matches(ideal, lines)
  claim @has_item_next(ideal, lines)
  claim if ideal.gap_and_debt_count() == (old ideal).gap_and_debt_count() {
    identical(self, old self) and identical(ideal, old ideal)
  }

  loop {
    decreases ideal.gap_and_debt_count()
    invariant @has_passed_gaps(ideal, old self, old ideal) and @matches(ideal, lines)
    invariant if ideal.gap_and_debt_count() == (old ideal).gap_and_debt_count() {
      identical(self, old self) and identical(ideal, old ideal)
    }

    spec (was, was_ideal) = (self, ideal)
    spec passed = (old ideal).gap_size() - was_ideal.gap_size()
    if ideal.repay_debt() {
      proof the_ideals_work(self, self, was_ideal, ideal, 0)
      proof working_adds_up(old self, old ideal, self, was_ideal, self, ideal, passed, 0)
      continue
    }

    proof fluid.next_is_a_first_turn(ideal)
    gap = ideal.next_gap() else return
    flow = copy (ideal.next_flow() else never)

    // Rounding the work up would put the flow ahead, and could keep it busy long after it had left.
    worth = min(gap.size, max(ideal.work_on_next(), @used.get(gap.ticket) else 0))
    if @accounts.get(flow) is some(account) and gap.ticket >= account.first_ticket {
      first = lines.get(flow)?.first_job() else never
      room = account.credit + worth
      if first.size <= if room > 0 { account.credit + gap.size } else { room } { return }

      // This comes first, first_ticket passing may start that job.
      @save(edit ideal, flow, first, room)
    }

    spec (saver, saved) = (self, ideal)
    _ = @used.swap_remove(gap.ticket)
    ideal.pass_gap(worth)
    proof working_adds_up(old self, old ideal, was, was_ideal, saver, saved, passed, 0)
    proof the_ideals_work(saver, self, saved, ideal, gap.size)
    proof working_adds_up(old self, old ideal, saver, saved, self, ideal, passed, gap.size)
  }
}

// Sets what a flow has saved, and takes that off its first item's job if it isn't too late.
fn KeptTurns.save(edit self, edit ideal: Fluid<Flow>, flow: Flow, first: Job, credit: Credit) {
  proved require ideal.is_settled(),
    @has(flow),
    credit < first.size,
    @paid_ahead(flow) <= first.size
  proved require ideal.live(flow).first() == first.shortened_by(@paid_ahead(flow))
  claim ideal.is_settled() and ideal.is_later(old ideal) and ideal.has_same_gaps(old ideal)
  claim ideal.next_gap() == (old ideal).next_gap()
  claim @has_same_flows(old self) and @keeps_others(old self, flow)
  claim @paid_ahead(flow) <= first.size
  claim ideal.has_replaced_first(old ideal, flow, first.shortened_by(@paid_ahead(flow)))
  claim @has_worked(ideal, old self, old ideal, 0)

  edit account = @accounts.get(flow) else never
  account.credit = credit
  if credit > account.paid_ahead and ideal.shorten(flow, first.shortened_by(credit)) {
    account.paid_ahead = credit
    spec cut = credit - (old self).paid_ahead(flow)
    proof paying_is_no_work(old self, old ideal, self, ideal, flow, cut)
  }
}
