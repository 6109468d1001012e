// The turns that flows keep when they withdraw items, and how their later items use them.
//
// A gap is a turn with no item, and it's worth the work that the ideal has done on it. If its flow
// has had items waiting ever since, they go in that turn until they've used that up, or the next
// one doesn't fit in the gap. Their own jobs are withdrawn. The gap is then cut down to its worth
// and passed, and what's left of that is saved for the flow's next turn. If that's the turn of an
// item that the ideal hasn't started, its job is shortened by as much, so it goes sooner.
//
// Once the flow has nothing waiting, the ideal stops serving its gap, unless items have used it.
// Any other gap is just cut down and passed.

part proofs/kept

import ./fluid { Fluid }
import ./line { Line, jobs_in }
import ./schedule { Job, all_but }
import ./virtual_time { Scale }

type Account {
  // A gap with an earlier ticket was lost when the flow last had nothing waiting.
  first_ticket: Int,

  // What was left of the worth of the gaps that have been passed. Items spend this first.
  saved: Size = 0,

  // How much of that has been taken off the job of the flow's first item.
  paid_ahead: Size = 0,
}
  claim @paid_ahead <= @saved

pub type KeptTurns<Flow: Key + Copy + Owned> {
  // A flow has an account from when it keeps a turn until it has nothing waiting.
  accounts: Map<Flow, Account>,

  // What items have taken of each gap, beyond their flow's savings. It isn't in the account, since
  // it has to be paid for even once the flow has lost that.
  used: Map<Job, Size>,
}
  claim every gap, amount in @used { amount <= gap.size }

// The turn of the gap that's next.
type Turn { size: Size, worth: Size, used: Size } where used <= worth <= size

internal fn KeptTurns.new() -> KeptTurns<Flow> { KeptTurns { accounts: Map(), used: Map() } }

// Whether a flow has kept a turn since it last had nothing waiting.
pub spec fn KeptTurns.has(self, flow: Flow) -> Bool { @accounts.has(flow) }

internal fn KeptTurns.paid_ahead(self, flow: Flow) -> Size {
  @accounts.get(flow)?.paid_ahead else 0
}

// Withdraws the job of one of a flow's items, of which `oldest` was the first. If that leaves a
// gap, the flow keeps its turns from the oldest on.
internal fn KeptTurns.withdraw(
  edit self,
  edit ideal: Fluid<Flow>,
  flow: Flow,
  job: Job,
  oldest: Job,
) {
  spec paid = if job == oldest { (old self).paid_ahead(flow) } else { 0 }

  proved require ideal.is_settled(), paid <= job.size, ideal.live(flow).has(job.shortened_by(paid))

  claim ideal.is_settled()
    and ideal.is_later(old ideal)
    and ideal.keeps_other_items(old ideal, flow)
  claim ideal.live(flow) == all_but((old ideal).live(flow), job.ticket)
  claim @keeps_others(old self, flow) and @paid_ahead(flow) == (old self).paid_ahead(flow) - paid

  paid_ahead = if job == oldest { @refund(flow) } else { 0 }
  if ideal.withdraw(flow, job.shortened_by(paid_ahead)) {
    _ = @accounts.get_or_insert(flow, Account { first_ticket: oldest.ticket })
  }
}

// Returns what was paid ahead for a flow's first item, which is leaving. It stays saved.
fn KeptTurns.refund(edit self, flow: Flow) -> Size {
  edit account = @accounts.get(flow) else return 0
  replace(edit account.paid_ahead, 0)
}

// Takes away the turns that an empty flow hasn't used. One with no account has kept none.
internal fn KeptTurns.forfeit(edit self, edit ideal: Fluid<Flow>, flow: Flow) {
  proved require ideal.is_settled()
  claim ideal.is_settled() and ideal.is_later(old ideal)
  claim every each: Flow { ideal.live(each) == (old ideal).live(each) }
  claim @keeps_others(old self, flow) and not @has(flow)
  claim (old self).has(flow) or (identical(self, old self) and identical(ideal, old ideal))

  if @accounts.swap_remove(flow) is none { return }
  if ideal.current_gap(flow) is some(gap) and not @used.has(gap) { ideal.drop_gap(flow, gap) }
}

// Uses the next turn for its flow's first item.
internal fn KeptTurns.send(edit self, edit ideal: Fluid<Flow>, flow: Flow, first: Job) {
  proved require ideal.is_settled(), ideal.next() == flow, @is_usable(ideal, flow, first)
  proved require @paid_ahead(flow) <= first.size
  proved require ideal.live(flow).first() == first.shortened_by(@paid_ahead(flow))
  claim ideal.is_settled() and ideal.has_sent_item(old ideal, flow) and ideal.is_later(old ideal)
  claim @has_same_flows(old self) and @paid_ahead(flow) == 0 and @keeps_others(old self, flow)
  claim if not @has(flow) {
    identical(self, old self)
      and ideal.has_same_gaps(old ideal)
      and ideal.has_worked(old ideal, first.size)
  }

  proof fluid.next_is_a_first_turn(ideal)
  proof fluid.first_can_leave(ideal, flow)
  edit account = @accounts.get(flow) else return ideal.send()
  job = first.shortened_by(replace(edit account.paid_ahead, 0))
  if ideal.next_gap() is some(gap) {
    // The item goes in a kept turn, so it gives up its own.
    _ = ideal.withdraw(flow, job)
    rest = account.spend(first.size)
    if rest > 0 { @used.get_or_insert(gap, 0) += rest }
  } else if account.saved > 0 {
    // With its savings, the item may not need all of its own turn, so that's kept too.
    ideal.leave_gap(flow, job)
    rest = account.spend(first.size)
    if rest > 0 { @used[job] = rest }
  } else {
    ideal.send()
  }
}

// Pays for as much of an item as the savings cover, and returns the rest of its size.
fn Account.spend(edit self, size: Size) -> Size {
  proved require @paid_ahead == 0

  covered = min(size, @saved)
  @saved -= covered
  size - covered
}

// Repays the debts that are due and passes gaps, until the next turn is one that an item goes in.
internal fn KeptTurns.repay_and_pass_gaps<Flow: Key + Copy + Owned, Item: Owned>(
  edit self,
  edit ideal: Fluid<Flow>,
  lines: Map<Flow, Line<Item>>,
) {
  proved require ideal.is_settled(), @matches(ideal, lines)
  claim terminates
  claim @has_passed_gaps(ideal, old self, old ideal) and @matches(ideal, lines)
  claim @has_item_next(ideal, lines)
  claim if ideal.gap_and_debt_count() == (old ideal).gap_and_debt_count() {
    identical(self, old self) and identical(ideal, old ideal)
  }

  loop {
    decreases ideal.gap_and_debt_count()

    // The ideal has done the work of the gaps that have gone, and no item's job has gone with them.
    invariant @has_passed_gaps(ideal, old self, old ideal) and @matches(ideal, lines)
    invariant if ideal.gap_and_debt_count() == (old ideal).gap_and_debt_count() {
      identical(self, old self) and identical(ideal, old ideal)
    }

    spec (was, was_ideal) = (self, ideal)
    if ideal.repay_debt() {
      proof the_ideals_work(self, self, was_ideal, ideal, 0)
    } else if not @pass_unusable_gap(edit ideal, lines) {
      return
    }

    proof passing_adds_up(old self, old ideal, was, was_ideal, self, ideal)
  }
}

// Passes the next turn if it's a gap that no item can go in, and returns whether it did.
fn KeptTurns.pass_unusable_gap<Flow: Key + Copy + Owned, Item: Owned>(
  edit self,
  edit ideal: Fluid<Flow>,
  lines: Map<Flow, Line<Item>>,
) -> Bool {
  proved require ideal.is_settled(), @matches(ideal, lines)
  claim if result {
    @has_passed_gaps(ideal, old self, old ideal)
      and @matches(ideal, lines)
      and ideal.gap_and_debt_count() < (old ideal).gap_and_debt_count()
  } else {
    identical(self, old self)
      and identical(ideal, old ideal)
      and (ideal.next() is none or @has_item_next(ideal, lines))
  }

  proof fluid.next_is_a_first_turn(ideal)
  gap = ideal.next_gap() else return false
  flow = copy (ideal.next_flow() else never)
  turn = @appraise(ideal, gap)
  if @accounts.get(flow) is some(account) and gap.ticket >= account.first_ticket {
    first = lines.get(flow)?.first_job() else never
    if account.can_use(turn, first.size) { return false }

    // This comes first, since passing may start that job.
    @save(edit ideal, flow, first, account.worth_left(turn))
  }

  spec (saver, saved) = (self, ideal)
  _ = @used.swap_remove(gap)
  ideal.pass_gap(turn.worth)
  proof the_ideals_work(saver, self, saved, ideal, gap.size)
  proof working_adds_up(old self, old ideal, saver, saved, self, ideal, 0, gap.size)
  true
}

// Values the gap that's next. It's worth the whole units of work that the ideal has done on it, or
// what items have taken if that's more. Rounding the work up would put the flow ahead, and could
// keep it busy long after it had left.
fn KeptTurns.appraise(self, ideal: Fluid<Flow>, gap: Job) -> Turn {
  proved require ideal.is_valid(), ideal.next_gap() == gap
  claim result.size == gap.size and result.used == (@used.get(gap) else 0)

  used = @used.get(gap) else 0
  Turn { size: gap.size, worth: max(ideal.work_on_next(), used), used }
}

// Returns what a flow's items haven't yet spent of a turn's worth and of their savings.
fn Account.worth_left(self, turn: Turn) -> Int { @saved + turn.worth - turn.used }

// Whether an item of this size may go in a turn. It may take more than the worth that's left, so
// that an item can have the place of an equal one that timed out. But it has to fit in the rest of
// the gap, which is all that the bound on a lead allows for. Once the worth is spent, only an item
// of size 0 goes, so a large gap buys no burst.
fn Account.can_use(self, turn: Turn, size: Size) -> Bool {
  space_left = @saved + turn.size - turn.used
  size == 0 or (@worth_left(turn) > 0 and size <= space_left)
}

// Sets what a flow has saved, and takes that off its first item's job if it isn't too late.
fn KeptTurns.save(edit self, edit ideal: Fluid<Flow>, flow: Flow, first: Job, amount: Size) {
  proved require ideal.is_settled(),
    @accounts.get(flow) is some(account) and account.saved <= amount,
    amount < first.size,
    @paid_ahead(flow) <= first.size
  proved require ideal.live(flow).first() == first.shortened_by(@paid_ahead(flow))
  claim ideal.is_settled() and ideal.is_later(old ideal) and ideal.has_same_gaps(old ideal)
  claim ideal.next_gap() == (old ideal).next_gap()
  claim @has_same_flows(old self) and @keeps_others(old self, flow)
  claim @paid_ahead(flow) <= first.size
  claim ideal.has_replaced_first(old ideal, flow, first.shortened_by(@paid_ahead(flow)))
  claim @has_worked(ideal, old self, old ideal, 0)

  edit account = @accounts.get(flow) else never
  account.saved = amount
  if amount > account.paid_ahead and ideal.shorten(flow, first.shortened_by(amount)) {
    account.paid_ahead = amount
    spec cut = amount - (old self).paid_ahead(flow)
    proof paying_is_no_work(old self, old ideal, self, ideal, flow, cut)
  }
}
