// The terms that the claims about kept turns use, and why the ideal's work adds up across them.

part of kept

pub spec fn KeptTurns.has_same_flows(self, before: KeptTurns<Flow>) -> Bool {
  every flow: Flow { @has(flow) == before.has(flow) }
}

pub spec fn KeptTurns.keeps_others(self, before: KeptTurns<Flow>, flow: Flow) -> Bool {
  every other: Flow {
    other == flow
      or (@paid_ahead(other) == before.paid_ahead(other) and @has(other) == before.has(other))
  }
}

pub spec fn KeptTurns.total_paid_ahead(self) -> Int {
  @accounts.values().sum(account => account.paid_ahead)
}

// Whether `turns` are these jobs, with an amount taken off the first.
pub spec fn are_shortened(turns: [Job], jobs: [Job], amount: Size) -> Bool {
  first = jobs.first() else return turns.size == 0
  amount <= first.size and turns == [first.shortened_by(amount)] + jobs[1..]
}

// Whether the ideal has just the job of each waiting item, in the same order, apart from its gaps
// and what has been paid ahead. A flow with nothing waiting keeps no turn.
pub spec fn KeptTurns.matches<Flow: Key + Copy + Owned, Item: Owned>(
  self,
  ideal: Fluid<Flow>,
  lines: Map<Flow, Line<Item>>,
) -> Bool {
  every flow: Flow {
    jobs = jobs_in(lines.get(flow))
    are_shortened(ideal.live(flow), jobs, @paid_ahead(flow)) and (jobs.size > 0 or not @has(flow))
  }
}

// The same, except that one flow may have nothing waiting and not yet have lost its turns.
pub spec fn KeptTurns.matches_but<Flow: Key + Copy + Owned, Item: Owned>(
  self,
  ideal: Fluid<Flow>,
  lines: Map<Flow, Line<Item>>,
  emptied: Flow,
) -> Bool {
  every flow: Flow {
    jobs = jobs_in(lines.get(flow))
    are_shortened(ideal.live(flow), jobs, @paid_ahead(flow))
      and (jobs.size > 0 or not @has(flow) or flow == emptied)
  }
}

// Whether the next turn, if it's a gap, is one that this flow has kept and this item fits in.
pub spec fn KeptTurns.is_usable(self, ideal: Fluid<Flow>, flow: Flow, first: Job) -> Bool {
  gap = ideal.next_gap() else return true
  @accounts.get(flow) is some(account)
    and gap.ticket >= account.first_ticket
    and first.size + (@used.get(gap) else 0) <= account.saved + gap.size
}

// Whether there's a waiting item to go in the next turn, or else no turn and no debt.
pub spec fn KeptTurns.has_item_next<Flow: Key + Copy + Owned, Item: Owned>(
  self,
  ideal: Fluid<Flow>,
  lines: Map<Flow, Line<Item>>,
) -> Bool {
  flow = ideal.next() else return not ideal.has_debts()
  jobs_in(lines.get(flow)).first() is some(first) and @is_usable(ideal, flow, first)
}

// Returns what the ideal would have left to do for a flow if nothing had been paid ahead, in steps.
// Only the ideal's work makes that smaller as gaps are passed.
pub spec fn KeptTurns.left(self, ideal: Fluid<Flow>, flow: Flow, scale: Scale) -> Int {
  ideal.backlog_on(flow, scale) + @paid_ahead(flow) * scale.unit()
}

pub spec fn KeptTurns.total_left(self, ideal: Fluid<Flow>, scale: Scale) -> Int {
  ideal.total_backlog(scale) + @total_paid_ahead() * scale.unit()
}

// Whether no busy flow has had less work for its weight than another flow has, unless the
// other has lost a gap.
pub spec fn KeptTurns.has_shared_by_weight(
  self,
  ideal: Fluid<Flow>,
  was: KeptTurns<Flow>,
  was_ideal: Fluid<Flow>,
  scale: Scale,
) -> Bool {
  every a: Flow {
    served = was.left(was_ideal, a, scale) - @left(ideal, a, scale)
    served >= 0 and every b: Flow {
      if ideal.backlog_on(b, scale) > 0 and ideal.gaps_in(a) >= was_ideal.gaps_in(a) {
        served * was_ideal.busy_weight(b)
          <= (was.left(was_ideal, b, scale) - @left(ideal, b, scale)) * was_ideal.busy_weight(a)
      }
    }
  }
}

// Whether the ideal has done this much work, and shared it by weight.
pub spec fn KeptTurns.has_worked(
  self,
  ideal: Fluid<Flow>,
  was: KeptTurns<Flow>,
  was_ideal: Fluid<Flow>,
  work: Int,
) -> Bool {
  opaque

  claim if identical(self, was) and identical(ideal, was_ideal) and work == 0 { result }

  ideal.keeps_weights(was_ideal)
    and (every flow: Flow { @paid_ahead(flow) >= was.paid_ahead(flow) })
    and (every flow: Flow { ideal.gaps_in(flow) <= was_ideal.gaps_in(flow) })
    and every scale: Scale {
      if ideal.fits(scale) {
        was_ideal.fits(scale)
          and @has_shared_by_weight(ideal, was, was_ideal, scale)
          and @total_left(ideal, scale) == was.total_left(was_ideal, scale) - work * scale.unit()
      }
    }
}

// Whether no gap has been made, and the ideal has done the work of those that have gone.
pub spec fn KeptTurns.has_passed_gaps(
  self,
  ideal: Fluid<Flow>,
  was: KeptTurns<Flow>,
  was_ideal: Fluid<Flow>,
) -> Bool {
  ideal.is_settled()
    and ideal.is_later(was_ideal)
    and ideal.gap_and_debt_count() <= was_ideal.gap_and_debt_count()
    and @has_same_flows(was)
    and @has_worked(ideal, was, was_ideal, was_ideal.gap_size() - ideal.gap_size())
}

pub proof fn the_ideals_work<Flow: Key + Copy + Owned>(
  was: KeptTurns<Flow>,
  kept: KeptTurns<Flow>,
  before: Fluid<Flow>,
  after: Fluid<Flow>,
  work: Int,
) {
  require after.has_worked(before, work), after.keeps_weights(before)
  require identical(kept.accounts, was.accounts)
  claim kept.has_worked(after, was, before, work)
}

proof fn paying_is_no_work<Flow: Key + Copy + Owned>(
  was: KeptTurns<Flow>,
  was_ideal: Fluid<Flow>,
  kept: KeptTurns<Flow>,
  ideal: Fluid<Flow>,
  flow: Flow,
  amount: Int,
) {
  require ideal.has_only_cut(was_ideal, flow, amount), ideal.keeps_weights(was_ideal), amount >= 0
  require kept.paid_ahead(flow) == was.paid_ahead(flow) + amount, kept.keeps_others(was, flow)
  require kept.total_paid_ahead() == was.total_paid_ahead() + amount
  claim kept.has_worked(ideal, was, was_ideal, 0)
}

pub proof fn working_adds_up<Flow: Key + Copy + Owned>(
  a: KeptTurns<Flow>,
  a_ideal: Fluid<Flow>,
  b: KeptTurns<Flow>,
  b_ideal: Fluid<Flow>,
  c: KeptTurns<Flow>,
  c_ideal: Fluid<Flow>,
  first: Int,
  second: Int,
) {
  require b.has_worked(b_ideal, a, a_ideal, first), c.has_worked(c_ideal, b, b_ideal, second)
  claim c.has_worked(c_ideal, a, a_ideal, first + second)

  prove every scale: Scale {
    if c_ideal.fits(scale) { c.has_shared_by_weight(c_ideal, a, a_ideal, scale) }
  } by {
    prove b.has_shared_by_weight(b_ideal, a, a_ideal, scale)
    prove c.has_shared_by_weight(c_ideal, b, b_ideal, scale)
  }
}

proof fn passing_adds_up<Flow: Key + Copy + Owned>(
  a: KeptTurns<Flow>,
  a_ideal: Fluid<Flow>,
  b: KeptTurns<Flow>,
  b_ideal: Fluid<Flow>,
  c: KeptTurns<Flow>,
  c_ideal: Fluid<Flow>,
) {
  require b.has_passed_gaps(b_ideal, a, a_ideal), c.has_passed_gaps(c_ideal, b, b_ideal)
  claim c.has_passed_gaps(c_ideal, a, a_ideal)

  spec first = a_ideal.gap_size() - b_ideal.gap_size()
  spec second = b_ideal.gap_size() - c_ideal.gap_size()
  working_adds_up(a, a_ideal, b, b_ideal, c, c_ideal, first, second)
}

pub proof fn shortened_sum(turns: [Job], jobs: [Job], amount: Size) {
  require are_shortened(turns, jobs, amount), jobs.size > 0 or amount == 0
  claim turns.sum(job => job.size) == jobs.sum(job => job.size) - amount
}

// Taking out one job leaves the others as they were.
pub proof fn leaving_keeps_the_rest(turns: [Job], jobs: [Job], amount: Size, job: Job) {
  require are_shortened(turns, jobs, amount), jobs.has(job), schedule.are_oldest_first(turns)
  claim if job == jobs[0] {
    turns.has(job.shortened_by(amount))
      and are_shortened(all_but(turns, job.ticket), all_but(jobs, job.ticket), 0)
  } else {
    turns.has(job)
      and all_but(jobs, job.ticket).size > 0
      and are_shortened(all_but(turns, job.ticket), all_but(jobs, job.ticket), amount)
  }
}
