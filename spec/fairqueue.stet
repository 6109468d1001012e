// The terms that the queue's claims about receipts and fairness use.

part of fairqueue

// Returns a flow's waiting items, each with its job.
spec fn FairQueue.slots(self, flow: Flow) -> [Slot<Item>] {
  if @lines.get(@tenancy(flow)) is some(line) { line.slots() } else { [] }
}

pub spec fn entry_of<Flow: Owned, Item: Owned>(left: Released<Flow, Item>) -> Entry<Item> {
  Entry { item: left.item, size: left.size }
}

pub spec fn FairQueue.keeps_other_flows(self, before: FairQueue<Flow, Item>, flow: Flow) -> Bool {
  every other: Flow {
    other == flow or identical(@entries(other), before.entries(other))
  }
}

// Whether `left` is the item that was at a position in a flow, and no other has come, gone or
// moved.
pub spec fn FairQueue.has_withdrawn(
  self,
  before: FairQueue<Flow, Item>,
  flow: Flow,
  at: Int,
  left: Released<Flow, Item>,
) -> Bool {
  0 <= at < before.entries(flow).size
    and left.flow == flow
    and identical(entry_of(left), before.entries(flow)[at])
    and identical(@entries(flow), before.entries(flow).without(at))
    and @keeps_other_flows(before, flow)
    and @count == before.count - 1
}

// Returns the position in its flow of the waiting item that a receipt names.
pub spec fn FairQueue.position(self, receipt: Receipt<Flow>) -> Int? {
  @slots(receipt.flow).find_where(slot => slot.job.ticket == receipt.ticket)
}

// Whether this queue could have given a receipt already.
pub spec fn FairQueue.has_issued(self, receipt: Receipt<Flow>) -> Bool {
  receipt.ticket < @ideal.next_ticket
}

// Whether each waiting item either has the ticket that it had before, or the one that was next.
pub spec fn FairQueue.keeps_receipts(self, before: FairQueue<Flow, Item>) -> Bool {
  @ideal.next_ticket >= before.ideal.next_ticket and every flow: Flow {
    every slot in @slots(flow) {
      before.ideal.next_ticket == slot.job.ticket
        or any was in before.slots(flow) { identical(was, slot) }
    }
  }
}

// Whether one flow's receipts match nothing, and every other names the position that it did.
pub spec fn FairQueue.has_voided_receipts(self, before: FairQueue<Flow, Item>, flow: Flow) -> Bool {
  every receipt: Receipt<Flow> {
    @position(receipt) == if receipt.flow == flow { none } else { before.position(receipt) }
  }
}

// Whether the next ticket has gone to a flow's last item, and its others have kept theirs.
pub spec fn FairQueue.has_issued_last(self, before: FairQueue<Flow, Item>, flow: Flow) -> Bool {
  ticket = before.ideal.next_ticket
  @ideal.next_ticket > ticket
    and @slots(flow).last()?.job.ticket == ticket
    and identical(@slots(flow)[..@slots(flow).size - 1], before.slots(flow))
}

// Counts the gaps in all flows, and the most repayments that the debts can take.
pub spec fn FairQueue.gap_and_debt_count(self) -> Int { @ideal.gap_and_debt_count() }

// Adds up the sizes of the gaps in all flows. A debt has no size, so this leaves them out.
pub spec fn FairQueue.gap_size(self) -> Int { @ideal.gap_size() }

// Whether a flow has left a gap while it had other items waiting, and has had some ever since.
pub spec fn FairQueue.keeps_turns(self, flow: Flow) -> Bool { @kept.has(@tenancy(flow)) }

pub spec fn FairQueue.has_no_new_keepers(self, before: FairQueue<Flow, Item>) -> Bool {
  every flow: Flow { not @keeps_turns(flow) or before.keeps_turns(flow) }
}

// Returns how much of a flow's first item is covered by turns that the ideal has already been
// given, and so has been taken off its work.
pub spec fn FairQueue.paid_ahead(self, flow: Flow) -> Int {
  claim result == 0 or @keeps_turns(flow)

  @kept.paid_ahead(@tenancy(flow))
}

pub spec fn FairQueue.total_paid_ahead(self) -> Int { @kept.total_paid_ahead() }

// Whether a scale is fine enough to count this queue's work with nothing rounded.
pub spec fn FairQueue.fits(self, scale: Scale) -> Bool { @ideal.fits(scale) }

pub proof fn some_scale_fits<Flow: Key + Copy + Owned, Item: Owned>(queue: FairQueue<Flow, Item>) {
  claim any scale: Scale { queue.fits(scale) }

  prove queue.fits(queue.ideal.coarsest_scale())
}

// Returns the work that the ideal has left to do for a flow, in steps.
pub spec fn FairQueue.backlog(self, flow: Flow, scale: Scale) -> Int {
  claim result >= 0

  @ideal.backlog_on(@tenancy(flow), scale)
}

// Returns the sum of every flow's backlog, less the debts.
pub spec fn FairQueue.total_backlog(self, scale: Scale) -> Int { @ideal.total_backlog(scale) }

// Returns the weight at which the ideal serves a tenancy. That's its flow's, until it's closed.
pub spec fn FairQueue.weight_of(self, tenancy: Tenancy<Flow>) -> Int {
  if tenancy == @tenancy(tenancy.flow) {
    @weight(tenancy.flow)
  } else {
    @ideal.busy_weight(tenancy)
  }
}

// Returns the work that the ideal has done for a tenancy since `before`, if none of its turns has
// come or been withdrawn.
pub spec fn FairQueue.served(
  self,
  before: FairQueue<Flow, Item>,
  tenancy: Tenancy<Flow>,
  scale: Scale,
) -> Int {
  paid = @kept.paid_ahead(tenancy) - before.kept.paid_ahead(tenancy)
  before.ideal.backlog_on(tenancy, scale) - @ideal.backlog_on(tenancy, scale) - paid * scale.unit()
}

// Whether no tenancy has been served more, for its weight, than one that's still busy. That leaves
// out one whose gap has been passed, since `served` includes whatever was cut off the gap.
pub spec fn FairQueue.has_shared_by_weight(
  self,
  before: FairQueue<Flow, Item>,
  scale: Scale,
) -> Bool {
  every tenancy: Tenancy<Flow> {
    @served(before, tenancy, scale) >= 0 and every busy: Tenancy<Flow> {
      if @ideal.backlog_on(busy, scale) > 0
          and @ideal.gaps_in(tenancy) >= before.ideal.gaps_in(tenancy) {
        @served(before, tenancy, scale) * before.weight_of(busy)
          <= @served(before, busy, scale) * before.weight_of(tenancy)
      }
    }
  }
}

// Whether the ideal has done this much work since `before`, and shared it by weight.
pub spec fn FairQueue.has_worked(self, before: FairQueue<Flow, Item>, work: Int) -> Bool {
  paid = @total_paid_ahead() - before.total_paid_ahead()
  every scale: Scale {
    if @fits(scale) {
      before.fits(scale)
        and @total_backlog(scale) == before.total_backlog(scale) - (work + paid) * scale.unit()
        and @has_shared_by_weight(before, scale)
    }
  }
}

// Returns a flow's lead, in steps. The ideal and the sender were given the same items, so they
// differ by what each has left to do.
pub spec fn FairQueue.lead_on(self, flow: Flow, scale: Scale) -> Int {
  waiting = @entries(flow).sum(entry => entry.size) - @paid_ahead(flow)
  @backlog(flow, scale) - waiting * scale.unit()
}

pub spec fn FairQueue.precision(self) -> Precision { @ideal.precision }

// Returns the size of the largest item that has been enqueued.
pub spec fn FairQueue.largest(self) -> Int { @ideal.largest }

// Whether the ideal has any work left for a flow.
pub spec fn FairQueue.is_busy(self, flow: Flow) -> Bool {
  claim every scale: Scale {
    if @fits(scale) { result == (@backlog(flow, scale) > 0) }
  } by {
    fluid.busy_flows_have_work(@ideal, @tenancy(flow), scale)
  }

  @ideal.busy_weight(@tenancy(flow)) > 0
}

// Whether a flow is as it is in a new queue. Its lead is then 0.
pub spec fn FairQueue.is_fresh(self, flow: Flow) -> Bool {
  @entries(flow).size == 0
    and @weight(flow) == default_weight
    and not @is_busy(flow)
    and not @keeps_turns(flow)
}

// Whether each name stands for the tenancy that it did, unless neither of the two is busy.
pub spec fn FairQueue.keeps_tenancies(self, before: FairQueue<Flow, Item>) -> Bool {
  every flow: Flow {
    @tenancy(flow) == before.tenancy(flow)
      or (@ideal.busy_weight(before.tenancy(flow)) == 0 and not @is_busy(flow))
  }
}

// Whether no busy flow's weight has changed since an item was last added to an empty queue.
pub spec fn FairQueue.has_fixed_weights(self) -> Bool { @ideal.has_fixed_weights }

// Returns how far rounding can take a lead past its bound, in 2^-128 of a unit. For :bounded,
// that's the total weight of the flows that are busy or have left a debt.
pub spec fn FairQueue.slack(self) -> Int {
  claim if @precision() == :exact { result == 0 }

  @ideal.slack()
}

// Returns a tenancy's turns, oldest first: a job for each of its waiting items and each of its
// gaps.
spec fn FairQueue.turns(self, tenancy: Tenancy<Flow>) -> [Job] { @ideal.waiting(tenancy) }

// Returns the work that the ideal has left to do before it starts a tenancy's first turn, which is
// negative once it has. If it has no gaps, that's its lead.
pub spec fn FairQueue.left_before_first(self, tenancy: Tenancy<Flow>, scale: Scale) -> Int {
  @ideal.backlog_on(tenancy, scale) - @turns(tenancy).sum(job => job.size) * scale.unit()
}

pub spec fn FairQueue.has_started(self, tenancy: Tenancy<Flow>, scale: Scale) -> Bool {
  @turns(tenancy).size > 0 and @left_before_first(tenancy, scale) <= 0
}

// Returns the work that the ideal has left to do before it finishes a tenancy's first turn.
pub spec fn FairQueue.left_of_first(self, tenancy: Tenancy<Flow>, scale: Scale) -> Int {
  max(0, @left_before_first(tenancy, scale) + (@turns(tenancy).first()?.size else 0) * scale.unit())
}

// Whether the ideal has finished one tenancy's first turn, or will by the time of another's.
pub spec fn FairQueue.finishes_by(
  self,
  tenancy: Tenancy<Flow>,
  other: Tenancy<Flow>,
  scale: Scale,
) -> Bool {
  left = @left_of_first(tenancy, scale)
  left <= @slack() * scale.steps_in_tick
    or left * @weight_of(other) <= @left_of_first(other, scale) * @weight_of(tenancy)
}

// Whether the ideal has started a flow's first turn, to within the slack, and won't finish another
// turn that it has started any sooner. Unless the flow keeps turns, it's its first waiting item's.
pub spec fn FairQueue.may_go_next(self, flow: Flow) -> Bool {
  first = @slots(flow).first() else return false
  tenancy = @tenancy(flow)
  turn = @turns(tenancy).first() else return false
  (turn == first.job or @keeps_turns(flow)) and every scale: Scale {
    if @fits(scale) {
      @left_before_first(tenancy, scale) <= @slack() * scale.steps_in_tick
        and every other: Tenancy<Flow> {
          if @has_started(other, scale) { @finishes_by(tenancy, other, scale) }
        }
    }
  }
}

// Whether every flow has the lead that it had before. With :bounded, each may have moved by less
// than 2^-128 of a unit for each unit of the weight that came or went.
pub spec fn FairQueue.keeps_leads(self, before: FairQueue<Flow, Item>, weight: Int) -> Bool {
  every scale: Scale {
    limit = if @precision() == :exact { 0 } else { weight * (scale.steps_in_tick - 1) }
    if @fits(scale) {
      before.fits(scale) and every flow: Flow {
        (@lead_on(flow, scale) - before.lead_on(flow, scale)).abs() <= limit
      }
    }
  }
}
