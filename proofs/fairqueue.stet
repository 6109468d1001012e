// Carries the fluid's fairness over to the queue.

part of fairqueue

proof fn has_the_ideals_leads<Flow: Key + Copy + Owned, Item: Owned>(
  queue: FairQueue<Flow, Item>,
  flow: Flow,
  scale: Scale,
) {
  claim queue.lead_on(flow, scale)
    == queue.backlog(flow, scale)
      - queue.ideal.live(queue.tenancy(flow)).sum(job => job.size) * scale.unit()

  spec jobs = jobs_in(queue.lines.get(queue.tenancy(flow)))
  kept.shortened_sum(
    queue.ideal.live(queue.tenancy(flow)),
    jobs,
    queue.kept.paid_ahead(queue.tenancy(flow)),
  )
  prove jobs.sum(job => job.size) == queue.entries(flow).sum(entry => entry.size)
}

spec fn is_released_from<Flow: Key + Copy + Owned, Item: Owned>(
  left: Released<Flow, Item>,
  flow: Flow,
  slot: Slot<Item>,
) -> Bool {
  left.flow == flow and identical(left.item, slot.value) and left.size == slot.job.size
}

// Whether a tenancy's line has gone if it was empty, and nothing else has changed.
spec fn has_only_lost<Flow: Key + Copy + Owned, Item: Owned>(
  lines: Map<Tenancy<Flow>, Line<Item>>,
  before: Map<Tenancy<Flow>, Line<Item>>,
  tenancy: Tenancy<Flow>,
  is_empty: Bool,
) -> Bool {
  lines.entry_list().sum(line => line.value.count)
      == before.entry_list().sum(line => line.value.count)
    and every each: Tenancy<Flow> {
      if is_empty and each == tenancy {
        not lines.has(each)
      } else {
        identical(lines.get(each), before.get(each))
      }
    }
}

proof fn tickets_are_issued<Flow: Key + Copy + Owned, Item: Owned>(
  queue: FairQueue<Flow, Item>,
  flow: Flow,
) {
  claim every job in jobs_in(queue.lines.get(queue.tenancy(flow))) {
    job.ticket < queue.ideal.next_ticket
  }

  claim every slot in queue.slots(flow) { slot.job.ticket < queue.ideal.next_ticket }

  fluid.live_jobs_are_numbered(queue.ideal, queue.tenancy(flow))
}

proof fn slots_are_in_order<Flow: Key + Copy + Owned, Item: Owned>(
  queue: FairQueue<Flow, Item>,
  flow: Flow,
) {
  spec slots = queue.slots(flow)
  claim every i in 0..slots.size - 1 { slots[i].job.ticket < slots[slots.size - 1].job.ticket }

  fluid.live_jobs_are_numbered(queue.ideal, queue.tenancy(flow))
  prove every i in 0..slots.size {
    slots[i].job.ticket == queue.ideal.live(queue.tenancy(flow))[i].ticket
  }
}

proof fn is_idle_when_empty<Flow: Key + Copy + Owned, Item: Owned>(queue: FairQueue<Flow, Item>) {
  claim if queue.lines.is_empty() {
    queue.ideal.is_idle()
      and queue.gap_and_debt_count() == 0
      and every tenancy: Tenancy<Flow> { queue.ideal.busy_weight(tenancy) == 0 }
  }

  fluid.next_is_a_first_turn(queue.ideal)
}

proof fn is_even_when_empty<Flow: Key + Copy + Owned, Item: Owned>(
  queue: FairQueue<Flow, Item>,
  flow: Flow,
  lead: Fraction,
) {
  require queue.lines.is_empty()
  require every scale: Scale {
    if queue.fits(scale) { lead.equals(queue.lead_on(flow, scale), scale.unit()) }
  }

  claim lead.top() == 0 and queue.gap_and_debt_count() == 0

  is_idle_when_empty(queue)
  prove queue.lead_on(flow, queue.ideal.coarsest_scale()) == 0
}

proof fn subtracting_waiting<Flow: Key + Copy + Owned, Item: Owned>(
  queue: FairQueue<Flow, Item>,
  flow: Flow,
  backlog: Fraction,
  waiting: Int,
  lead: Fraction,
) {
  require waiting == queue.entries(flow).sum(entry => entry.size) - queue.paid_ahead(flow)
  require lead.equals(backlog.top() - waiting * backlog.bottom(), backlog.bottom())
  require every scale: Scale {
    if queue.fits(scale) { backlog.equals(queue.backlog(flow, scale), scale.unit()) }
  }

  claim every scale: Scale {
    if queue.fits(scale) { lead.equals(queue.lead_on(flow, scale), scale.unit()) }
  } by {
    virtual_time.adding_whole_units(backlog, queue.backlog(flow, scale), -waiting, lead, scale)
  }

  claim if queue.entries(flow).size == 0 { lead.top() >= 0 } by {
    // With nothing waiting, the lead is the backlog.
    spec scale = queue.ideal.coarsest_scale()
    prove waiting == 0 and lead.equals(queue.backlog(flow, scale), scale.unit())
    mul_nonnegative(queue.backlog(flow, scale), lead.bottom())
  }
}

proof fn is_within_one_item<Flow: Key + Copy + Owned, Item: Owned>(
  queue: FairQueue<Flow, Item>,
  flow: Flow,
  lead: Fraction,
) {
  require every scale: Scale {
    if queue.fits(scale) { lead.equals(queue.lead_on(flow, scale), scale.unit()) }
  }

  claim if queue.has_fixed_weights() {
    lead.top().abs() * power(2, 128)
      <= (queue.largest() * power(2, 128) + queue.slack()) * lead.bottom()
  }

  spec scale = queue.ideal.coarsest_scale()
  if queue.has_fixed_weights() {
    has_the_ideals_leads(queue, flow, scale)
    fluid.lead_with_gaps_is_bounded(queue.ideal, queue.tenancy(flow), scale)
    prove scale.unit() == scale.steps_in_tick * power(2, 128)
    same_bound(
      lead.top(),
      lead.bottom(),
      queue.lead_on(flow, scale),
      scale.steps_in_tick,
      power(2, 128),
      queue.largest() * power(2, 128) + queue.slack(),
    )
  }
}

// A bound on a number of steps is a bound on the fraction that they make.
proof fn same_bound(
  top: Int,
  bottom: Int,
  steps: Int,
  steps_in_tick: Int,
  ticks_in_unit: Int,
  ticks: Int,
) {
  require bottom > 0, steps_in_tick > 0, ticks_in_unit > 0
  require top * steps_in_tick * ticks_in_unit == steps * bottom,
    steps.abs() <= ticks * steps_in_tick
  claim top.abs() * ticks_in_unit <= ticks * bottom
}

proof fn chooses_fairly<Flow: Key + Copy + Owned, Item: Owned>(
  queue: FairQueue<Flow, Item>,
  tenancy: Tenancy<Flow>,
) {
  require queue.ideal.next() == tenancy
  claim if queue.has_fixed_weights() or queue.precision() == :exact {
    queue.may_go_next(tenancy.flow)
  }

  fluid.next_is_a_first_turn(queue.ideal)
  if queue.has_fixed_weights() or queue.precision() == :exact {
    prove every scale: Scale {
      if queue.fits(scale) {
        queue.left_before_first(tenancy, scale) <= queue.slack() * scale.steps_in_tick
          and every other: Tenancy<Flow> {
            if queue.has_started(other, scale) { queue.finishes_by(tenancy, other, scale) }
          }
      }
    } by {
      fluid.next_is_started(queue.ideal, tenancy, scale)
      prove every other: Tenancy<Flow> {
        if queue.has_started(other, scale) { queue.finishes_by(tenancy, other, scale) }
      } by {
        fluid.next_finishes_first(queue.ideal, tenancy, other, scale)
      }
    }
  }
}

proof fn carries_work_over<Flow: Key + Copy + Owned, Item: Owned>(
  before: FairQueue<Flow, Item>,
  after: FairQueue<Flow, Item>,
  work: Int,
) {
  require after.kept.has_worked(after.ideal, before.kept, before.ideal, work)
  require identical(after.weights, before.weights)
  claim after.has_worked(before, work)

  prove every scale: Scale {
    if after.fits(scale) { after.has_shared_by_weight(before, scale) }
  } by {
    prove every tenancy: Tenancy<Flow> {
      after.served(before, tenancy, scale)
        == before.kept.left(before.ideal, tenancy, scale)
          - after.kept.left(after.ideal, tenancy, scale)
    }

    prove every tenancy: Tenancy<Flow> {
      if before.ideal.busy_weight(tenancy) == 0 {
        after.served(before, tenancy, scale) == 0 and after.ideal.backlog_on(tenancy, scale) == 0
      } else {
        before.ideal.busy_weight(tenancy) == before.weight_of(tenancy)
      }
    }
  }
}

// `sent` is the ideal once an item has gone in its own turn, and before any gap has been passed.
proof fn sending_shares_work<Flow: Key + Copy + Owned, Item: Owned>(
  before: FairQueue<Flow, Item>,
  sent: Fluid<Tenancy<Flow>>,
  after: FairQueue<Flow, Item>,
  size: Size,
) {
  spec passed = sent.gap_size() - after.gap_size()

  require sent.has_worked(before.ideal, size), sent.keeps_weights(before.ideal)
  require after.kept.has_passed_gaps(after.ideal, before.kept, sent)
  require identical(after.weights, before.weights)

  claim after.has_worked(before, size + passed)

  spec turns = before.kept
  kept.the_ideals_work(turns, turns, before.ideal, sent, size)
  kept.working_adds_up(turns, before.ideal, turns, sent, after.kept, after.ideal, size, passed)
  carries_work_over(before, after, size + passed)
}

proof fn only_one_flow_differs<Flow: Key + Copy + Owned, Item: Owned>(
  before: FairQueue<Flow, Item>,
  turns: KeptTurns<Tenancy<Flow>>,
  ideal: Fluid<Tenancy<Flow>>,
  lines: Map<Tenancy<Flow>, Line<Item>>,
  tenancy: Tenancy<Flow>,
) {
  spec jobs = jobs_in(lines.get(tenancy))

  require ideal.keeps_other_items(before.ideal, tenancy), turns.keeps_others(before.kept, tenancy)
  require every other: Tenancy<Flow> {
    other == tenancy or identical(lines.get(other), before.lines.get(other))
  }

  require are_shortened(ideal.live(tenancy), jobs, turns.paid_ahead(tenancy))

  claim turns.matches_but(ideal, lines, tenancy)
}
