// The terms that the queue's claims about fairness use.

part of fairqueue

// Whether a scale is fine enough to count this queue's work with nothing rounded.
pub spec fn FairQueue.fits(self, scale: Scale) -> Bool { @ideal.fits(scale) }

pub proof fn some_scale_fits<Flow: Key + Copy + Owned, Item: Owned>(queue: FairQueue<Flow, Item>) {
  claim any scale: Scale { queue.fits(scale) }

  prove queue.fits(queue.ideal.coarsest_scale())
}

// Returns the work that the ideal has left to do for a flow, in steps.
pub spec fn FairQueue.backlog(self, flow: Flow, scale: Scale) -> Int {
  claim result >= 0

  @ideal.backlog_on(flow, scale)
}

// Returns the sum of every flow's backlog.
pub spec fn FairQueue.total_backlog(self, scale: Scale) -> Int { @ideal.total_backlog(scale) }

// Returns the work that the ideal has done for a flow since `before`, if no item has arrived.
pub spec fn FairQueue.served(self, before: FairQueue<Flow, Item>, flow: Flow, scale: Scale) -> Int {
  before.backlog(flow, scale) - @backlog(flow, scale)
}

// Whether no flow has been served more, for its weight, than one that's still busy.
pub spec fn FairQueue.has_shared_by_weight(
  self,
  before: FairQueue<Flow, Item>,
  scale: Scale,
) -> Bool {
  every flow: Flow {
    @served(before, flow, scale) >= 0 and every busy: Flow {
      if @backlog(busy, scale) > 0 {
        @served(before, flow, scale) * @weight(busy) <= @served(before, busy, scale) * @weight(flow)
      }
    }
  }
}

// Returns a flow's lead, in steps. The ideal and the sender were given the same items, so they
// differ by what each has left to do.
pub spec fn FairQueue.lead_on(self, flow: Flow, scale: Scale) -> Int {
  @backlog(flow, scale) - @entries(flow).sum(entry => entry.size) * scale.unit()
}

pub spec fn FairQueue.precision(self) -> Precision { @ideal.precision }

// Returns the size of the largest item that has been enqueued.
pub spec fn FairQueue.largest(self) -> Int { @ideal.largest }

// Whether the ideal has any work left for a flow.
pub spec fn FairQueue.is_busy(self, flow: Flow) -> Bool {
  claim every scale: Scale {
    if @fits(scale) { result == (@backlog(flow, scale) > 0) }
  } by {
    fluid.busy_flows_have_work(@ideal, flow, scale)
  }

  @ideal.busy_weight(flow) > 0
}

// Whether no busy flow's weight has changed since an item was last added to an empty queue.
pub spec fn FairQueue.has_fixed_weights(self) -> Bool { @ideal.has_fixed_weights }

// Returns how far rounding can take a lead past its bound, in 2^-128 of a unit. That's the busy
// flows' total weight for :bounded.
pub spec fn FairQueue.slack(self) -> Int {
  claim if @precision() == :exact { result == 0 }

  @ideal.slack()
}

// Whether the ideal has started a flow's first waiting item. It has once it has caught up with all
// that was released for the flow.
pub spec fn FairQueue.has_started(self, flow: Flow, scale: Scale) -> Bool {
  @entries(flow).size > 0 and @lead_on(flow, scale) <= 0
}

// Returns the work that the ideal has left to do before it finishes a flow's first waiting item.
pub spec fn FairQueue.left_of_first(self, flow: Flow, scale: Scale) -> Int {
  max(0, @lead_on(flow, scale) + (@entries(flow).first()?.size else 0) * scale.unit())
}

// Whether the ideal has finished one flow's first waiting item, or will by the time of another's.
pub spec fn FairQueue.finishes_by(self, flow: Flow, other: Flow, scale: Scale) -> Bool {
  left = @left_of_first(flow, scale)
  left <= @slack() * scale.steps_in_tick
    or left * @weight(other) <= @left_of_first(other, scale) * @weight(flow)
}

// Whether the ideal has started a flow's first waiting item, to within the slack, and won't finish
// another that it has started any sooner.
pub spec fn FairQueue.may_go_next(self, flow: Flow) -> Bool {
  every scale: Scale {
    if @fits(scale) {
      @lead_on(flow, scale) <= @slack() * scale.steps_in_tick and every other: Flow {
        if @has_started(other, scale) { @finishes_by(flow, other, scale) }
      }
    }
  }
}

// Whether every flow has the lead that it had before. With :bounded, each may have moved by less
// than 2^-128 of a unit for each unit of the weight that came or went.
pub spec fn FairQueue.keeps_leads(self, before: FairQueue<Flow, Item>, weight: Int) -> Bool {
  every scale: Scale {
    limit = if @precision() == :exact { 0 } else { weight * (scale.steps_in_tick - 1) }
    if @fits(scale) {
      before.fits(scale) and every flow: Flow {
        (@lead_on(flow, scale) - before.lead_on(flow, scale)).abs() <= limit
      }
    }
  }
}
