// A weighted fair queue for items of unequal size, for tenants that share one sender.
//
// It tracks an imaginary fluid server, the ideal, which serves every busy flow at once. Of the
// items that the ideal has started, the queue releases the one that it would finish first. This is
// worst-case fair weighted fair queueing, or WF²Q (Bennett and Zhang, 1996).
//
//     var queue = FairQueue<Text, Text>.new(:bounded)
//     queue.set_weight("ann", 3)
//     queue.enqueue("ann", "report.pdf", 9000)
//     queue.enqueue("bo", "hello", 5)
//     while queue.dequeue() is some(next) { Console.print("{next.flow}: {next.item}") }

pub module

part spec/fairqueue, proofs/fairqueue

import big { power }
import ./fluid { Fluid }
import ./fraction
import ./kept { KeptTurns, are_shortened }
import ./line { Line, Slot, jobs_in }
import ./schedule { Job }
import ./tenancy as tenancies { Tenancies }
import ./virtual_time

// A busy flow's share of the sender is its weight, divided by the busy flows' total.
pub type Weight = fluid.Weight

// What to do when the ideal's fractions get long. They grow for as long as flows keep waking while
// others are busy, and start again when the queue is empty.
// - :exact never rounds, so under lasting overload each call can get slower without limit.
// - :bounded is the same until a denominator passes 256 bits. A flow's waking, its change of
//   weight or its giving up then counts from slightly earlier. That moves its lead by less than
//   2^-128 of a unit for each unit of weight that came or went, and keeps calls fast.
pub type Precision = fluid.Precision

// An exact fraction.
pub type Fraction = fraction.Fraction

// Claims have no fractions, so they count work in steps, of which `scale.unit()` make one unit of
// size. They're about every scale that's fine enough to round nothing, and there always is one.
pub type Scale = virtual_time.Scale

// One use of a flow's name. The claims about the ideal's work are about every one of these.
pub type Tenancy<Flow: Key + Copy + Owned> = tenancies.Tenancy<Flow>

// The weight of a flow that hasn't been given one.
pub const default_weight: Weight = 1

// An item that has left the queue.
pub data Released<Flow: Owned, Item: Owned> { flow: Flow, item: Item, size: Size }

// Names one item of the queue that gave it, and never a later one. Another queue can't tell it from
// one of its own, so it may match an item that's waiting in the same flow there.
pub type Receipt<Flow: Key + Copy + Owned> { flow: Flow, ticket: Int }

pub Receipt is Equal

// An item that's still in the queue.
pub data Waiting<Flow: Owned, Item: Owned> { flow: read Flow, item: read Item, size: Size }

// A flow is named by any key, such as a tenant's id, and needn't be declared. Nothing is kept for
// an idle flow, unless it has a weight other than the default.
pub type FairQueue<Flow: Key + Copy + Owned, Item: Owned> {
  weights: Map<Flow, Weight>,
  tenancies: Tenancies<Flow>,
  lines: Map<Tenancy<Flow>, Line<Item>>,
  ideal: Fluid<Tenancy<Flow>>,
  kept: KeptTurns<Tenancy<Flow>>,

  // The number of items that are waiting, in all flows.
  pub readonly count: Size,
}
  claim every tenancy, line in @lines { line.count > 0 and tenancy == @tenancy(tenancy.flow) }
  claim @count == @lines.entry_list().sum(line => line.value.count)
  // The ideal has a job for each waiting item, and the next turn is one that an item goes in.
  claim @ideal.is_settled() and @kept.matches(@ideal, @lines)
  claim @kept.has_item_next(@ideal, @lines)
  // It serves each busy flow at that flow's weight.
  claim every flow: Flow {
    @ideal.busy_weight(@tenancy(flow)) == 0 or @ideal.busy_weight(@tenancy(flow)) == @weight(flow)
  }
  // A tenancy that's still to be given out isn't busy.
  claim every tenancy: Tenancy<Flow> {
    tenancy.number <= @tenancies.last_number or @ideal.busy_weight(tenancy) == 0
  }
  claim every _, weight in @weights { weight != default_weight }
  // Only `close` parts a name from what the ideal has left to do for it.
  claim every pub method except [close] { @keeps_tenancies(old self) }
  // Only `set_weight` and `close` change a weight.
  claim every pub method except [set_weight, close] { identical(@weights, old @weights) }
  claim every pub method { @precision() == (old self).precision() }
  claim every pub method except [enqueue, enqueue_with_receipt] {
    @largest() == (old self).largest()
  }
  claim every pub method except [enqueue, enqueue_with_receipt, set_weight] {
    @has_fixed_weights() == (old self).has_fixed_weights()
  }

  // Only withdrawing makes a gap, or dequeuing for a flow that keeps turns.
  claim every pub method except [
    withdraw,
    withdraw_oldest,
    withdraw_newest,
    withdraw_all,
    close,
    dequeue,
  ] { @gap_and_debt_count() <= (old self).gap_and_debt_count() }

  // A flow only comes to keep turns by withdrawing one item, and keeps none while it's empty.
  claim every pub method except [withdraw, withdraw_oldest, withdraw_newest] {
    @has_no_new_keepers(old self)
  }
  claim every flow: Flow { not @keeps_turns(flow) or @lines.has(@tenancy(flow)) }

  // A waiting item keeps its receipt, which never comes to match another.
  claim every pub method { @keeps_receipts(old self) }
  claim every pub method except [enqueue, enqueue_with_receipt] {
    @ideal.next_ticket == old @ideal.next_ticket
  }

pub data Entry<Item: Owned> { item: Item, size: Size }

// Returns a flow's waiting items, oldest first. The claims about items are written in terms of
// this, and those about fairness in the terms of spec/fairqueue.stet.
pub spec fn FairQueue.entries(self, flow: Flow) -> [Entry<Item>] {
  @slots(flow).map(slot => Entry { item: slot.value, size: slot.job.size })
}

// Returns an empty queue. The precision has no default, since neither rounding nor slowing down
// should come as a surprise.
pub fn FairQueue.new(precision: Precision) -> FairQueue<Flow, Item> {
  claim every flow: Flow {
    result.entries(flow).size == 0 and result.weight(flow) == default_weight
  }

  claim result.count == 0 and result.precision() == precision
  claim result.largest() == 0 and result.has_fixed_weights() and result.gap_and_debt_count() == 0
  claim every flow: Flow { not result.keeps_turns(flow) }
  claim every flow: Flow {
    every scale: Scale { result.backlog(flow, scale) == 0 }
  }

  FairQueue {
    weights: Map(),
    tenancies: Tenancies(),
    lines: Map(),
    ideal: Fluid.new(precision),
    kept: KeptTurns(),
    count: 0,
  }
}

fn FairQueue.tenancy(self, flow: Flow) -> Tenancy<Flow> { @tenancies.current(flow) }

pub fn FairQueue.weight(self, flow: Flow) -> Weight { @weights.get(flow) else default_weight }

// Sets a flow's weight from now on, even for items that are already waiting. Its lead is kept,
// unless that makes a gap the next to go or a debt due.
pub fn FairQueue.set_weight(edit self, flow: Flow, weight: Weight) {
  claim @weight(flow) == weight
  claim every other: Flow { other == flow or @weight(other) == (old self).weight(other) }
  claim every each: Flow { identical(@entries(each), (old self).entries(each)) }
  claim @count == old @count
  claim if @gap_and_debt_count() == (old self).gap_and_debt_count() {
    @keeps_leads(old self, (weight - (old self).weight(flow)).abs())
  }

  claim @has_fixed_weights()
    == ((old self).has_fixed_weights()
      and (weight == (old self).weight(flow) or not (old self).is_busy(flow)))

  tenancy = @tenancy(flow)
  if weight == default_weight { _ = @weights.swap_remove(flow) } else { @weights[flow] = weight }
  @ideal.set_weight(tenancy, weight)
  proof fluid.keeps_gaps(old @ideal, @ideal)
  @kept.repay_and_pass_gaps(edit @ideal, @lines)
}

// Adds an item to the end of a flow. Its size is what it costs to send, in any unit.
pub fn FairQueue.enqueue(edit self, flow: Flow, take item: Item, size: Size) {
  claim identical(@entries(flow), (old self).entries(flow) + [Entry { item: old item, size }])
  claim every other: Flow {
    other == flow or identical(@entries(other), (old self).entries(other))
  }

  claim @count == old @count + 1 and @largest() == max((old self).largest(), size)

  // However long the flow was empty, it comes back with no credit and is cleared of no debt.
  claim @keeps_leads(old self, @weight(flow))

  // A change of weight is forgotten once the queue has emptied.
  claim if (old self).has_fixed_weights() or (old self).is_empty() { @has_fixed_weights() }

  claim @has_issued_last(old self, flow)

  proof is_idle_when_empty(self)
  proof tickets_are_issued(self, flow)
  job = Job { ticket: @ideal.next_ticket, size }
  tenancy = @tenancy(flow)
  @ideal.add(tenancy, @weight(flow), size)
  @lines.get_or_insert_by(tenancy, () => Line()).push(job, item)
  @count += 1
}

// Does what `enqueue` does, and returns a receipt that `withdraw` accepts.
pub fn FairQueue.enqueue_with_receipt(
  edit self,
  flow: Flow,
  take item: Item,
  size: Size,
) -> Receipt<Flow> {
  claim identical(@entries(flow), (old self).entries(flow) + [Entry { item: old item, size }])
  claim @keeps_other_flows(old self, flow)
  claim @count == old @count + 1 and @largest() == max((old self).largest(), size)
  claim @keeps_leads(old self, @weight(flow))
  claim if (old self).has_fixed_weights() or (old self).is_empty() { @has_fixed_weights() }

  // The receipt is a new one, and it names that item.
  claim @has_issued(result) and not (old self).has_issued(result)
  claim result.flow == flow and @position(result) == (old self).entries(flow).size

  proof tickets_are_issued(self, flow)
  ticket = @ideal.next_ticket
  @enqueue(flow, item, size)
  Receipt { flow, ticket }
}

// Removes and returns the item that a receipt names, or returns none if it has already left.
//
// That's free if the ideal has done no work on the item. Otherwise it leaves a gap. The flow's
// later items use that turn, unless it first has nothing waiting, when the ideal stops serving it.
pub fn FairQueue.withdraw(edit self, receipt: Receipt<Flow>) -> Released<Flow, Item>? {
  claim if (old self).position(receipt) is some(at) {
    result is some(left) and @has_withdrawn(old self, receipt.flow, at, left)
  } else {
    result is none and identical(self, old self)
  }

  flow = receipt.flow
  tenancy = @tenancy(flow)
  edit line = @lines.get(tenancy) else return none
  spec jobs = line.jobs()
  oldest = line.first_job() else never
  Slot { job, value } = try line.remove(receipt.ticket)
  @count -= 1

  proof fluid.live_jobs_are_numbered(@ideal, tenancy)
  proof kept.leaving_keeps_the_rest(@ideal.live(tenancy), jobs, @kept.paid_ahead(tenancy), job)
  @kept.withdraw(edit @ideal, tenancy, job, oldest)
  is_empty = line.count == 0
  proof only_one_flow_differs(old self, @kept, @ideal, @lines, tenancy)
  settle(edit @lines, edit @kept, edit @ideal, edit @tenancies, tenancy, is_empty)
  Released { flow, item: value, size: job.size }
}

// Withdraws the item that has waited longest in a flow, or returns none if none is waiting.
pub fn FairQueue.withdraw_oldest(edit self, flow: Flow) -> Released<Flow, Item>? {
  claim if (old self).entries(flow).size > 0 {
    result is some(left) and @has_withdrawn(old self, flow, 0, left)
  } else {
    result is none and identical(self, old self)
  }

  job = try @lines.get(@tenancy(flow))?.first_job()
  @withdraw(Receipt { flow, ticket: job.ticket })
}

// Withdraws the item that was enqueued last of those waiting in a flow, or returns none.
pub fn FairQueue.withdraw_newest(edit self, flow: Flow) -> Released<Flow, Item>? {
  spec waiting = (old self).entries(flow).size
  claim if waiting > 0 {
    result is some(left) and @has_withdrawn(old self, flow, waiting - 1, left)
  } else {
    result is none and identical(self, old self)
  }

  job = try @lines.get(@tenancy(flow))?.last_job()
  proof slots_are_in_order(self, flow)
  @withdraw(Receipt { flow, ticket: job.ticket })
}

// Withdraws all of a flow's waiting items at one instant, and returns them oldest first. The flow
// keeps its weight.
pub fn FairQueue.withdraw_all(edit self, flow: Flow) -> List<Released<Flow, Item>> {
  claim identical(result.map(left => entry_of(left)), (old self).entries(flow))
  claim every left in result { left.flow == flow }
  claim @entries(flow).size == 0 and @keeps_other_flows(old self, flow)
  claim @count == old @count - result.size and @has_voided_receipts(old self, flow)
  claim if (old self).entries(flow).size == 0 { identical(self, old self) }

  tenancy = @tenancy(flow)
  edit waiting = @lines.get(tenancy) else return []
  var line = replace(edit waiting, Line())
  oldest = line.first_job() else never
  @count -= line.count

  // Starting from the newest spares the ideal from starting each item just before it leaves.
  spec slots = line.slots()
  var items = List<Released<Flow, Item>>()
  while line.last_job() is some(job) {
    decreases line.count
    invariant @ideal.is_settled() and @ideal.is_later(old @ideal)
    invariant @ideal.keeps_other_items(old @ideal, tenancy)
    invariant @kept.keeps_others(old @kept, tenancy)
    invariant are_shortened(@ideal.live(tenancy), line.jobs(), @kept.paid_ahead(tenancy))
    invariant line.count + items.size == slots.size and identical(line.slots(), slots[..line.count])
    invariant every i in 0..items.size {
      is_released_from(items[i], flow, slots[slots.size - 1 - i])
    }

    proof fluid.newest_can_leave(@ideal, tenancy)
    proof fluid.live_jobs_are_numbered(@ideal, tenancy)
    @kept.withdraw(edit @ideal, tenancy, job, oldest)
    Slot { value, .. } = line.pop_last() else never
    items.push(Released { flow, item: value, size: job.size })
  }

  proof only_one_flow_differs(old self, @kept, @ideal, @lines, tenancy)
  settle(edit @lines, edit @kept, edit @ideal, edit @tenancies, tenancy, is_empty: true)
  items.reverse()
  items
}

// Withdraws all of a flow's waiting items as `withdraw_all` does, and forgets the flow. Call it
// when a tenant leaves. The name then starts afresh, with the default weight and a lead of 0.
pub fn FairQueue.close(edit self, flow: Flow) -> List<Released<Flow, Item>> {
  claim identical(result.map(left => entry_of(left)), (old self).entries(flow))
  claim every left in result { left.flow == flow }
  claim @entries(flow).size == 0 and @keeps_other_flows(old self, flow)
  claim @count == old @count - result.size

  // The name is left with nothing, and every other flow keeps its weight and its receipts.
  claim @is_fresh(flow) and every scale: Scale { @lead_on(flow, scale) == 0 }
  claim every other: Flow { other == flow or @weight(other) == (old self).weight(other) }
  claim @has_voided_receipts(old self, flow)
  claim if (old self).is_fresh(flow) { identical(self, old self) }

  items = @withdraw_all(flow)
  _ = @weights.swap_remove(flow)
  if @ideal.is_busy(@tenancies.current(flow)) { @tenancies.renew(flow) }
  items
}

// Removes and returns the next item to send, or none if no item is waiting. Call it when the sender
// is ready, since the item counts as sent from then on.
pub fn FairQueue.dequeue(edit self) -> Released<Flow, Item>? {
  claim (result is none) == (old self).is_empty()
  claim if result is some(sent) {
    identical(
      [Entry { item: sent.item, size: sent.size }] + @entries(sent.flow),
      (old self).entries(sent.flow),
    )
  }

  claim every other: Flow {
    (result is some(sent) and sent.flow == other)
      or identical(@entries(other), (old self).entries(other))
  }

  claim @count == old @count - if result is none { 0 } else { 1 }

  // It's the item that `peek` showed.
  claim if result is some(sent) {
    (old self).peek() is some(shown)
      and shown.flow == sent.flow
      and identical(shown.item, sent.item)
      and shown.size == sent.size
  }

  // Of the items and gaps that the ideal has started, it goes in the turn of one that finishes
  // first. This leaves out ties, the order of those that the ideal has already finished, and
  // :bounded once a weight changes.
  claim if result is some(sent) and (@has_fixed_weights() or @precision() == :exact) {
    (old self).may_go_next(sent.flow)
  }

  // Unless its flow keeps turns, it makes no gap. The ideal then loses as much work as the item
  // takes, and any gaps that are passed or debts that are repaid after it. It shares that by
  // weight, apart from what it cuts off those gaps.
  claim if not (result is some(sent) and (old self).keeps_turns(sent.flow)) {
    @gap_and_debt_count() <= (old self).gap_and_debt_count()
      and @has_worked(old self, (result?.size else 0) + (old self).gap_size() - @gap_size())
  }

  if @is_empty() { return none }
  proof fluid.next_is_a_first_turn(@ideal)
  tenancy = copy (@ideal.next_flow() else never)
  proof chooses_fairly(self, tenancy)
  edit line = @lines.get(tenancy) else never
  Slot { job, value } = line.pop_first() else never
  @count -= 1
  @kept.send(edit @ideal, tenancy, job)
  is_empty = line.count == 0
  spec sent = @ideal
  proof only_one_flow_differs(old self, @kept, @ideal, @lines, tenancy)
  settle(edit @lines, edit @kept, edit @ideal, edit @tenancies, tenancy, is_empty)
  proof if not (old @kept).has(tenancy) { sending_shares_work(old self, sent, self, job.size) }
  Released { flow: tenancy.flow, item: value, size: job.size }
}

// Ends each call that has taken items from a flow. It's given the queue's parts, since the queue's
// own claims don't hold until it has finished.
fn settle<Flow: Key + Copy + Owned, Item: Owned>(
  edit lines: Map<Tenancy<Flow>, Line<Item>>,
  edit turns: KeptTurns<Tenancy<Flow>>,
  edit ideal: Fluid<Tenancy<Flow>>,
  edit names: Tenancies<Flow>,
  tenancy: Tenancy<Flow>,
  is_empty: Bool,
) {
  proved require ideal.is_settled(), turns.matches_but(ideal, lines, tenancy)
  proved require is_empty == (jobs_in(lines.get(tenancy)).size == 0)
  proved require every each, line in lines {
    (line.count > 0 or each == tenancy) and each == names.current(each.flow)
  }

  claim has_only_lost(lines, old lines, tenancy, is_empty)
  claim every each, line in lines { line.count > 0 and each == names.current(each.flow) }
  claim ideal.is_settled() and ideal.is_later(old ideal)
  claim turns.matches(ideal, lines) and turns.has_item_next(ideal, lines)
  claim every flow: Flow {
    not turns.has(names.current(flow)) or (old turns).has((old names).current(flow))
  }

  claim (old turns).has(tenancy) or turns.has_passed_gaps(ideal, old turns, old ideal)
  claim names.last_number == (old names).last_number
  claim names.has_only_forgotten(old names, ideal, lines)

  if is_empty {
    _ = lines.swap_remove(tenancy)
    turns.forfeit(edit ideal, tenancy)
  }

  turns.repay_and_pass_gaps(edit ideal, lines)
  names.sweep(ideal, lines)
}

// Returns what `dequeue` would, but leaves it in the queue. A sender with a rate limit can use this
// to learn how much room it needs. Any call that changes the queue may change the answer.
pub fn FairQueue.peek(self) -> Waiting<Flow, Item>? {
  claim (result is none) == @is_empty()
  claim if result is some(shown) {
    @entries(shown.flow).first() is some(first)
      and identical(first.item, shown.item)
      and first.size == shown.size
  }

  if @is_empty() { return none }
  tenancy = @ideal.next_flow() else never
  line = @lines.get(tenancy) else never
  Waiting {
    flow: tenancy.flow,
    item: line.first_value() else never,
    size: line.first_job()?.size else never,
  }
}

pub fn FairQueue.is_empty(self) -> Bool {
  claim result == (@count == 0)
  claim if result {
    every flow: Flow { @entries(flow).size == 0 }
  } else {
    any tenancy, _ in @lines { @entries(tenancy.flow).size > 0 }
  }

  @lines.is_empty()
}

// Returns each flow that has items waiting, once, in no particular order.
pub fn FairQueue.waiting_flows(self) -> List<Flow> {
  claim every flow: Flow {
    result.count_of(flow) == if @entries(flow).size > 0 { 1 } else { 0 }
  }

  @lines.map((tenancy, _) => tenancy.flow)
}

// Returns the number of items that are waiting in a flow.
pub fn FairQueue.waiting_count(self, flow: Flow) -> Size {
  claim result == @entries(flow).size

  @lines.get(@tenancy(flow))?.count else 0
}

// Returns the total size of the items that are waiting in a flow.
pub fn FairQueue.waiting_size(self, flow: Flow) -> i128 {
  claim result == @entries(flow).sum(entry => entry.size) and result >= 0

  @lines.get(@tenancy(flow))?.total_size else 0
}

// Returns how far a flow is ahead of the ideal, in the items' unit of size: what has been dequeued
// for it, and the turns that it's keeping or has lost, less what the ideal has served it. It's
// negative if the flow is behind.
pub fn FairQueue.lead(self, flow: Flow) -> Fraction {
  claim every scale: Scale {
    if @fits(scale) { result.equals(@lead_on(flow, scale), scale.unit()) }
  }

  // An empty flow is never owed anything, and an empty queue leaves everyone even.
  claim if @entries(flow).size == 0 { result.top() >= 0 }
  claim if @is_empty() { result.top() == 0 and @gap_and_debt_count() == 0 }

  // With fixed weights, no flow is ahead or behind by more than the largest item's size.
  claim if @has_fixed_weights() {
    result.top().abs() * power(2, 128) <= (@largest() * power(2, 128) + @slack()) * result.bottom()
  }

  tenancy = @tenancy(flow)
  backlog = @ideal.backlog(tenancy)
  waiting = @waiting_size(flow) - @kept.paid_ahead(tenancy)
  lead = backlog.add_int(-waiting)
  proof subtracting_waiting(self, flow, backlog, waiting, lead)
  proof is_within_one_item(self, flow, lead)
  proof if @is_empty() { is_even_when_empty(self, flow, lead) }
  lead
}
