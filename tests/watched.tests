// A queue that checks what each tenant is promised after every call, without the model.

import fairqueue { FairQueue, Fraction, Precision, Receipt, Released, Weight }
import ./helpers { is_within }

// Each item is its own position in its flow.
pub data Tenant { enqueued: Int = 0, waiting: List<Int> = [], largest: Size = 0 }

pub data Watched {
  queue: FairQueue<Int, Int>,
  tenants: List<Tenant>,
  precision: Precision,
  receipts: List<Receipt<Int>> = [],
  roundings: Int = 0,
  rounded_weight_changes: Int = 0,
  has_fixed_weights: Bool = true,
  has_withdrawn: Bool = false,
}

pub fn Watched.new(weights: [Int], precision: Precision = :exact) -> Watched {
  var queue = FairQueue<Int, Int>.new(precision)
  for flow, weight in weights { queue.set_weight(flow, weight) }
  Watched { queue, tenants: weights.map(_ => Tenant {}), precision }
}

pub fn Watched.enqueue(edit self, flow: Int, size: Size) {
  if @queue.is_empty() { @has_fixed_weights = true }
  before = @queue.lead(flow)
  edit tenant = @tenants[flow]
  @receipts.push(@queue.enqueue_with_receipt(flow, tenant.enqueued, size))
  tenant.waiting.push(tenant.enqueued)
  tenant.enqueued += 1
  tenant.largest = max(tenant.largest, size)

  // Coming back brings no credit, and clears no debt, apart from what :bounded may round.
  credit = before.sub(@queue.lead(flow))
  if credit.sign() != 0 {
    expect @precision == :bounded and credit.sign() > 0
    expect is_within_ticks(credit, @queue.weight(flow))
    @roundings += 1
  }

  @check_leads()
}

// Every flow keeps its lead, apart from what :bounded may round.
pub fn Watched.set_weight(edit self, flow: Int, weight: Weight) {
  change = (weight - @queue.weight(flow)).abs()
  before = @leads()
  @queue.set_weight(flow, weight)
  @has_fixed_weights = false

  moves = List.filled_by(@tenants.size, each => @queue.lead(each).sub(before[each]))
  if moves.any(moved => moved.sign() != 0) {
    expect @precision == :bounded and moves.all(moved => is_within_ticks(moved, change))
    @rounded_weight_changes += 1
  }

  @check_leads()
}

// Whether an amount is nearer to 0 than `ticks / 2^128`.
pub fn is_within_ticks(amount: Fraction, ticks: Int) -> Bool {
  amount.scale(i128(amount.sign()) << 64, 1).scale(i128(1) << 64, 1).add_int(-ticks).sign() < 0
}

pub fn Watched.dequeue(edit self) {
  next = @queue.dequeue()
  expect (next is none) == @tenants.all(tenant => tenant.waiting.is_empty())
  if next is some(sent) { expect sent.item == @tenants[sent.flow].waiting.remove(0) }
  @check_leads()
}

// Withdraws one of the last few items to be enqueued, if it's still waiting.
pub fn Watched.withdraw_recent(edit self, age: Int) {
  receipt = @receipts.get(@receipts.size - 1 - age) else return
  if @queue.withdraw(receipt) is some(left) { @cross_off(left) }
  @check_leads()
}

pub fn Watched.withdraw_oldest(edit self, flow: Int) {
  left = @queue.withdraw_oldest(flow)
  expect left?.item == @tenants[flow].waiting.first()
  if left is some(oldest) { @cross_off(oldest) }
  @check_leads()
}

pub fn Watched.withdraw_all(edit self, flow: Int) {
  expect @queue.withdraw_all(flow).map(left => left.item) == @tenants[flow].waiting
  @tenants[flow].waiting.clear()
  @has_withdrawn = true
  @check_leads()
}

fn Watched.cross_off(edit self, left: Released<Int, Int>) {
  edit waiting = @tenants[left.flow].waiting
  expect waiting.has(left.item)
  waiting.retain(item => item != left.item)
  @has_withdrawn = true
}

pub fn Watched.leads(self) -> List<Fraction> {
  List.filled_by(@tenants.size, flow => @queue.lead(flow))
}

pub fn Watched.drain(edit self) {
  for _ in 0..=@queue.count { @dequeue() }
}

fn Watched.check_leads(self) {
  largest = @tenants.map(tenant => tenant.largest).max() else 0
  var total = Fraction.from_int(0)
  for flow, tenant in @tenants {
    lead = @queue.lead(flow)
    if @has_fixed_weights {
      expect is_within(lead, if lead.sign() > 0 { tenant.largest } else { largest })
    }

    expect not tenant.waiting.is_empty() or lead.sign() >= 0
    expect not @queue.is_empty() or lead.sign() == 0
    total = total.add(lead)
  }

  // The ideal has done just as much work as the sender, apart from the gaps that it hasn't passed.
  expect total.sign() == 0 or (@has_withdrawn and total.sign() > 0)
}
