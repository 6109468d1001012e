// What a tenant is promised, checked after every call and without the model.

import fairqueue { FairQueue, Fraction, Precision, Receipt, Released, Weight }
import random

// Each item is its own position in its flow.
type Tenant { enqueued: Int = 0, waiting: List<Int> = [], largest: Size = 0 }

type Watched {
  queue: FairQueue<Int, Int>,
  tenants: List<Tenant>,
  precision: Precision,
  receipts: List<Receipt<Int>> = [],
  roundings: Int = 0,
  rounded_weight_changes: Int = 0,
  has_fixed_weights: Bool = true,
  has_withdrawn: Bool = false,
}

fn Watched.new(weights: [Int], precision: Precision = :exact) -> Watched {
  var queue = FairQueue<Int, Int>.new(precision)
  for flow, weight in weights { queue.set_weight(flow, weight) }
  Watched { queue, tenants: weights.map(_ => Tenant {}), precision }
}

fn Watched.enqueue(edit self, flow: Int, size: Size) {
  if @queue.is_empty() { @has_fixed_weights = true }
  before = @queue.lead(flow)
  edit tenant = @tenants[flow]
  @receipts.push(@queue.enqueue_with_receipt(flow, tenant.enqueued, size))
  tenant.waiting.push(tenant.enqueued)
  tenant.enqueued += 1
  tenant.largest = max(tenant.largest, size)

  // Coming back brings no credit, and clears no debt, apart from what :bounded may round.
  credit = before.sub(@queue.lead(flow))
  if credit.sign() != 0 {
    expect @precision == :bounded and credit.sign() > 0
    expect is_within_ticks(credit, @queue.weight(flow))
    @roundings += 1
  }

  @check_leads()
}

// Every flow keeps its lead, apart from what :bounded may round.
fn Watched.set_weight(edit self, flow: Int, weight: Weight) {
  change = (weight - @queue.weight(flow)).abs()
  before = @leads()
  @queue.set_weight(flow, weight)
  @has_fixed_weights = false

  moves = List.filled_by(@tenants.size, each => @queue.lead(each).sub(before[each]))
  if moves.any(moved => moved.sign() != 0) {
    expect @precision == :bounded and moves.all(moved => is_within_ticks(moved, change))
    @rounded_weight_changes += 1
  }

  @check_leads()
}

// Whether an amount is nearer to 0 than `ticks / 2^128`.
fn is_within_ticks(amount: Fraction, ticks: Int) -> Bool {
  amount.scale(i128(amount.sign()) << 64, 1).scale(i128(1) << 64, 1).add_int(-ticks).sign() < 0
}

fn Watched.dequeue(edit self) {
  next = @queue.dequeue()
  expect (next is none) == @tenants.all(tenant => tenant.waiting.is_empty())
  if next is some(sent) { expect sent.item == @tenants[sent.flow].waiting.remove(0) }
  @check_leads()
}

// Withdraws one of the last few items to be enqueued, if it's still waiting.
fn Watched.withdraw_recent(edit self, age: Int) {
  receipt = @receipts.get(@receipts.size - 1 - age) else return
  if @queue.withdraw(receipt) is some(left) { @cross_off(left) }
  @check_leads()
}

fn Watched.withdraw_oldest(edit self, flow: Int) {
  left = @queue.withdraw_oldest(flow)
  expect left?.item == @tenants[flow].waiting.first()
  if left is some(oldest) { @cross_off(oldest) }
  @check_leads()
}

fn Watched.withdraw_all(edit self, flow: Int) {
  expect @queue.withdraw_all(flow).map(left => left.item) == @tenants[flow].waiting
  @tenants[flow].waiting.clear()
  @has_withdrawn = true
  @check_leads()
}

fn Watched.cross_off(edit self, left: Released<Int, Int>) {
  edit waiting = @tenants[left.flow].waiting
  expect waiting.has(left.item)
  waiting.retain(item => item != left.item)
  @has_withdrawn = true
}

fn Watched.leads(self) -> List<Fraction> {
  List.filled_by(@tenants.size, flow => @queue.lead(flow))
}

fn Watched.drain(edit self) {
  for _ in 0..=@queue.count { @dequeue() }
}

fn Watched.check_leads(self) {
  largest = @tenants.map(tenant => tenant.largest).max() else 0
  var total = Fraction.from_int(0)
  for flow, tenant in @tenants {
    lead = @queue.lead(flow)
    if @has_fixed_weights {
      expect lead.add_int(-tenant.largest).sign() <= 0
      expect lead.add_int(largest).sign() >= 0
    }

    expect not tenant.waiting.is_empty() or lead.sign() >= 0
    expect not @queue.is_empty() or lead.sign() == 0
    total = total.add(lead)
  }

  // The ideal has done just as much work as the sender, apart from the gaps that it hasn't passed.
  expect total.sign() == 0 or (@has_withdrawn and total.sign() > 0)
}

fn try_every_call(watched: Watched, calls_left: Int) {
  if calls_left == 0 {
    var rest = copy watched
    rest.drain()
    return
  }

  for flow in 0..watched.tenants.size {
    for size in [1, 4] {
      var next = copy watched
      next.enqueue(flow, size)
      try_every_call(next, calls_left - 1)
    }
  }

  var next = copy watched
  next.dequeue()
  try_every_call(next, calls_left - 1)
}

test "every run of five calls on three flows is fair" {
  set_time_limit(120s)
  try_every_call(Watched.new(each([1, 1, 1], [1, 2, 9])), 5)
}

test "a long run is fair, with bursts, lulls and a few very large items" {
  set_time_limit(120s)
  var rng = random.new(each(1..=6))
  var watched = Watched.new([1, 1, 2, 3, 10, 100, 1000])
  for _ in 0..150 {
    flow = rng.below(7)
    for _ in 0..rng.below(6) {
      watched.enqueue(flow, if rng.below(10) == 0 { 1500 } else { rng.below(100) })
    }

    for _ in 0..rng.below(6) { watched.dequeue() }
  }

  watched.drain()
}

// A flow falls furthest behind when a large item is released just after its own turn.
test "a heavy flow of small items falls nearly a whole item behind, and no further" {
  var watched = Watched.new([1, 1_000_000])
  for _ in 0..300 { watched.enqueue(1, 1) }
  watched.enqueue(0, 100)
  watched.dequeue()
  watched.dequeue()
  expect watched.queue.lead(1).add_int(99).sign() < 0
  watched.drain()
}

// Lowering the weights of flows that are ahead keeps them ahead, which puts flow 0 far behind.
test "the bound holds again after changes of weight, once the queue has emptied" {
  var watched = Watched.new(List.filled(7, 100), each(Precision.all))
  for changes_weights in [true, false] {
    for flow in 1..7 { watched.enqueue(flow, 20) }
    for _ in 0..60 { watched.enqueue(0, 1) }
    while watched.queue.peek()?.flow is some(flow) {
      watched.dequeue()
      if changes_weights and flow > 0 { watched.set_weight(flow, flow) }
    }

    expect watched.has_fixed_weights != changes_weights
  }
}

test "the largest weights and sizes don't overflow" {
  var watched = Watched.new([Int.max_value(), Int.max_value(), Int.max_value() - 1, 1])
  for n in 0..800 { watched.enqueue(n % 4, 1 << 56) }
  expect watched.queue.waiting_size(0) == i128(200) << 56
  watched.drain()
}

test "a bounded queue is still fair when it rounds, and stays beside an exact one" {
  set_time_limit(120s)
  var rng = random.new(each(1..=3))
  weights = List.filled_by(12, _ => 1_000_000 + rng.below(9_000_000))
  var bounded = Watched.new(weights, :bounded), exact = Watched.new(weights, :exact)
  for n in 0..150 {
    flow = rng.below(12)
    size = 1 + rng.below(1500)
    bounded.enqueue(flow, size)
    exact.enqueue(flow, size)
    if n < 10 { continue }

    bounded.dequeue()
    exact.dequeue()
    expect bounded.tenants == exact.tenants
    error = bounded.queue.lead(flow).sub(exact.queue.lead(flow)).to_float() else panic("it's small")
    expect error.abs() < 1e-28
  }

  expect bounded.roundings > 0
  bounded.drain()
}

test "a bounded queue is still fair when it rounds among ties and items of size 0" {
  set_time_limit(120s)
  var rng = random.new(each(1..=3))
  var watched = Watched.new(List.filled_by(24, flow => 1001 + flow % 5), :bounded)
  for n in 0..300 {
    watched.enqueue(rng.below(24), rng.below(4))
    if n >= 16 { watched.dequeue() }
  }

  expect watched.roundings > 0
  watched.drain()
}

test "a bounded queue stays beside an exact one when it rounds at changes of weight" {
  set_time_limit(120s)
  var rng = random.new(each(1..=3))
  weights = List.filled_by(5, _ => 1 + rng.below(1_000_000))
  var bounded = Watched.new(weights, :bounded), exact = Watched.new(weights, :exact)
  for n in 0..80 {
    flow = rng.below(5)
    size = 1 + rng.below(1500)
    bounded.enqueue(flow, size)
    exact.enqueue(flow, size)
    if n < 10 { continue }

    changed = rng.below(5)
    weight = 1 + rng.below(1_000_000)
    bounded.set_weight(changed, weight)
    exact.set_weight(changed, weight)
    bounded.dequeue()
    exact.dequeue()
    expect bounded.tenants == exact.tenants

    // Each round has a waking and a change, each of which may cost a million ticks.
    for other in 0..5 {
      error = bounded.queue.lead(other).sub(exact.queue.lead(other))
      expect is_within_ticks(error, (n + 1) * 2_000_000)
    }
  }

  expect bounded.rounded_weight_changes > 10
  bounded.drain()
}

// Leaves flow 0 as the only busy flow, with one item of size 1, in an ideal whose fractions are
// long enough to be rounded.
fn with_long_fractions(seed: Int) -> Watched {
  var rng = random.new(seed), watched = Watched.new([1, 1], :bounded)
  for _ in 0..20 { watched.enqueue(1, 1) }
  for _ in 0..60 { watched.enqueue(0, 1) }
  for _ in 0..12 {
    watched.set_weight(0, (1 << 50) + rng.below(1 << 48))
    watched.set_weight(1, (1 << 51) + rng.below(1 << 48))
    watched.dequeue()
  }

  while watched.queue.count > 1 { watched.dequeue() }
  watched
}

test "rounding at a change of weight can finish an item, and its flow's next one then starts" {
  var watched = with_long_fractions(each(1..=3))
  for flow in 0..2 { watched.set_weight(flow, 999) }

  // Flow 1 wakes slightly early, so the ideal ends up just short of finishing flow 0's first item.
  for flow in [0, 1, 1] { watched.enqueue(flow, 1) }
  for _ in 0..2 { watched.dequeue() }
  expect watched.queue.lead(0).sign() > 0

  // Its weight is lowered slightly early too, which hands flow 0 more than it was short of.
  watched.set_weight(1, 1)
  expect watched.queue.lead(0).sign() < 0
  expect watched.queue.peek()?.flow == 0
  watched.drain()
}

test "a long run is fair, whatever is withdrawn" {
  set_time_limit(120s)
  var rng = random.new(each(1..=3))
  weights = each([1, 1, 2, 3, 10, 100, 1000], [1001, 1002, 1003, 1 << 20, 1 << 40, 1 << 62, 1])
  sizes = each(4, 100)
  var watched = Watched.new(weights, :bounded)
  for _ in 0..300 {
    while watched.queue.count < 8 {
      watched.enqueue(rng.below(7), if rng.below(20) == 0 { 3 * sizes } else { rng.below(sizes) })
    }

    match rng.below(8) {
      0 | 1 => watched.withdraw_recent(rng.below(8))
      2 | 3 => watched.withdraw_oldest(rng.below(7))
      4 => watched.withdraw_all(rng.below(7))
      else => watched.dequeue()
    }
  }

  watched.drain()
}

test "an item that's withdrawn straight after it was enqueued is free, even if that rounded" {
  var rng = random.new(each(1..=3))
  var watched = Watched.new(List.filled_by(12, _ => 1 + rng.below(1 << 62)), :bounded)
  for n in 0..100 {
    before = watched.leads()
    watched.enqueue(rng.below(12), rng.below(1500))
    watched.withdraw_recent(0)
    expect watched.leads() == before

    watched.enqueue(rng.below(12), 1 + rng.below(1500))
    if n >= 6 { watched.dequeue() }
  }

  expect watched.roundings > 10
  watched.drain()
}

// An exact ideal would start both flows' second items just as the second send ends.
test "an item that only rounding has started is free" {
  var watched = with_long_fractions(each(1..=3))
  for flow in 0..2 { watched.set_weight(flow, 999) }
  for flow in [0, 1, 1] { watched.enqueue(flow, 1) }
  for _ in 0..2 { watched.dequeue() }
  expect watched.queue.lead(1).sign() < 0

  watched.withdraw_oldest(1)
  expect watched.queue.lead(1).sign() == 0 and watched.queue.count == 1
  watched.drain()
}

// Flow 1 gets 2^-62 of a unit of work, which is less than the rounding so far could account for.
test "an item isn't free once anything has been sent, however little of it was done" {
  var watched = with_long_fractions(each(1..=3))
  watched.set_weight(0, 1 << 62)
  for _ in 0..40 {
    watched.set_weight(1, 1 << 62)
    watched.enqueue(1, 5)
    watched.withdraw_recent(0)
  }

  watched.set_weight(1, 1)
  for flow in [0, 0, 1, 1] { watched.enqueue(flow, 1) }
  watched.dequeue()
  watched.queue.enqueue(2, 0, 0)  // This keeps the gap from being passed at once.
  watched.withdraw_oldest(1)
  expect watched.roundings >= 40 and watched.queue.lead(1).scale(2, 1).add_int(-1).sign() > 0
  expect watched.queue.dequeue()?.flow == 2
  watched.drain()
}

test "an item is still free when a change of weight has rounded" {
  var watched = with_long_fractions(each(1..=3))
  watched.set_weight(0, 1 << 62)
  watched.set_weight(1, 1)
  before = watched.leads()
  watched.enqueue(1, 5)
  watched.set_weight(1, 1 << 62)
  expect watched.queue.lead(1).sign() < 0

  watched.withdraw_oldest(1)
  expect watched.leads() == before
}

test "an item that rounding finishes goes behind those that had already finished" {
  var watched = with_long_fractions(each(1..=3))
  for flow in 0..2 { watched.set_weight(flow, 999) }
  for (flow, size) in [(0, 0), (0, 1), (1, 1), (1, 1)] { watched.enqueue(flow, size) }
  for _ in 0..2 { watched.dequeue() }

  watched.queue.enqueue(2, 0, 0)
  watched.queue.set_weight(1, 1)
  expect watched.queue.dequeue()?.flow == 2
  expect watched.queue.dequeue() is some(next) and next.flow == 0 and next.size == 0
}
