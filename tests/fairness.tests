// What a tenant is promised, checked after every call and without the model.

import fairqueue { FairQueue, Fraction, Precision }
import random

// Each item is its own position in its flow.
type Tenant { enqueued: Int = 0, released: Int = 0, largest: Size = 0 }

type Watched {
  queue: FairQueue<Int, Int>,
  tenants: List<Tenant>,
  precision: Precision,
  roundings: Int = 0,
}

fn Watched.new(weights: [Int], precision: Precision = :exact) -> Watched {
  var queue = FairQueue<Int, Int>.new(precision)
  for flow, weight in weights { queue.set_weight(flow, weight) }
  Watched { queue, tenants: weights.map(_ => Tenant {}), precision }
}

fn Watched.enqueue(edit self, flow: Int, size: Size) {
  before = @queue.lead(flow)
  edit tenant = @tenants[flow]
  @queue.enqueue(flow, tenant.enqueued, size)
  tenant.enqueued += 1
  tenant.largest = max(tenant.largest, size)

  // Coming back brings no credit, and clears no debt, apart from what :bounded may round.
  credit = before.sub(@queue.lead(flow))
  if credit.sign() != 0 {
    expect @precision == :bounded and credit.sign() > 0
    ticks = credit.scale(i128(1) << 64, @queue.weight(flow)).scale(i128(1) << 64, 1)
    expect ticks.add_int(-1).sign() < 0
    @roundings += 1
  }

  @check_leads()
}

fn Watched.dequeue(edit self) {
  next = @queue.dequeue()
  expect (next is none) == @tenants.all(tenant => tenant.released == tenant.enqueued)
  if next is some(sent) {
    expect sent.item == @tenants[sent.flow].released
    @tenants[sent.flow].released += 1
  }

  @check_leads()
}

fn Watched.drain(edit self) {
  for _ in 0..=@queue.count { @dequeue() }
}

fn Watched.check_leads(self) {
  largest = @tenants.map(tenant => tenant.largest).max() else 0
  var total = Fraction.from_int(0)
  for flow, tenant in @tenants {
    lead = @queue.lead(flow)
    expect lead.add_int(-tenant.largest).sign() <= 0
    expect lead.add_int(largest).sign() >= 0
    expect tenant.released < tenant.enqueued or lead.sign() >= 0
    total = total.add(lead)
  }

  expect total.sign() == 0  // The ideal has done just as much work as the sender.
}

fn try_every_call(watched: Watched, calls_left: Int) {
  if calls_left == 0 {
    var rest = copy watched
    rest.drain()
    return
  }

  for flow in 0..watched.tenants.size {
    for size in [1, 4] {
      var next = copy watched
      next.enqueue(flow, size)
      try_every_call(next, calls_left - 1)
    }
  }

  var next = copy watched
  next.dequeue()
  try_every_call(next, calls_left - 1)
}

test "every run of five calls on three flows is fair" {
  set_time_limit(120s)
  try_every_call(Watched.new(each([1, 1, 1], [1, 2, 9])), 5)
}

test "a long run is fair, with bursts, lulls and a few very large items" {
  set_time_limit(120s)
  var rng = random.new(each(1..=6))
  var watched = Watched.new([1, 1, 2, 3, 10, 100, 1000])
  for _ in 0..150 {
    flow = rng.below(7)
    for _ in 0..rng.below(6) {
      watched.enqueue(flow, if rng.below(10) == 0 { 1500 } else { rng.below(100) })
    }

    for _ in 0..rng.below(6) { watched.dequeue() }
  }

  watched.drain()
}

// A flow falls furthest behind when a large item is released just after its own turn.
test "a heavy flow of small items falls nearly a whole item behind, and no further" {
  var watched = Watched.new([1, 1_000_000])
  for _ in 0..300 { watched.enqueue(1, 1) }
  watched.enqueue(0, 100)
  watched.dequeue()
  watched.dequeue()
  expect watched.queue.lead(1).add_int(99).sign() < 0
  watched.drain()
}

test "the largest weights and sizes don't overflow" {
  var watched = Watched.new([Int.max_value(), Int.max_value(), Int.max_value() - 1, 1])
  for n in 0..800 { watched.enqueue(n % 4, 1 << 56) }
  expect watched.queue.waiting_size(0) == i128(200) << 56
  watched.drain()
}

test "a bounded queue is still fair when it rounds, and stays beside an exact one" {
  set_time_limit(120s)
  var rng = random.new(each(1..=3))
  weights = List.filled_by(12, _ => 1_000_000 + rng.below(9_000_000))
  var bounded = Watched.new(weights, :bounded), exact = Watched.new(weights, :exact)
  for n in 0..150 {
    flow = rng.below(12)
    size = 1 + rng.below(1500)
    bounded.enqueue(flow, size)
    exact.enqueue(flow, size)
    if n < 10 { continue }

    bounded.dequeue()
    exact.dequeue()
    expect bounded.tenants == exact.tenants
    error = bounded.queue.lead(flow).sub(exact.queue.lead(flow)).to_float() else panic("it's small")
    expect error.abs() < 1e-28
  }

  expect bounded.roundings > 0
  bounded.drain()
}

test "a bounded queue is still fair when it rounds among ties and items of size 0" {
  set_time_limit(120s)
  var rng = random.new(each(1..=3))
  var watched = Watched.new(List.filled_by(24, flow => 1001 + flow % 5), :bounded)
  for n in 0..300 {
    watched.enqueue(rng.below(24), rng.below(4))
    if n >= 16 { watched.dequeue() }
  }

  expect watched.roundings > 0
  watched.drain()
}
