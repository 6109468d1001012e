// What a :bounded queue does once its fractions are long enough to be rounded.

import random
import ./watched { Watched, is_within_ticks }

test "a bounded queue is still fair when it rounds, and stays beside an exact one" {
  set_time_limit(120s)
  var rng = random.new(each(1..=3))
  weights = List.filled_by(12, _ => 1_000_000 + rng.below(9_000_000))
  var bounded = Watched.new(weights, :bounded), exact = Watched.new(weights, :exact)
  for n in 0..150 {
    flow = rng.below(12)
    size = 1 + rng.below(1500)
    bounded.enqueue(flow, size)
    exact.enqueue(flow, size)
    if n < 10 { continue }

    bounded.dequeue()
    exact.dequeue()
    expect bounded.tenants == exact.tenants
    error = bounded.queue.lead(flow).sub(exact.queue.lead(flow)).to_float() else panic("it's small")
    expect error.abs() < 1e-28
  }

  expect bounded.roundings > 0
  bounded.drain()
}

test "a bounded queue is still fair when it rounds among ties and items of size 0" {
  set_time_limit(120s)
  var rng = random.new(each(1..=3))
  var watched = Watched.new(List.filled_by(24, flow => 1001 + flow % 5), :bounded)
  for n in 0..300 {
    watched.enqueue(rng.below(24), rng.below(4))
    if n >= 16 { watched.dequeue() }
  }

  expect watched.roundings > 0
  watched.drain()
}

test "a bounded queue stays beside an exact one when it rounds at changes of weight" {
  set_time_limit(120s)
  var rng = random.new(each(1..=3))
  weights = List.filled_by(5, _ => 1 + rng.below(1_000_000))
  var bounded = Watched.new(weights, :bounded), exact = Watched.new(weights, :exact)
  for n in 0..80 {
    flow = rng.below(5)
    size = 1 + rng.below(1500)
    bounded.enqueue(flow, size)
    exact.enqueue(flow, size)
    if n < 10 { continue }

    changed = rng.below(5)
    weight = 1 + rng.below(1_000_000)
    bounded.set_weight(changed, weight)
    exact.set_weight(changed, weight)
    bounded.dequeue()
    exact.dequeue()
    expect bounded.tenants == exact.tenants

    // Each round has a waking and a change, each of which may cost a million ticks.
    for other in 0..5 {
      error = bounded.queue.lead(other).sub(exact.queue.lead(other))
      expect is_within_ticks(error, (n + 1) * 2_000_000)
    }
  }

  expect bounded.rounded_weight_changes > 10
  bounded.drain()
}

// Leaves flow 0 as the only busy flow, with one item of size 1, in an ideal whose fractions are
// long enough to be rounded.
fn with_long_fractions(seed: Int) -> Watched {
  var rng = random.new(seed), watched = Watched.new([1, 1], :bounded)
  for _ in 0..20 { watched.enqueue(1, 1) }
  for _ in 0..60 { watched.enqueue(0, 1) }
  for _ in 0..12 {
    watched.set_weight(0, (1 << 50) + rng.below(1 << 48))
    watched.set_weight(1, (1 << 51) + rng.below(1 << 48))
    watched.dequeue()
  }

  while watched.queue.count > 1 { watched.dequeue() }
  watched
}

test "rounding at a change of weight can finish an item, and its flow's next one then starts" {
  var watched = with_long_fractions(each(1..=3))
  for flow in 0..2 { watched.set_weight(flow, 999) }

  // Flow 1 wakes slightly early, so the ideal ends up just short of finishing flow 0's first item.
  for flow in [0, 1, 1] { watched.enqueue(flow, 1) }
  for _ in 0..2 { watched.dequeue() }
  expect watched.queue.lead(0).sign() > 0

  // Its weight is lowered slightly early too, which hands flow 0 more than it was short of.
  watched.set_weight(1, 1)
  expect watched.queue.lead(0).sign() < 0
  expect watched.queue.peek()?.flow == 0
  watched.drain()
}

test "an item that's withdrawn straight after it was enqueued is free, even if that rounded" {
  var rng = random.new(each(1..=3))
  var watched = Watched.new(List.filled_by(12, _ => 1 + rng.below(1 << 62)), :bounded)
  for n in 0..100 {
    before = watched.leads()
    watched.enqueue(rng.below(12), rng.below(1500))
    watched.withdraw_recent(0)
    expect watched.leads() == before

    watched.enqueue(rng.below(12), 1 + rng.below(1500))
    if n >= 6 { watched.dequeue() }
  }

  expect watched.roundings > 10
  watched.drain()
}

// An exact ideal would start both flows' second items just as the second send ends.
test "an item that only rounding has started is free" {
  var watched = with_long_fractions(each(1..=3))
  for flow in 0..2 { watched.set_weight(flow, 999) }
  for flow in [0, 1, 1] { watched.enqueue(flow, 1) }
  for _ in 0..2 { watched.dequeue() }
  expect watched.queue.lead(1).sign() < 0

  watched.withdraw_oldest(1)
  expect watched.queue.lead(1).sign() == 0 and watched.queue.count == 1
  watched.drain()
}

// Flow 1 gets 2^-62 of a unit of work, which is less than the rounding so far could account for.
test "an item isn't free once anything has been sent, however little of it was done" {
  var watched = with_long_fractions(each(1..=3))
  watched.set_weight(0, 1 << 62)
  for _ in 0..40 {
    watched.set_weight(1, 1 << 62)
    watched.enqueue(1, 5)
    watched.withdraw_recent(0)
  }

  watched.set_weight(1, 1)
  for flow in [0, 0, 1, 1] { watched.enqueue(flow, 1) }
  watched.dequeue()
  watched.queue.enqueue(2, 0, 0)  // This keeps the gap from being passed at once.
  watched.withdraw_oldest(1)
  expect watched.roundings >= 40 and watched.queue.lead(1).scale(2, 1).add_int(-1).sign() > 0
  expect watched.queue.dequeue()?.flow == 2
  watched.drain()
}

test "an item is still free when a change of weight has rounded" {
  var watched = with_long_fractions(each(1..=3))
  watched.set_weight(0, 1 << 62)
  watched.set_weight(1, 1)
  before = watched.leads()
  watched.enqueue(1, 5)
  watched.set_weight(1, 1 << 62)
  expect watched.queue.lead(1).sign() < 0

  watched.withdraw_oldest(1)
  expect watched.leads() == before
}

test "an item that rounding finishes goes behind those that had already finished" {
  var watched = with_long_fractions(each(1..=3))
  for flow in 0..2 { watched.set_weight(flow, 999) }
  for (flow, size) in [(0, 0), (0, 1), (1, 1), (1, 1)] { watched.enqueue(flow, size) }
  for _ in 0..2 { watched.dequeue() }

  watched.queue.enqueue(2, 0, 0)
  watched.queue.set_weight(1, 1)
  expect watched.queue.dequeue()?.flow == 2
  expect watched.queue.dequeue() is some(next) and next.flow == 0 and next.size == 0
}
