// Runs in which every lead has to stay within its bound.

import fairqueue { Precision }
import random
import ./watched { Watched }

fn try_every_call(watched: Watched, calls_left: Int) {
  if calls_left == 0 {
    var rest = copy watched
    rest.drain()
    return
  }

  for flow in 0..watched.tenants.size {
    for size in [1, 4] {
      var next = copy watched
      next.enqueue(flow, size)
      try_every_call(next, calls_left - 1)
    }
  }

  var next = copy watched
  next.dequeue()
  try_every_call(next, calls_left - 1)
}

test "every run of five calls on three flows is fair" {
  set_time_limit(120s)
  try_every_call(Watched.new(each([1, 1, 1], [1, 2, 9])), 5)
}

test "a long run is fair, with bursts, lulls and a few very large items" {
  set_time_limit(120s)
  var rng = random.new(each(1..=6))
  var watched = Watched.new([1, 1, 2, 3, 10, 100, 1000])
  for _ in 0..150 {
    flow = rng.below(7)
    for _ in 0..rng.below(6) {
      watched.enqueue(flow, if rng.below(10) == 0 { 1500 } else { rng.below(100) })
    }

    for _ in 0..rng.below(6) { watched.dequeue() }
  }

  watched.drain()
}

// A flow falls furthest behind when a large item is released just after its own turn.
test "a heavy flow of small items falls nearly a whole item behind, and no further" {
  var watched = Watched.new([1, 1_000_000])
  for _ in 0..300 { watched.enqueue(1, 1) }
  watched.enqueue(0, 100)
  watched.dequeue()
  watched.dequeue()
  expect watched.queue.lead(1).add_int(99).sign() < 0
  watched.drain()
}

// Lowering the weights of flows that are ahead keeps them ahead, which puts flow 0 far behind.
test "the bound holds again after changes of weight, once the queue has emptied" {
  var watched = Watched.new(List.filled(7, 100), each(Precision.all))
  for changes_weights in [true, false] {
    for flow in 1..7 { watched.enqueue(flow, 20) }
    for _ in 0..60 { watched.enqueue(0, 1) }
    while watched.queue.peek()?.flow is some(flow) {
      watched.dequeue()
      if changes_weights and flow > 0 { watched.set_weight(flow, flow) }
    }

    expect watched.has_fixed_weights != changes_weights
  }
}

test "the largest weights and sizes don't overflow" {
  var watched = Watched.new([Int.max_value(), Int.max_value(), Int.max_value() - 1, 1])
  for n in 0..800 { watched.enqueue(n % 4, 1 << 56) }
  expect watched.queue.waiting_size(0) == i128(200) << 56
  watched.drain()
}

test "a long run is fair, whatever is withdrawn" {
  set_time_limit(120s)
  var rng = random.new(each(1..=3))
  weights = each([1, 1, 2, 3, 10, 100, 1000], [1001, 1002, 1003, 1 << 20, 1 << 40, 1 << 62, 1])
  sizes = each(4, 100)
  var watched = Watched.new(weights, :bounded)
  for _ in 0..300 {
    while watched.queue.count < 8 {
      watched.enqueue(rng.below(7), if rng.below(20) == 0 { 3 * sizes } else { rng.below(sizes) })
    }

    match rng.below(8) {
      0 | 1 => watched.withdraw_recent(rng.below(8))
      2 | 3 => watched.withdraw_oldest(rng.below(7))
      4 => watched.withdraw_all(rng.below(7))
      else => watched.dequeue()
    }
  }

  watched.drain()
}
