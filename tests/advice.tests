// The traps that README.md warns a caller of, and what it says to do instead.

import fairqueue { Precision }
import ./helpers { Queue, top_up }

// Returns the percentage of the size that's sent which goes to a flow of small items.
fn share_with_cap(cap: Int) -> Int {
  var queue = Queue.new(each(Precision.all)), sent = [0; 2]
  while sent[1] < 1_000_000 or sent[0] + sent[1] < 2_000_000 {
    top_up(edit queue, 0, 100, cap)
    top_up(edit queue, 1, 100_000, cap)
    next = queue.dequeue() else panic("they're topped up")
    sent[next.flow] += next.size
  }

  (100 * sent[0]).mul_div(1, sent[0] + sent[1], :half_even) else panic("something was sent")
}

test "a low cap costs a flow of small items its share" { expect share_with_cap(10) == 2 }

test "a cap that holds more than the largest item and one of its own doesn't" {
  expect share_with_cap(1002) == 50
}

type Order = withdraw_first | retry_first

// Flow 0 has one request at a time, which it retries after a number of sends, beside ten full
// flows.
fn sends_with_retries(order: Order, patience: Int) -> Int {
  var queue = Queue.new(each(Precision.all)), sends = 0, waited = 0
  for _ in 0..1100 {
    for flow in 1..=10 { top_up(edit queue, flow, 100) }
    if waited == patience {
      if order == :retry_first { queue.enqueue(0, 0, 100) }
      _ = queue.withdraw_oldest(0)
      waited = 0
    }

    top_up(edit queue, 0, 100, cap: 1)
    waited += 1
    if queue.dequeue()?.flow == 0 {
      sends += 1
      waited = 0
    }
  }

  sends
}

test "a flow that withdraws its only item before it retries can get nothing" {
  expect sends_with_retries(:withdraw_first, each(1, 2, 5, 10)) == 0
}

test "a flow that enqueues the retry first keeps its share" {
  expect sends_with_retries(:retry_first, each(1..=11)) == 100
}

test "a flow that always has an item of size 0 holds up the others" {
  var queue = Queue.new(each(Precision.all))
  queue.enqueue(1, 0, 1)
  for _ in 0..10_000 {
    queue.enqueue(0, 0, 0)
    expect queue.dequeue()?.flow == 0
  }
}

test "a flow that's closed after each send takes the others' share" {
  var queue = Queue.new(each(Precision.all))
  top_up(edit queue, 1, 1000)
  for _ in 0..1000 {
    queue.enqueue(0, 0, 10)
    expect queue.dequeue()?.flow == 0
    _ = queue.close(0)
  }
}

test "newcomers with small items keep a very large one waiting" {
  var queue = Queue.new(:bounded)
  queue.set_weight(0, 1_000_000)
  top_up(edit queue, 0, 1_000_000_000)
  for flow in 1..=1000 {
    queue.enqueue(flow, 0, 100)
    expect queue.dequeue()?.flow == flow
    _ = queue.close(flow)
  }
}
