// Tenants that come, and give up before they're served. slow/abandon_many.stet has the same loads
// at full length, where it measures their memory.

import fairqueue { Precision }
import random
import ./helpers { Queue, Withdrawal, is_within, leave, top_up, top_up_by }

// The tenant that stays.
const resident = 0

test "clients that give up don't starve one that stays" {
  set_time_limit(120s)
  how = each(Withdrawal.oldest, :close)
  var queue = Queue.new(:bounded), sent = 0
  for n in 1..=50_000 {
    top_up(edit queue, resident, 782)
    queue.enqueue(n, n, 64 + 7919 * n % 1437)
    if n % 10 == 0 and queue.dequeue()?.flow == resident { sent += 1 }
    if n > 100 { leave(edit queue, n - 100, how) }
  }

  expect sent >= 8
}

test "tenants that are closed with larger items unsent don't starve one that stays" {
  set_time_limit(120s)
  var queue = Queue.new(:bounded), sent = [0; 4]
  for round in 0..20_000 {
    top_up(edit queue, resident, 100)
    (small, large) = (2 * round + 1, 2 * round + 2)
    queue.enqueue(small, 0, 10)
    queue.enqueue(large, 0, 1000)
    if queue.dequeue()?.flow == resident { sent[round / 5000] += 1 }
    for flow in [small, large] { _ = queue.close(flow) }
  }

  expect sent.all(count => count >= 25)
}

// Flows 21 to 40 are each 49.5 ahead. If the ideal made all of that up as soon as flows 1 to 20
// were closed, nearly all of it would go to the heavy flow.
test "closing many flows that are behind leaves a heavy one within one item" {
  var queue = Queue.new(each(Precision.all))
  heavy = 41
  for flow in 1..=40 {
    queue.enqueue(flow, 0, if flow <= 20 { 100 } else { 99 })
  }

  for _ in 0..20 {
    expect queue.dequeue()?.size == 99 and are_within(queue, heavy, 100)
  }

  queue.set_weight(heavy, 1000)
  for _ in 0..20 { queue.enqueue(heavy, 0, 100) }
  for flow in 1..=20 {
    expect queue.close(flow).size == 1 and are_within(queue, heavy, 100)
  }

  for _ in 0..20 {
    expect queue.dequeue()?.flow == heavy and are_within(queue, heavy, 100)
  }

  expect are_within(queue, heavy, 0)
}

fn are_within(queue: Queue, last_flow: Int, limit: Int) -> Bool {
  List.filled_by(last_flow + 1, flow => queue.lead(flow)).all(lead => is_within(lead, limit))
}

test "canceling large items buys no burst" {
  var queue = Queue.new(each(Precision.all)), sent = [0; 2]
  large_items = each(1, 2)
  for n in 0..large_items { queue.enqueue(0, n, 100_000_000 + n) }
  for flow in 0..2 { top_up(edit queue, flow, 100) }
  expect queue.dequeue()?.flow == 1
  for n in 0..large_items { expect queue.withdraw_oldest(0)?.size == 100_000_000 + n }
  for _ in 0..1000 {
    for flow in 0..2 { top_up(edit queue, flow, 100) }
    sent[queue.dequeue()?.flow else panic("they're topped up")] += 1
  }

  expect sent.all(count => 495 <= count <= 505)
}

type Magnitude = Int where 3 <= it <= 16
type SmallWeight = Int where 1 <= it <= 1000
type Delay = Int where 0 <= it <= 3
type Crowd = Int where 0 <= it <= 2

// The usual bounds go by the largest item that was enqueued, so they'd allow any burst here. This
// goes by what's really sent, which is never more than 100. A crowd of newcomers can keep a large
// gap from ever being the next to go.
test "however large the items that a flow cancels, it goes on sharing with its equal" (
  magnitude: Magnitude,
  weight: SmallWeight,
  delay: Delay,
  crowd: Crowd,
  precision: Precision,
  seed: Int,
) {
  var rng = random.new(seed), queue = Queue.new(precision), sent = [0; 2], newest = 1
  for flow in 0..2 { queue.set_weight(flow, weight) }
  large = queue.enqueue_with_receipt(0, -1, Int(10).pow(magnitude))
  for round in 0..100 {
    for flow in 0..2 {
      top_up_by(edit queue, flow, () => 50 + rng.below(51), cap: 8)
    }

    for _ in 0..crowd {
      newest += 1
      queue.set_weight(newest, weight)
      queue.enqueue(newest, 0, 50 + rng.below(51))
      if newest > 6 { _ = queue.close(newest - 5) }
    }

    if round == delay or queue.peek()?.item == -1 { _ = queue.withdraw(large) }
    if queue.dequeue() is some(next) and next.flow < 2 { sent[next.flow] += next.size }

    // Each is within three items of the same share.
    expect (sent[0] - sent[1]).abs() <= 6 * 100
  }
}
