import random
import ./tests/helpers { Withdrawal, leave, top_up, top_up_by }

type Queue = FairQueue<Char, Int>

fn fill(edit queue: Queue, flow: Char, count: Int, size: Size) {
  for n in 0..count { queue.enqueue(flow, n, size) }
}

// Releases up to `count` items, and spells out their flows.
fn release(edit queue: Queue, count: Int) -> Text {
  var order = ""
  for _ in 0..count {
    if queue.dequeue() is some(next) { order.push_char(next.flow) }
  }

  order
}

test "a flow's items keep their order, whatever their sizes" {
  var queue = FairQueue<Text, Text>.new(:exact)
  queue.enqueue("ann", "large", 900)
  queue.enqueue("ann", "small", 1)
  expect queue.count == 2 and queue.waiting_count("ann") == 2 and queue.waiting_size("ann") == 901
  expect queue.dequeue() == Released<Text, Text> { flow: "ann", item: "large", size: 900 }
  expect queue.dequeue() == Released<Text, Text> { flow: "ann", item: "small", size: 1 }
  expect queue.dequeue() is none and queue.is_empty()
}

// This is the example in Bennett and Zhang's paper. Plain WFQ sends ten of a's items in a row.
test "a heavy flow doesn't get its share in one burst" {
  var queue = Queue.new(:exact)
  queue.set_weight('a', 10)
  fill(edit queue, 'a', 11, 1)
  for flow in "0123456789".chars { fill(edit queue, flow, 1, 1) }
  expect release(edit queue, 21) == "a0a1a2a3a4a5a6a7a8a9a"
}

test "flows share by size, and not by the number of items" {
  var queue = Queue.new(:exact)
  fill(edit queue, 'a', 2, 300)
  fill(edit queue, 'b', 6, 100)
  expect release(edit queue, 8) == "babbbabb"
}

test "each flow sees exactly how far ahead or behind it is" {
  var queue = Queue.new(:exact)
  queue.set_weight('a', 2)
  fill(edit queue, 'a', 2, 10)
  fill(edit queue, 'b', 1, 10)
  expect release(edit queue, 1) == "a"
  expect "{queue.lead('a')} {queue.lead('b')} {queue.lead('z')}" == "10/3 -10/3 0"
}

test "a flow earns no credit while it's empty" {
  var queue = Queue.new(:exact)
  fill(edit queue, 'b', 1, 10)
  fill(edit queue, 'a', 200, 10)
  _ = release(edit queue, 100)
  fill(edit queue, 'b', 100, 10)
  expect queue.lead('b').sign() == 0
  expect release(edit queue, 8) == "abababab"
}

test "a flow can't shed its lead by going empty" {
  var queue = Queue.new(:exact)
  fill(edit queue, 'a', 1, 10)
  fill(edit queue, 'b', 1, 11)
  fill(edit queue, 'c', 1, 11)
  expect release(edit queue, 1) == "a"
  expect "{queue.lead('a')}" == "20/3"
  fill(edit queue, 'a', 1, 1)
  expect release(edit queue, 3) == "bca"
}

test "an idle flow with the default weight takes no memory" {
  var queue = Queue.new(:exact)
  queue.set_weight('a', 5)
  fill(edit queue, 'a', 3, 10)
  _ = release(edit queue, 3)
  expect queue.weight('a') == 5
  queue.set_weight('a', default_weight)
  expect queue.lines.is_empty() and queue.weights.is_empty()
}

// Flows 1 to 20 are closed while they're ahead, and flow 0 has 100 items left.
fn with_closed_flows() -> FairQueue<Int, Int> {
  var queue = FairQueue<Int, Int>.new(each(Precision.all))
  for flow in 1..=20 {
    queue.set_weight(flow, 3)
    queue.enqueue(flow, 0, 10)
  }

  for n in 0..100 { queue.enqueue(0, n, 10) }
  for _ in 1..=20 { _ = queue.dequeue() }
  for flow in 1..=20 { _ = queue.close(flow) }
  expect queue.tenancies.numbers.size == 20 and queue.weights.is_empty()
  queue
}

test "closed flows are forgotten as the sender goes on, even if a name was used again" {
  var queue = with_closed_flows()
  queue.enqueue(7, 0, 10)
  for _ in 0..30 { _ = queue.dequeue() }
  expect queue.tenancies.numbers.is_empty() and queue.waiting_flows() == [0]
}

test "closed flows are forgotten at once when the queue empties" {
  var queue = with_closed_flows()
  while queue.count > 1 { _ = queue.withdraw_newest(0) }
  expect queue.tenancies.numbers.size == 20
  match each(0..4) {
    0 => _ = queue.dequeue()
    1 => _ = queue.withdraw_oldest(0)
    2 => _ = queue.withdraw_all(0)
    else => _ = queue.close(0)
  }

  expect queue.tenancies.numbers.is_empty() and queue.lines.is_empty()
}

test "nothing builds up as tenants come, send and are closed, in a queue that never empties" {
  var rng = random.new(1), queue = FairQueue<Int, Int>.new(each(Precision.all))
  names = each(3, 1_000_000)
  for n in 0..1000 {
    top_up(edit queue, -1, 10)
    flow = n % names
    queue.set_weight(flow, 2 + rng.below(3))
    for _ in 0..3 { queue.enqueue(flow, n, 1 + rng.below(10)) }
    for _ in 0..2 { _ = queue.dequeue() }
    _ = queue.close(flow)
    expect queue.weights.is_empty() and queue.lines.size == 1
    expect queue.tenancies.numbers.size <= 10
  }
}

type Magnitude = Int where 0 <= it <= 9
type Patience = Int where 0 <= it <= 5
type Overload = Int where 1 <= it <= 3
type ItemCount = Int where 1 <= it <= 2

// Its weight and its items' sizes are about 10 to these powers.
data Kind { weight: Magnitude, size: Magnitude, items: ItemCount, leaving: Withdrawal }

fn about(magnitude: Magnitude, edit rng: random.Rng) -> Size {
  Int(10).pow(magnitude) + rng.below(Int(10).pow(magnitude))
}

fn arrive(edit queue: FairQueue<Int, Int>, flow: Int, kind: Kind, edit rng: random.Rng) {
  queue.set_weight(flow, about(kind.weight, edit rng))
  for _ in 0..kind.items { queue.enqueue(flow, 0, about(kind.size, edit rng)) }
}

// The ideal has to finish what was really sent, so a tenant that was served may stay for a while.
// One that wasn't has no such excuse. The first two leave the ideal with a send that it may take
// very long to finish.
test "tenants that give up don't pile up, whatever their sizes and weights" (
  resident: Kind,
  first: Kind,
  kinds: [Kind; 2],
  patience: Patience,
  overload: Overload,
  seed: Int,
) {
  set_time_limit(120s)
  var rng = random.new(seed), queue = FairQueue<Int, Int>.new(:bounded), served = Set<Int>()
  for flow in [-2, -1] { arrive(edit queue, flow, first, edit rng) }
  _ = queue.dequeue()
  queue.set_weight(0, about(resident.weight, edit rng))
  for flow in 1..=400 {
    top_up_by(edit queue, 0, () => about(resident.size, edit rng))
    arrive(edit queue, flow, kinds[flow % 2], edit rng)
    if flow % overload == 0 and queue.dequeue() is some(next) { served.add(next.flow) }
    if flow > patience {
      leave(edit queue, flow - patience, kinds[(flow - patience) % 2].leaving)
    }

    if flow == 1 {
      for early in [-2, -1] { leave(edit queue, early, first.leaving) }
    }
  }

  unfinished = served.count(flow => queue.ideal.is_busy(Tenancy { flow, number: 0 }))
  expect fluid.count_held(queue.ideal) <= unfinished + 40
}

// A light flow's gap has had far less than a unit of work when its turn comes.
test "light tenants that give up one item at a time don't pile up behind a slow one" {
  var queue = FairQueue<Int, Int>.new(:bounded)
  queue.set_weight(0, 1_000_000)
  queue.enqueue(0, 0, 1_000_000_000)
  for flow in 1..=1000 {
    for size in [10, 20] { queue.enqueue(flow, 0, size) }
    queue.set_weight(-flow, 1_000_000_000)
    queue.enqueue(-flow, 0, 100)
    expect queue.dequeue()?.flow == -flow
    leave(edit queue, flow, :oldest)
    expect fluid.count_held(queue.ideal) <= 3
  }
}

// The first send leaves a large debt. Each time that some of it is repaid, two newcomers share
// nearly all of that work, and then each leaves a debt.
test "a large debt isn't split into ever more small ones" {
  var queue = FairQueue<Int, Int>.new(:bounded)
  for flow in [-2, -1] { queue.enqueue(flow, 0, 1_000_000_000) }
  _ = queue.dequeue()
  heavy = each(0, 1)
  for flow in 1..=1000 {
    top_up(edit queue, 0, 1)
    queue.set_weight(flow, if flow % 2 == heavy { 1000 } else { 1 })
    queue.enqueue(flow, 0, 1 << 56)
    _ = queue.dequeue()
    _ = queue.close(if flow == 1 { -1 } else { flow - 1 })
    expect fluid.count_held(queue.ideal) <= 8
  }
}

unique type Voucher { number: Int }

test "an item needn't be copyable" {
  var queue = FairQueue<Int, Voucher>.new(:exact)
  queue.enqueue(1, Voucher { number: 7 }, 1)
  expect queue.dequeue() is some(next) and next.item.number == 7

  receipt = queue.enqueue_with_receipt(1, Voucher { number: 8 }, 1)
  queue.enqueue(1, Voucher { number: 9 }, 1)
  expect queue.withdraw(receipt)?.item.number == 8
  expect queue.withdraw_all(1).first()?.item.number == 9

  queue.enqueue(1, Voucher { number: 10 }, 1)
  expect queue.close(1).first()?.item.number == 10
}

test "a new weight applies to the items that are already waiting" {
  var queue = Queue.new(:exact)
  fill(edit queue, 'a', 20, 10)
  fill(edit queue, 'b', 20, 10)
  expect release(edit queue, 3) == "aba"
  queue.set_weight('b', 3)
  expect "{queue.lead('a')}" == "5"
  expect release(edit queue, 9) == "bbbabbbab"
}

// The total weight is the same after each move, and the visitor takes its fraction away with it.
test "a bounded queue's leads stay short while weight is moved between two busy flows" {
  var queue = Queue.new(:bounded)
  for flow in "ab".chars {
    queue.set_weight(flow, 50)
    fill(edit queue, flow, 400, 100)
  }

  for round in 0..200 {
    queue.set_weight('v', 1_000_000 + round)
    fill(edit queue, 'v', 1, 100)
    expect release(edit queue, 1) == "v"
    share = 40 + round % 20
    queue.set_weight('a', share)
    queue.set_weight('b', 100 - share)
    _ = release(edit queue, 1)
  }

  expect queue.lead('a').denominator.magnitude.bit_length() <= 768
}

test "peeking shows the next item and leaves it there" {
  var queue = FairQueue<Text, Text>.new(:exact)
  expect queue.peek() is none
  queue.enqueue("ann", "large", 900)
  queue.enqueue("bo", "small", 1)
  expect queue.peek() is some(next)
    and next.flow == "bo"
    and next.item == "small"
    and next.size == 1
  expect queue.count == 2
}

// These are the ranges that README.md gives.
expect Size.of(0) == 0 and Size.of(1 << 56) == 1 << 56
expect Size.of(-1) is none and Size.of((1 << 56) + 1) is none
expect Weight.of(1) == 1 and Weight.of(Int.max_value()) == Int.max_value() and Weight.of(0) is none
