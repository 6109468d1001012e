// What closing a flow does to its name and to the other flows, checked without the model.

import fairqueue { FairQueue, Precision, Released }
import random
import ./example { Example, with_a_gap, with_a_small_turn, with_weights }
import ./helpers { is_within }

test "closing a flow returns its items and clears its weight" {
  var example = with_weights([("a", 3), ("b", 2)], "a1:10 a2:20 b1:30")
  expect example.queue.close("a") == [
    Released<Text, Text> { flow: "a", item: "a1", size: 10 },
    Released<Text, Text> { flow: "a", item: "a2", size: 20 },
  ]
  expect example.queue.weight("a") == 1 and example.queue.weight("b") == 2
  expect example.leads("ab") == "0 0" and example.queue.count == 1 and example.flows() == "b"
  expect example.withdraw("a1") is none
  expect example.dequeue() == "b1" and example.dequeue() == "none"
}

test "closing a flow with nothing waiting still clears its weight" {
  var example = with_weights([("a", 5)], "")
  expect example.close("a") == "" and example.queue.weight("a") == 1
  expect example.close("a") == "" and example.close("z") == ""
}

test "the next flow to have a name doesn't inherit its weight" {
  var example = with_weights([("a", 4)], "a1:100")
  expect example.dequeue() == "a1" and example.close("a") == ""
  example.enqueue("b1:60 a2:100")
  expect example.dequeue() == "b1" and example.leads("ab") == "-30 30"
  expect example.dequeue() == "a2"
}

test "closing an idle flow moves no lead" {
  var example = with_weights([("a", 2)], "a1:10 b1:10 b2:10 b3:10")
  expect example.dequeue() == "a1" and example.dequeue() == "b1" and example.leads("ab") == "0 0"
  expect example.close("a") == "" and example.queue.weight("a") == 1
  expect example.leads("ab") == "0 0" and example.drain() == "b2 b3"
}

test "closing is free if the ideal has done no work on the flow's items" {
  var example = Example.new("b1:10 b2:10 c1:10")
  expect example.dequeue() == "b1" and example.leads("bc") == "5 -5"
  example.queue.set_weight("a", 7)
  example.enqueue("a1:40 a2:0")
  expect example.close("a") == "a1 a2" and example.leads("bc") == "5 -5"
  expect example.drain() == "c1 b2"
}

test "a name can be used again at once, and its old receipts match nothing" {
  var example = with_weights([("a", 3)], "a1:10")
  expect example.close("a") == "a1"
  example.queue.set_weight("a", 2)
  example.enqueue("a2:100 a3:100 b1:100")
  expect example.withdraw("a1") is none and example.dequeue() == "a2"
  expect example.leads("a") == "100/3" and example.queue.weight("a") == 2
  expect example.drain() == "b1 a3"
}

test "a flow that's closed while it's ahead leaves its name with no lead" {
  var example = with_weights([("a", 2)], "a1:60 a2:60 b1:60 b2:60")
  expect example.dequeue() == "a1" and example.leads("ab") == "20 -20"
  expect example.close("a") == "a2" and example.leads("ab") == "0 -20"

  // The ideal does the last 20 of a1 at weight 2, beside a3 and b1 at weight 1.
  example.enqueue("a3:20")
  expect example.withdraw("a2") is none and example.queue.weight("a") == 1
  expect example.dequeue() == "a3" and example.leads("ab") == "15 -25"
  expect example.drain() == "b1 b2" and example.leads("ab") == "0 0"
}

// Flow a is behind by 10000/1001 + 10000/1002 + 10000/1003.
test "tenants that were served still take their share of the ideal once they're closed" {
  var example = with_weights([("a", 1000)], "a1:100000")
  for flow in ["b", "c", "d"] {
    example.enqueue("{flow}1:10")
    expect example.dequeue() == "{flow}1" and example.close(flow) == ""
  }

  expect example.leads("abcd") == "-15060055000/503005503 0 0 0"
  expect example.dequeue() == "a1" and example.leads("abcd") == "0 0 0 0"
}

test "a new item doesn't wait behind a closed flow's gap, nor does a new weight move that" {
  var example = with_a_gap()
  expect example.close("a") == "" and example.leads("abc") == "0 45 0"
  example.queue.set_weight("a", 10)
  example.enqueue("a4:1")
  expect example.leads("abc") == "0 45 0"
  expect example.drain() == "a4 c1 b2"
}

test "a name doesn't inherit the turns that a closed flow kept or saved" {
  var example = with_a_small_turn()
  expect example.close("b") == "b2" and example.leads("b") == "0"
  example.enqueue("b3:45")
  expect example.drain() == "a2 c2 b3 a3 c3"
}

// Flow 0 is far behind once the heavy flows are ahead, and would fall further if they had to work
// off their leads at weight 1.
test "closing heavy flows that are ahead leaves the others within one item" {
  var queue = FairQueue<Int, Int>.new(each(Precision.all))
  is_reused = each(false, true)
  queue.set_weight(0, 100)
  for n in 0..100 { queue.enqueue(0, n, 10) }
  for _ in 0..20 {
    for flow in 1..=20 {
      queue.set_weight(flow, 100)
      queue.enqueue(flow, 0, 10)
    }

    for _ in 0..10 { _ = queue.dequeue() }
    for flow in 1..=20 {
      _ = queue.close(flow)
      if is_reused { queue.enqueue(flow, 0, 10) }
    }

    for _ in 0..3 {
      _ = queue.dequeue()
      expect is_within(queue.lead(0), 10)
    }

    for flow in 1..=20 { _ = queue.close(flow) }
  }
}

const names = 5

// The twin never closes a flow. It withdraws all of its items, and gives the next tenant a name
// that has never been used. Large weights make :bounded round.
test "a closed name is as good as a new one, and the others see only a withdrawal" {
  set_time_limit(120s)
  var rng = random.new(each(1..=3))
  (precision, weights) = each((Precision.exact, 4), (:bounded, 4), (:bounded, 1 << 60))
  sizes = each(3, 100)
  var queue = FairQueue<Int, Int>.new(precision), twin = FairQueue<Int, Int>.new(precision)
  var twin_names = List.filled_by(names, flow => flow)
  for n in 0..1000 {
    flow = rng.below(names)
    match rng.below(10) {
      0 => {
        expect queue.close(flow).map(left => left.item)
          == twin.withdraw_all(twin_names[flow]).map(left => left.item)
        twin_names[flow] += names
        if rng.below(2) == 0 {
          weight = 1 + rng.below(weights)
          queue.set_weight(flow, weight)
          twin.set_weight(twin_names[flow], weight)
        }
      }
      1 => expect queue.withdraw_oldest(flow)?.item == twin.withdraw_oldest(twin_names[flow])?.item
      2..=4 => expect queue.dequeue()?.item == twin.dequeue()?.item
      else => {
        size = rng.below(sizes)
        queue.enqueue(flow, n, size)
        twin.enqueue(twin_names[flow], n, size)
      }
    }

    for name, twin_name in twin_names {
      lead = queue.lead(name)
      expect lead == twin.lead(twin_name) and queue.weight(name) == twin.weight(twin_name)
      expect is_within(lead, sizes - 1)
    }
  }
}
