// How a flow that still has items waiting uses the turns of those that it has withdrawn.

import fairqueue { Released }
import ./example { Example, with_a_small_turn }

// In each of 1,000 rounds, every flow enqueues an item, those that have waited `timeout` rounds are
// withdrawn, and one is dequeued. Each flow is its name, weight and size, and the number of sends
// that it should get, to within 5.
fn expect_shares(timeout: Int, flows: [(Str, Int, Int, Int)]) {
  var example = Example.new(""), sent = ""
  for (flow, weight, _, _) in flows { example.queue.set_weight(flow, weight) }
  for round in 0..1000 {
    for (flow, _, size, _) in flows { example.enqueue("{flow}{round}:{size}") }
    if round >= timeout {
      for (flow, _, _, _) in flows { _ = example.withdraw("{flow}{round - timeout}") }
    }

    sent.add(example.dequeue().first_bytes(1))
  }

  for (flow, _, _, share) in flows { expect share - 5 <= sent.count(flow) <= share + 5 }
}

test "equal flows share equally while their items time out" {
  expect_shares(3, [("a", 1, 100, 500), ("b", 1, 100, 500)])
}

test "flows share by weight while their items time out" {
  expect_shares(5, [("a", 4, 100, 800), ("b", 1, 100, 200)])
  expect_shares(5, [("a", 4, 100, 571), ("b", 2, 100, 286), ("c", 1, 100, 143)])
}

test "flows share by size while their items time out" {
  expect_shares(5, [("a", 1, 300, 250), ("b", 1, 100, 750)])
}

test "a withdrawn item's turn goes to the next item of its flow" {
  var example = Example.new("a1:100 a2:100 a3:100 b1:100 b2:100 b3:100")
  expect example.dequeue() == "a1" and example.withdraw("b1")?.item == "b1"
  expect example.queue.peek()?.item == "b2"
  expect example.drain() == "b2 a2 b3 a3"
}

test "the turn is still kept when that item is withdrawn too" {
  var example = Example.new("a1:100 a2:100 a3:100 b1:100 b2:100 b3:100")
  expect example.dequeue() == "a1"
  expect example.withdraw("b1")?.item == "b1" and example.withdraw("b2")?.item == "b2"
  expect example.drain() == "b3 a2 a3"
}

test "smaller items share a turn" {
  var example = Example.new("a1:100 a2:100 b1:100 b2:50 b3:50")
  expect example.dequeue() == "a1" and example.withdraw("b1")?.item == "b1"
  expect example.drain() == "b2 b3 a2"
}

test "a gap only goes on until the turns that overtook its item finish" {
  var example = Example.new("a1:100 a2:10 b1:20 b2:20 b3:20")
  expect example.dequeue() == "b1" and example.queue.withdraw_oldest("a")?.item == "a1"
  expect example.leads("ab") == "10 10"
  expect example.dequeue() == "a2" and example.leads("ab") == "0 0"
  example.enqueue("a3:10")
  expect example.drain() == "a3 b2 b3"
}

test "canceling an item of the largest size buys nothing" {
  var example = Example.new("a1:{1 << 56} a2:10 b1:10 b2:10")
  expect example.dequeue() == "b1" and example.leads("ab") == "-5 5"
  expect example.withdraw("a1")?.item == "a1" and example.leads("ab") == "5 5"
  expect example.dequeue() == "a2" and example.leads("ab") == "0 0"
  expect example.dequeue() == "b2"
}

// The ideal has done 50 of a1. The second item takes the turn past that, so the third must wait.
test "a turn is worth the work that was done on it, plus one item, and the flow pays for both" {
  var example = Example.new("b1:100 b2:10 a1:100 a2:40 a3:40 a4:10")
  expect example.dequeue() == "b1" and example.withdraw("a1")?.item == "a1"
  expect example.dequeue() == "a2" and example.leads("ab") == "50 50"
  expect example.dequeue() == "a3" and example.leads("ab") == "-10 10"
}

test "a turn's fraction of a unit goes to the flow's next item" {
  var example = Example.new("b1:1 b2:9 a1:9 a2:5")
  expect example.dequeue() == "b1" and example.withdraw("a1")?.item == "a1"
  expect example.leads("ab") == "-1/2 1/2" and example.drain() == "a2 b2"
}

test "an item that's enqueued afterwards uses the turn" {
  var example = Example.new("a1:100 a2:10 b1:100 b2:50")
  expect example.dequeue() == "a1" and example.withdraw("b1")?.item == "b1"
  example.enqueue("b3:50 b4:50")
  expect example.drain() == "b2 b3 a2 b4"
}

// The ideal finishes b2 and b3 while a1 is being sent, and then has nothing left to do for b.
test "the newest item's turn is kept too" {
  var example = Example.new("a1:100 a2:5 b1:10 b2:10 b3:30")
  expect example.dequeue() == "b1" and example.dequeue() == "a1"
  expect example.queue.withdraw_newest("b")?.item == "b3"
  example.enqueue("b4:30 c1:1")
  expect example.drain() == "b2 b4 c1 a2"
}

// A stalled sender does no work, however many turns are kept for it.
test "timeouts don't move the ideal on while an item could go" {
  var example = Example.new("a0:100 a1:100 b0:100 b1:100")
  expect example.dequeue() == "a0"
  for n in 0..100 {
    example.enqueue("a{n + 2}:100 b{n + 2}:100")
    expect example.withdraw("a{n + 1}") is not none and example.withdraw("b{n}") is not none
    expect example.leads("ab") == "50 50"
  }

  expect example.drain() == "b100 a101 b101"
}

test "an item that's larger than a turn only waits for the rest of its size" {
  var example = with_a_small_turn()
  example.enqueue("d1:23 e1:24")
  expect example.queue.waiting_size("b") == 50 and example.dequeue() == "d1"
  expect example.queue.dequeue() == Released<Text, Text> { flow: "b", item: "b2", size: 50 }
  expect example.leads("abc") == "-109/15 191/15 -109/15"
}

test "what's saved for an item goes to the next, if that item is withdrawn" {
  var example = with_a_small_turn()
  example.enqueue("b3:50 d1:24")
  expect example.withdraw("b2") == Released<Text, Text> { flow: "b", item: "b2", size: 50 }
  expect example.drain() == "b3 d1 a2 c2 a3 c3"
}

test "what's saved is lost once the flow has nothing waiting" {
  var example = with_a_small_turn()
  expect example.withdraw_all("b") == "b2" and example.leads("b") == "0"
  example.enqueue("b3:30 b4:10")
  expect example.drain() == "a2 c2 b3 b4 a3 c3"
}

// The ideal has finished c2, b2, c3 and b3, in that order, while a1 was being sent.
fn with_overdue_items() -> Example {
  var example = Example.new("a1:100 c1:10 c2:10 c3:10 b1:10 b2:10 b3:10")
  expect example.dequeue() == "c1" and example.dequeue() == "b1" and example.dequeue() == "a1"
  example
}

test "turns are kept in whatever order their items are withdrawn" {
  var example = with_overdue_items()
  example.enqueue("b4:10 b5:10")
  expect example.withdraw("b3")?.item == "b3" and example.withdraw("b2")?.item == "b2"
  expect example.drain() == "c2 b4 c3 b5"
}

test "a lost turn stays lost when its flow keeps a later one" {
  var example = with_overdue_items()
  expect example.withdraw_all("b") == "b2 b3"
  example.enqueue("b4:10 b5:10 d1:0")
  expect example.dequeue() == "c2" and example.withdraw("b4")?.item == "b4"
  expect example.drain() == "c3 d1 b5"
}
