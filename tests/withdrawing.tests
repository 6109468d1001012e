// Examples of withdrawing and closing. An item's letter is its flow, and each example holds for
// both precisions.

import fairqueue { FairQueue, Precision, Receipt, Released }

type Example { queue: FairQueue<Text, Text>, receipts: Map<Text, Receipt<Text>> = Map() }

// Starts from a new queue, with items such as "a1:100 b1:50".
fn Example.new(items: Str) -> Example {
  var example = Example { queue: FairQueue.new(each(Precision.all)) }
  example.enqueue(items)
  example
}

fn Example.enqueue(edit self, items: Str) {
  for word in items.words() {
    (item, digits) = word.cut(':')
    size = Size.of(digits?.to_int() else -1) else panic("an item needs a size")
    @receipts[item] = @queue.enqueue_with_receipt(item.first_bytes(1), item, size)
  }
}

fn Example.withdraw(edit self, item: Str) -> Released<Text, Text>? {
  @queue.withdraw(@receipts.get(item) else panic("it was never enqueued"))
}

fn Example.dequeue(edit self) -> Text { @queue.dequeue()?.item else "none" }

fn Example.drain(edit self) -> Text {
  var items = List<Text>()
  while @queue.dequeue() is some(next) { items.push(next.item) }
  items.join(" ")
}

fn Example.leads(self, flows: Str) -> Text {
  flows.char_list().map(flow => "{@queue.lead("{flow}")}").join(" ")
}

fn Example.withdraw_all(edit self, flow: Text) -> Text {
  @queue.withdraw_all(flow).map(left => left.item).join(" ")
}

fn Example.close(edit self, flow: Text) -> Text {
  @queue.close(flow).map(left => left.item).join(" ")
}

fn Example.flows(self) -> Text { @queue.waiting_flows().sorted().join(" ") }

test "an item that the ideal has only just started is free, and its receipt works once" {
  var example = Example.new("a1:100 a2:10 b1:50")
  expect example.withdraw("a1") == Released<Text, Text> { flow: "a", item: "a1", size: 100 }
  expect example.leads("ab") == "0 0"
  expect example.queue.count == 2 and example.queue.waiting_size("a") == 10
  expect example.withdraw("a1") is none
  expect example.drain() == "a2 b1"
}

test "an empty flow's gap is dropped, and the others get back the work that was done on it" {
  var example = Example.new("a1:100 b1:20 b2:20 b3:20")
  expect example.dequeue() == "b1" and example.leads("a") == "-10"
  expect example.withdraw("a1")?.item == "a1"
  expect example.leads("ab") == "0 0" and example.queue.peek()?.item == "b2"
  expect example.drain() == "b2 b3"
}

test "a receipt doesn't match a later item, even once the queue has emptied" {
  var example = Example.new("a1:100 b1:100")
  expect example.dequeue() == "a1" and example.withdraw("b1")?.item == "b1"
  expect example.queue.is_empty() and example.flows() == "" and example.leads("ab") == "0 0"
  example.enqueue("b2:5")
  expect example.withdraw("a1") is none and example.withdraw("b1") is none
  expect example.dequeue() == "b2"
}

test "an item that the ideal has finished leaves a gap in its place" {
  var example = Example.new("a1:100 b1:10 b2:10 b3:10 b4:10")
  expect example.dequeue() == "b1" and example.dequeue() == "a1" and example.leads("ab") == "30 -30"
  expect example.withdraw("b3")?.item == "b3" and example.leads("ab") == "30 -20"
  expect example.dequeue() == "b2" and example.leads("ab") == "20 -10"
  expect example.dequeue() == "b4" and example.leads("ab") == "0 0"
}

test "an item that the ideal starts just as a send ends is free" {
  var example = Example.new("a1:10 a2:50 b1:10 b2:10")
  expect example.dequeue() == "a1" and example.dequeue() == "b1"
  expect example.withdraw("a2")?.item == "a2" and example.leads("ab") == "0 0"
}

test "an item of size 0 is free, and one that moves up keeps its age" {
  var example = Example.new("a1:5 a2:0 b1:0 c1:0 d1:0")
  expect example.withdraw("c1")?.item == "c1" and example.withdraw("a1")?.item == "a1"
  expect example.leads("abc") == "0 0 0"
  expect example.drain() == "a2 b1 d1"
}

test "items of size 0 that move up at one instant go oldest first" {
  var example = Example.new("a1:5 a2:0 b1:5 b2:0")
  expect example.withdraw("b1")?.item == "b1" and example.withdraw("a1")?.item == "a1"
  expect example.drain() == "a2 b2"
}

test "a receipt can be the key of a map" {
  example = Example.new("a1:1 a2:1 b1:1")
  names = Map.of(example.receipts.entry_list(), entry => (entry.value, entry.key))
  expect names.size == 3 and names.get(example.receipts["a2"]) == "a2"
}

test "another queue's receipt is taken for one of this queue's own" {
  var ours = Example.new("a1:1 b1:1")
  theirs = Example.new("a9:1 a8:1")
  expect ours.queue.withdraw(theirs.receipts["a8"]) is none
  expect ours.queue.withdraw(theirs.receipts["a9"])?.item == "a1"
}

test "a flow's oldest or newest item can be withdrawn, if it has one" {
  var example = Example.new("a1:10 a2:20 a3:30 a4:40 b1:25")
  expect example.queue.withdraw_newest("a")?.item == "a4"
  expect example.queue.withdraw_oldest("a")?.item == "a1"
  expect example.queue.withdraw_oldest("c") is none and example.queue.withdraw_newest("c") is none
  expect example.withdraw_all("c") == "" and example.flows() == "a b"
  expect example.drain() == "a2 b1 a3"
}

test "a flow that withdraws everything only pays for what the ideal has worked on" {
  var example = Example.new("a1:90 a2:10 b1:30 b2:30 c1:30 c2:30")
  expect example.dequeue() == "b1" and example.withdraw_all("a") == "a1 a2"
  expect example.leads("abc") == "0 15 -15"
  expect example.queue.count == 3 and example.flows() == "b c"
  expect example.dequeue() == "c1" and example.leads("abc") == "0 0 0"
  expect example.drain() == "b2 c2" and example.leads("abc") == "0 0 0"
}

test "a debt waits while a started turn would finish before one that overtook its item" {
  var example = Example.new("a1:90 b1:60")
  expect example.dequeue() == "b1"
  example.enqueue("c1:10 d1:90")
  expect example.withdraw_all("a") == "a1" and example.leads("abcd") == "0 30 0 0"
  expect example.dequeue() == "c1" and example.leads("abcd") == "0 15 0 -15"
}

// Flow b's turn is still unfinished, but it went before d1 came.
test "a debt doesn't wait for a turn that went before its item was started" {
  var example = Example.new("a1:900 b1:600")
  expect example.dequeue() == "b1"
  example.enqueue("c1:10 d1:90 e1:20")
  expect example.dequeue() == "c1" and example.leads("cde") == "8 -2 -2"
  expect example.withdraw_all("d") == "d1" and example.leads("cde") == "15/2 0 -5/2"
}

// Flow a has left, and a2 has used part of a1's gap, which is no longer the next to go.
fn with_a_gap() -> Example {
  var example = Example.new("b1:90 b2:90 a1:90 a2:10 a3:10")
  expect example.dequeue() == "b1" and example.withdraw("a1")?.item == "a1"
  expect example.dequeue() == "a2"
  example.enqueue("c1:15")
  expect example.withdraw_all("a") == "a3" and example.leads("abc") == "45 45 0"
  example
}

test "a new weight can make a gap the next to go" {
  var example = with_a_gap()
  example.queue.set_weight("a", 10)
  expect example.leads("abc") == "0 15 -15"
  expect example.drain() == "c1 b2"
}

test "a gap that has been used can't be withdrawn or dropped, and a new item waits behind it" {
  var example = with_a_gap()
  expect example.queue.withdraw_oldest("a") is none
  example.enqueue("a4:1")
  expect example.withdraw_all("a") == "a4"
  example.enqueue("a5:1")
  expect example.leads("a") == "45"
  expect example.drain() == "c1 a5 b2"
}

test "no gap is passed until all of a flow's items have left, and its weight stays" {
  var example = Example.new("")
  example.queue.set_weight("b", 2)
  example.enqueue("a1:60 b1:30 b2:30 c1:1 d1:90")
  expect example.dequeue() == "c1" and example.withdraw("a1")?.item == "a1"
  expect example.withdraw_all("b") == "b1 b2" and example.queue.weight("b") == 2
  expect example.leads("abcd") == "0 0 1/2 -1/2"
}

// In each of 1,000 rounds, every flow enqueues an item, those that have waited `timeout` rounds are
// withdrawn, and one is dequeued. Each flow is its name, weight and size, and the number of sends
// that it should get, to within 5.
fn expect_shares(timeout: Int, flows: [(Str, Int, Int, Int)]) {
  var example = Example.new(""), sent = ""
  for (flow, weight, _, _) in flows { example.queue.set_weight(flow, weight) }
  for round in 0..1000 {
    for (flow, _, size, _) in flows { example.enqueue("{flow}{round}:{size}") }
    if round >= timeout {
      for (flow, _, _, _) in flows { _ = example.withdraw("{flow}{round - timeout}") }
    }

    sent.add(example.dequeue().first_bytes(1))
  }

  for (flow, _, _, share) in flows { expect share - 5 <= sent.count(flow) <= share + 5 }
}

test "equal flows share equally while their items time out" {
  expect_shares(3, [("a", 1, 100, 500), ("b", 1, 100, 500)])
}

test "flows share by weight while their items time out" {
  expect_shares(5, [("a", 4, 100, 800), ("b", 1, 100, 200)])
  expect_shares(5, [("a", 4, 100, 571), ("b", 2, 100, 286), ("c", 1, 100, 143)])
}

test "flows share by size while their items time out" {
  expect_shares(5, [("a", 1, 300, 250), ("b", 1, 100, 750)])
}

test "a withdrawn item's turn goes to the next item of its flow" {
  var example = Example.new("a1:100 a2:100 a3:100 b1:100 b2:100 b3:100")
  expect example.dequeue() == "a1" and example.withdraw("b1")?.item == "b1"
  expect example.queue.peek()?.item == "b2"
  expect example.drain() == "b2 a2 b3 a3"
}

test "the turn is still kept when that item is withdrawn too" {
  var example = Example.new("a1:100 a2:100 a3:100 b1:100 b2:100 b3:100")
  expect example.dequeue() == "a1"
  expect example.withdraw("b1")?.item == "b1" and example.withdraw("b2")?.item == "b2"
  expect example.drain() == "b3 a2 a3"
}

test "smaller items share a turn" {
  var example = Example.new("a1:100 a2:100 b1:100 b2:50 b3:50")
  expect example.dequeue() == "a1" and example.withdraw("b1")?.item == "b1"
  expect example.drain() == "b2 b3 a2"
}

test "a gap only goes on until the turns that overtook its item finish" {
  var example = Example.new("a1:100 a2:10 b1:20 b2:20 b3:20")
  expect example.dequeue() == "b1" and example.queue.withdraw_oldest("a")?.item == "a1"
  expect example.leads("ab") == "10 10"
  expect example.dequeue() == "a2" and example.leads("ab") == "0 0"
  example.enqueue("a3:10")
  expect example.drain() == "a3 b2 b3"
}

// The ideal has done 50 of a1. The second item takes the turn past that, so the third must wait.
test "a turn is worth the work that was done on it, plus one item, and the flow pays for both" {
  var example = Example.new("b1:100 b2:10 a1:100 a2:40 a3:40 a4:10")
  expect example.dequeue() == "b1" and example.withdraw("a1")?.item == "a1"
  expect example.dequeue() == "a2" and example.leads("ab") == "50 50"
  expect example.dequeue() == "a3" and example.leads("ab") == "-10 10"
}

test "a turn's fraction of a unit goes to the flow's next item" {
  var example = Example.new("b1:1 b2:9 a1:9 a2:5")
  expect example.dequeue() == "b1" and example.withdraw("a1")?.item == "a1"
  expect example.leads("ab") == "-1/2 1/2" and example.drain() == "a2 b2"
}

test "an item that's enqueued afterwards uses the turn" {
  var example = Example.new("a1:100 a2:10 b1:100 b2:50")
  expect example.dequeue() == "a1" and example.withdraw("b1")?.item == "b1"
  example.enqueue("b3:50 b4:50")
  expect example.drain() == "b2 b3 a2 b4"
}

// The ideal finishes b2 and b3 while a1 is being sent, and then has nothing left to do for b.
test "the newest item's turn is kept too" {
  var example = Example.new("a1:100 a2:5 b1:10 b2:10 b3:30")
  expect example.dequeue() == "b1" and example.dequeue() == "a1"
  expect example.queue.withdraw_newest("b")?.item == "b3"
  example.enqueue("b4:30 c1:1")
  expect example.drain() == "b2 b4 c1 a2"
}

// A stalled sender does no work, however many turns are kept for it.
test "timeouts don't move the ideal on while an item could go" {
  var example = Example.new("a0:100 a1:100 b0:100 b1:100")
  expect example.dequeue() == "a0"
  for n in 0..100 {
    example.enqueue("a{n + 2}:100 b{n + 2}:100")
    expect example.withdraw("a{n + 1}") is not none and example.withdraw("b{n}") is not none
    expect example.leads("ab") == "50 50"
  }

  expect example.drain() == "b100 a101 b101"
}

// Flow b has withdrawn b1, whose turn was too small for b2. It has been passed, and was worth 20.
fn with_a_small_turn() -> Example {
  var example = Example.new("a1:30 a2:30 a3:30 b1:40 b2:50 c1:30 c2:30 c3:30")
  expect example.dequeue() == "a1" and example.dequeue() == "c1"
  expect example.withdraw("b1")?.item == "b1" and example.leads("abc") == "10/3 -20/3 10/3"
  example
}

test "an item that's larger than a turn only waits for the rest of its size" {
  var example = with_a_small_turn()
  example.enqueue("d1:23 e1:24")
  expect example.queue.waiting_size("b") == 50 and example.dequeue() == "d1"
  expect example.queue.dequeue() == Released<Text, Text> { flow: "b", item: "b2", size: 50 }
  expect example.leads("abc") == "-109/15 191/15 -109/15"
}

test "what's saved for an item goes to the next, if that item is withdrawn" {
  var example = with_a_small_turn()
  example.enqueue("b3:50 d1:24")
  expect example.withdraw("b2") == Released<Text, Text> { flow: "b", item: "b2", size: 50 }
  expect example.drain() == "b3 d1 a2 c2 a3 c3"
}

test "what's saved is lost once the flow has nothing waiting" {
  var example = with_a_small_turn()
  expect example.withdraw_all("b") == "b2" and example.leads("b") == "0"
  example.enqueue("b3:30 b4:10")
  expect example.drain() == "a2 c2 b3 b4 a3 c3"
}

// The ideal has finished c2, b2, c3 and b3, in that order, while a1 was being sent.
fn with_overdue_items() -> Example {
  var example = Example.new("a1:100 c1:10 c2:10 c3:10 b1:10 b2:10 b3:10")
  expect example.dequeue() == "c1" and example.dequeue() == "b1" and example.dequeue() == "a1"
  example
}

test "turns are kept in whatever order their items are withdrawn" {
  var example = with_overdue_items()
  example.enqueue("b4:10 b5:10")
  expect example.withdraw("b3")?.item == "b3" and example.withdraw("b2")?.item == "b2"
  expect example.drain() == "c2 b4 c3 b5"
}

test "a lost turn stays lost when its flow keeps a later one" {
  var example = with_overdue_items()
  expect example.withdraw_all("b") == "b2 b3"
  example.enqueue("b4:10 b5:10 d1:0")
  expect example.dequeue() == "c2" and example.withdraw("b4")?.item == "b4"
  expect example.drain() == "c3 d1 b5"
}

fn with_weights(weights: [(Str, Int)], items: Str) -> Example {
  var example = Example.new("")
  for (flow, weight) in weights { example.queue.set_weight(flow, weight) }
  example.enqueue(items)
  example
}

test "closing a flow returns its items and clears its weight" {
  var example = with_weights([("a", 3), ("b", 2)], "a1:10 a2:20 b1:30")
  expect example.queue.close("a") == [
    Released<Text, Text> { flow: "a", item: "a1", size: 10 },
    Released<Text, Text> { flow: "a", item: "a2", size: 20 },
  ]
  expect example.queue.weight("a") == 1 and example.queue.weight("b") == 2
  expect example.leads("ab") == "0 0" and example.queue.count == 1 and example.flows() == "b"
  expect example.withdraw("a1") is none
  expect example.dequeue() == "b1" and example.dequeue() == "none"
}

test "closing a flow with nothing waiting still clears its weight" {
  var example = with_weights([("a", 5)], "")
  expect example.close("a") == "" and example.queue.weight("a") == 1
  expect example.close("a") == "" and example.close("z") == ""
}

test "the next flow to have a name doesn't inherit its weight" {
  var example = with_weights([("a", 4)], "a1:100")
  expect example.dequeue() == "a1" and example.close("a") == ""
  example.enqueue("b1:60 a2:100")
  expect example.dequeue() == "b1" and example.leads("ab") == "-30 30"
  expect example.dequeue() == "a2"
}

test "closing an idle flow moves no lead" {
  var example = with_weights([("a", 2)], "a1:10 b1:10 b2:10 b3:10")
  expect example.dequeue() == "a1" and example.dequeue() == "b1" and example.leads("ab") == "0 0"
  expect example.close("a") == "" and example.queue.weight("a") == 1
  expect example.leads("ab") == "0 0" and example.drain() == "b2 b3"
}

test "closing is free if the ideal has done no work on the flow's items" {
  var example = Example.new("b1:10 b2:10 c1:10")
  expect example.dequeue() == "b1" and example.leads("bc") == "5 -5"
  example.queue.set_weight("a", 7)
  example.enqueue("a1:40 a2:0")
  expect example.close("a") == "a1 a2" and example.leads("bc") == "5 -5"
  expect example.drain() == "c1 b2"
}

test "a name can be used again at once, and its old receipts match nothing" {
  var example = with_weights([("a", 3)], "a1:10")
  expect example.close("a") == "a1"
  example.queue.set_weight("a", 2)
  example.enqueue("a2:100 a3:100 b1:100")
  expect example.withdraw("a1") is none and example.dequeue() == "a2"
  expect example.leads("a") == "100/3" and example.queue.weight("a") == 2
  expect example.drain() == "b1 a3"
}

test "a flow that's closed while it's ahead leaves its name with no lead" {
  var example = with_weights([("a", 2)], "a1:60 a2:60 b1:60 b2:60")
  expect example.dequeue() == "a1" and example.leads("ab") == "20 -20"
  expect example.close("a") == "a2" and example.leads("ab") == "0 -20"

  // The ideal does the last 20 of a1 at weight 2, beside a3 and b1 at weight 1.
  example.enqueue("a3:20")
  expect example.withdraw("a2") is none and example.queue.weight("a") == 1
  expect example.dequeue() == "a3" and example.leads("ab") == "15 -25"
  expect example.drain() == "b1 b2" and example.leads("ab") == "0 0"
}

test "a new item doesn't wait behind a closed flow's gap, nor does a new weight move that" {
  var example = with_a_gap()
  expect example.close("a") == "" and example.leads("abc") == "0 45 0"
  example.queue.set_weight("a", 10)
  example.enqueue("a4:1")
  expect example.leads("abc") == "0 45 0"
  expect example.drain() == "a4 c1 b2"
}

test "a name doesn't inherit the turns that a closed flow kept or saved" {
  var example = with_a_small_turn()
  expect example.close("b") == "b2" and example.leads("b") == "0"
  example.enqueue("b3:45")
  expect example.drain() == "a2 c2 b3 a3 c3"
}
