// A queue for worked examples. An item's letter is its flow, "a1:90" has size 90, and each example
// runs with both precisions.

import fairqueue { FairQueue, Precision, Receipt, Released }

pub data Example { queue: FairQueue<Text, Text>, receipts: Map<Text, Receipt<Text>> = Map() }

// Starts from a new queue, with items such as "a1:100 b1:50".
pub fn Example.new(items: Str) -> Example {
  var example = Example { queue: FairQueue.new(each(Precision.all)) }
  example.enqueue(items)
  example
}

pub fn Example.enqueue(edit self, items: Str) {
  for word in items.words() {
    (item, digits) = word.cut(':')
    size = Size.of(digits?.to_int() else -1) else panic("an item needs a size")
    @receipts[item] = @queue.enqueue_with_receipt(item.first_bytes(1), item, size)
  }
}

pub fn Example.withdraw(edit self, item: Str) -> Released<Text, Text>? {
  @queue.withdraw(@receipts.get(item) else panic("it was never enqueued"))
}

pub fn Example.dequeue(edit self) -> Text { @queue.dequeue()?.item else "none" }

pub fn Example.drain(edit self) -> Text {
  var items = List<Text>()
  while @queue.dequeue() is some(next) { items.push(next.item) }
  items.join(" ")
}

pub fn Example.leads(self, flows: Str) -> Text {
  flows.char_list().map(flow => "{@queue.lead("{flow}")}").join(" ")
}

pub fn Example.withdraw_all(edit self, flow: Text) -> Text {
  @queue.withdraw_all(flow).map(left => left.item).join(" ")
}

pub fn Example.close(edit self, flow: Text) -> Text {
  @queue.close(flow).map(left => left.item).join(" ")
}

pub fn Example.flows(self) -> Text { @queue.waiting_flows().sorted().join(" ") }

pub fn with_weights(weights: [(Str, Int)], items: Str) -> Example {
  var example = Example.new("")
  for (flow, weight) in weights { example.queue.set_weight(flow, weight) }
  example.enqueue(items)
  example
}

// Flow a has left, and a2 has used part of a1's gap, which is no longer the next to go.
pub fn with_a_gap() -> Example {
  var example = Example.new("b1:90 b2:90 a1:90 a2:10 a3:10")
  expect example.dequeue() == "b1" and example.withdraw("a1")?.item == "a1"
  expect example.dequeue() == "a2"
  example.enqueue("c1:15")
  expect example.withdraw_all("a") == "a3" and example.leads("abc") == "45 45 0"
  example
}

// Flow b has withdrawn b1, whose turn was too small for b2. It has been passed, and was worth 20.
pub fn with_a_small_turn() -> Example {
  var example = Example.new("a1:30 a2:30 a3:30 b1:40 b2:50 c1:30 c2:30 c3:30")
  expect example.dequeue() == "a1" and example.dequeue() == "c1"
  expect example.withdraw("b1")?.item == "b1" and example.leads("abc") == "10/3 -20/3 10/3"
  example
}
