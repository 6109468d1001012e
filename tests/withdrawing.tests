// Receipts, the ways to withdraw, and which items are free or leave a gap.

import fairqueue { Released }
import ./example { Example, with_a_gap }

test "an item that the ideal has only just started is free, and its receipt works once" {
  var example = Example.new("a1:100 a2:10 b1:50")
  expect example.withdraw("a1") == Released<Text, Text> { flow: "a", item: "a1", size: 100 }
  expect example.leads("ab") == "0 0"
  expect example.queue.count == 2 and example.queue.waiting_size("a") == 10
  expect example.withdraw("a1") is none
  expect example.drain() == "a2 b1"
}

test "a receipt doesn't match a later item, even once the queue has emptied" {
  var example = Example.new("a1:100 b1:100")
  expect example.dequeue() == "a1" and example.withdraw("b1")?.item == "b1"
  expect example.queue.is_empty() and example.flows() == "" and example.leads("ab") == "0 0"
  example.enqueue("b2:5")
  expect example.withdraw("a1") is none and example.withdraw("b1") is none
  expect example.dequeue() == "b2"
}

test "an item that the ideal has finished leaves a gap in its place" {
  var example = Example.new("a1:100 b1:10 b2:10 b3:10 b4:10")
  expect example.dequeue() == "b1" and example.dequeue() == "a1" and example.leads("ab") == "30 -30"
  expect example.withdraw("b3")?.item == "b3" and example.leads("ab") == "30 -20"
  expect example.dequeue() == "b2" and example.leads("ab") == "20 -10"
  expect example.dequeue() == "b4" and example.leads("ab") == "0 0"
}

test "an empty flow's finished gaps are passed in their turns" {
  var example = Example.new("a1:100 b1:10 b2:10 b3:10 c1:10 c2:10")
  for item in ["b1", "c1", "a1"] { expect example.dequeue() == item }
  expect example.leads("abc") == "30 -20 -10"
  expect example.withdraw_all("b") == "b2 b3" and example.leads("abc") == "20 0 -10"
  expect example.dequeue() == "c2" and example.leads("abc") == "0 0 0"
  expect example.dequeue() == "none"
}

test "an item that the ideal starts just as a send ends is free" {
  var example = Example.new("a1:10 a2:50 b1:10 b2:10")
  expect example.dequeue() == "a1" and example.dequeue() == "b1"
  expect example.withdraw("a2")?.item == "a2" and example.leads("ab") == "0 0"
}

test "an item of size 0 is free, and one that moves up keeps its age" {
  var example = Example.new("a1:5 a2:0 b1:0 c1:0 d1:0")
  expect example.withdraw("c1")?.item == "c1" and example.withdraw("a1")?.item == "a1"
  expect example.leads("abc") == "0 0 0"
  expect example.drain() == "a2 b1 d1"
}

test "items of size 0 that move up at one instant go oldest first" {
  var example = Example.new("a1:5 a2:0 b1:5 b2:0")
  expect example.withdraw("b1")?.item == "b1" and example.withdraw("a1")?.item == "a1"
  expect example.drain() == "a2 b2"
}

test "a receipt can be the key of a map" {
  example = Example.new("a1:1 a2:1 b1:1")
  names = Map.of(example.receipts.entry_list(), entry => (entry.value, entry.key))
  expect names.size == 3 and names.get(example.receipts["a2"]) == "a2"
}

test "another queue's receipt is taken for one of this queue's own" {
  var ours = Example.new("a1:1 b1:1")
  theirs = Example.new("a9:1 a8:1")
  expect ours.queue.withdraw(theirs.receipts["a8"]) is none
  expect ours.queue.withdraw(theirs.receipts["a9"])?.item == "a1"
}

test "a copy of a queue accepts earlier receipts, and goes its own way" {
  var original = Example.new("a1:100 b1:20 b2:20")
  expect original.dequeue() == "b1"
  var twin = copy original
  expect twin.withdraw("a1")?.item == "a1"
  expect twin.queue.count == 1 and twin.leads("ab") == "0 0"
  expect original.queue.count == 2 and original.leads("ab") == "-10 10"
  expect original.withdraw("a1")?.item == "a1"
}

test "a flow's oldest or newest item can be withdrawn, if it has one" {
  var example = Example.new("a1:10 a2:20 a3:30 a4:40 b1:25")
  expect example.queue.withdraw_newest("a")?.item == "a4"
  expect example.queue.withdraw_oldest("a")?.item == "a1"
  expect example.queue.withdraw_oldest("c") is none and example.queue.withdraw_newest("c") is none
  expect example.withdraw_all("c") == "" and example.flows() == "a b"
  expect example.drain() == "a2 b1 a3"
}

test "a new weight can make a gap the next to go" {
  var example = with_a_gap()
  example.queue.set_weight("a", 10)
  expect example.leads("abc") == "0 15 -15"
  expect example.drain() == "c1 b2"
}

test "a gap that has been used can't be withdrawn or dropped, and a new item waits behind it" {
  var example = with_a_gap()
  expect example.queue.withdraw_oldest("a") is none
  example.enqueue("a4:1")
  expect example.withdraw_all("a") == "a4"
  example.enqueue("a5:1")
  expect example.leads("a") == "45"
  expect example.drain() == "c1 a5 b2"
}

test "no gap is passed until all of a flow's items have left, and its weight stays" {
  var example = Example.new("")
  example.queue.set_weight("b", 2)
  example.enqueue("a1:60 b1:30 b2:30 c1:1 d1:90")
  expect example.dequeue() == "c1" and example.withdraw("a1")?.item == "a1"
  expect example.withdraw_all("b") == "b1 b2" and example.queue.weight("b") == 2
  expect example.leads("abcd") == "0 0 1/2 -1/2"
}
