// How an empty flow's gap is dropped, and when the work that was done on it is repaid.

import ./example { Example, with_weights }

test "an empty flow's gap is dropped, and the others get back the work that was done on it" {
  var example = Example.new("a1:100 b1:20 b2:20 b3:20")
  expect example.dequeue() == "b1" and example.leads("a") == "-10"
  expect example.withdraw("a1")?.item == "a1"
  expect example.leads("ab") == "0 0" and example.queue.peek()?.item == "b2"
  expect example.drain() == "b2 b3"
}

test "a flow that withdraws everything only pays for what the ideal has worked on" {
  var example = Example.new("a1:90 a2:10 b1:30 b2:30 c1:30 c2:30")
  expect example.dequeue() == "b1" and example.withdraw_all("a") == "a1 a2"
  expect example.leads("abc") == "0 15 -15"
  expect example.queue.count == 3 and example.flows() == "b c"
  expect example.dequeue() == "c1" and example.leads("abc") == "0 0 0"
  expect example.drain() == "b2 c2" and example.leads("abc") == "0 0 0"
}

test "a debt waits while a started turn would finish before one that overtook its item" {
  var example = Example.new("a1:90 b1:60")
  expect example.dequeue() == "b1"
  example.enqueue("c1:10 d1:90")
  expect example.withdraw_all("a") == "a1" and example.leads("abcd") == "0 30 0 0"
  expect example.dequeue() == "c1" and example.leads("abcd") == "0 15 0 -15"
}

// Flow b's turn is still unfinished, but it went before d1 came.
test "a debt doesn't wait for a turn that went before its item was started" {
  var example = Example.new("a1:900 b1:600")
  expect example.dequeue() == "b1"
  example.enqueue("c1:10 d1:90 e1:20")
  expect example.dequeue() == "c1" and example.leads("cde") == "8 -2 -2"
  expect example.withdraw_all("d") == "d1" and example.leads("cde") == "15/2 0 -5/2"
}

test "a change of weight can make a debt due" {
  var example = with_weights([("c", 4)], "a1:90 b1:60")
  expect example.dequeue() == "b1"
  example.enqueue("c1:40 d1:90")
  expect example.withdraw("a1")?.item == "a1" and example.leads("abcd") == "0 30 0 0"
  example.queue.set_weight("c", 1)
  expect example.leads("abcd") == "0 20 -10 -10"
  expect example.dequeue() == "c1" and example.leads("abcd") == "0 20/3 50/3 -70/3"
}

test "a debt outlives its flow's name" {
  var example = Example.new("a1:90 b1:60")
  expect example.dequeue() == "b1"
  example.enqueue("c1:10 d1:90")
  expect example.close("a") == "a1"
  example.enqueue("a2:20")
  expect example.leads("abcd") == "0 30 0 0"
  expect example.dequeue() == "c1" and example.leads("abcd") == "-5/2 55/2 15/2 -5/2"
  expect example.dequeue() == "a2" and example.leads("abcd") == "10/3 40/3 0 -50/3"
  expect example.dequeue() == "d1" and example.leads("abcd") == "0 0 0 0"
}

test "several debts fall due together" {
  var example = Example.new("a1:100 b1:100 c1:100 d1:99 e1:99 f1:99")
  for item in ["d1", "e1", "f1"] { expect example.dequeue() == item }
  example.enqueue("g1:10 h1:500")
  for flow in ["a", "b", "c"] { expect example.close(flow) == "{flow}1" }
  expect example.leads("abcdefgh") == "0 0 0 99/2 99/2 99/2 0 0"
  expect example.dequeue() == "g1"
  expect example.leads("abcdefgh") == "0 0 0 99/8 99/8 99/8 0 -297/8"
}
