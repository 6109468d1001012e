// No call may get much slower just because more flows are busy. This times each call that changes
// the queue, among few flows and among 100 times as many, and fails if it's 10 times slower there.

import fairqueue { FairQueue, Receipt }
import random

const few = 2000
const many = 100 * few

type Call =
  | enqueue
  | dequeue
  | set_weight
  | withdraw
  | withdraw_oldest
  | withdraw_newest
  | withdraw_all
  | close

// How far the ideal and the sender have got with the flows' first items.
type Stage = untouched | worked_on | half_sent

type Busy { queue: FairQueue<Int, Int>, receipts: List<Receipt<Int>> = [] }

fn Busy.new(flows: Int, stage: Stage) -> Busy {
  var rng = random.new(1), busy = Busy { queue: FairQueue.new(:bounded) }
  for flow in 0..flows {
    busy.receipts.push(busy.queue.enqueue_with_receipt(flow, flow, 1000 + rng.below(500)))
    if flow % 2 == 0 { busy.queue.enqueue(flow, flow, 1000) }
  }

  sends = match stage {
    :untouched => 0
    :worked_on => 1
    :half_sent => flows / 2
  }

  for _ in 0..sends { _ = busy.queue.dequeue() }
  busy
}

// Returns the best of three times for making a call on each of 300 flows.
fn Busy.time(edit self, call: Call) -> Duration {
  var rng = random.new(2), times = List<Duration>()
  for _ in 0..3 {
    start = Clock.monotonic()
    for _ in 0..300 { @make(call, rng.below(@receipts.size)) }
    times.push(Clock.monotonic() - start)
  }

  times.min() else panic("there are three")
}

fn Busy.make(edit self, call: Call, flow: Int) {
  match call {
    :enqueue => @queue.enqueue(-1 - flow, flow, 1000)
    :dequeue => _ = @queue.dequeue()
    :set_weight => @queue.set_weight(flow, 2)
    :withdraw => _ = @queue.withdraw(@receipts[flow])
    :withdraw_oldest => _ = @queue.withdraw_oldest(flow)
    :withdraw_newest => _ = @queue.withdraw_newest(flow)
    :withdraw_all => _ = @queue.withdraw_all(flow)
    :close => _ = @queue.close(flow)
  }
}

fn main() -> u8 {
  var status: u8 = 0
  for stage in Stage.all {
    for call in Call.all {
      var small = Busy.new(few, stage), large = Busy.new(many, stage)
      (short, long) = (small.time(call), large.time(call))
      Console.print("{call.name}, {stage.name}: {short.micros()} µs, then {long.micros()} µs")
      if long >= short * 10 + 3ms { status = 1 }
    }
  }

  status
}
