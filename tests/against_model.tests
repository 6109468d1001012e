// The queue has to release the same items as the model, and report exactly the same leads.

import fairqueue { FairQueue, Precision, Weight }
import random
import ./model { Model }
import ./ratio { Ratio }

const flow_count = 4

type Flow = Int where 0 <= it < flow_count
type SmallWeight = Int where 1 <= it <= 7
type SmallSize = Int where 0 <= it <= 12

type Pair { queue: FairQueue<Int, Int>, model: Model, next_id: Int = 0 }

fn Pair.new(weights: [Int], precision: Precision = :exact) -> Pair {
  var queue = FairQueue<Int, Int>.new(precision)
  for flow, weight in weights { queue.set_weight(flow, weight) }
  Pair { queue, model: Model.new(copy weights) }
}

fn Pair.enqueue(edit self, flow: Int, size: Size) {
  @queue.enqueue(flow, @next_id, size)
  @model.enqueue(flow, @next_id, size)
  @next_id += 1
  @compare_leads()
}

fn Pair.dequeue(edit self) {
  expected = @model.dequeue()
  expect @queue.peek()?.item == expected
  expect @queue.dequeue()?.item == expected
  @compare_leads()
}

fn Pair.set_weight(edit self, flow: Int, weight: Weight) {
  @queue.set_weight(flow, weight)
  @model.weights[flow] = weight
  @compare_leads()
}

fn Pair.drain(edit self) {
  for _ in 0..=@queue.count { @dequeue() }
}

fn Pair.compare_leads(self) {
  for flow in 0..@model.weights.size {
    lead = @queue.lead(flow)
    expect Ratio { top: lead.numerator, bottom: lead.denominator } == @model.lead(flow)
  }
}

type Step<Amount> = enqueue(Flow, Amount) | dequeue | set_weight(Flow, SmallWeight)
type Steps<Amount> = List<Step<Amount>> where it.size <= 24

// These runs are too short for :bounded to round, so it has to match the model exactly too.
test "small numbers, which often tie" (
  weights: [SmallWeight; flow_count],
  steps: Steps<SmallSize>,
) {
  var pair = Pair.new(weights.map(weight => Int(weight)), each(Precision.all))
  for step in steps {
    match step {
      :enqueue(flow, size) => pair.enqueue(flow, size)
      :dequeue => pair.dequeue()
      :set_weight(flow, weight) => pair.set_weight(flow, weight)
    }
  }

  pair.drain()
}

test "weights and sizes of any magnitude" (weights: [Weight; flow_count], steps: Steps<Size>) {
  var pair = Pair.new(weights.map(weight => Int(weight)))
  for step in steps {
    match step {
      :enqueue(flow, size) => pair.enqueue(flow, size)
      :dequeue => pair.dequeue()
      :set_weight(flow, weight) => pair.set_weight(flow, weight)
    }
  }

  pair.drain()
}

// Generated steps tend to let the queue run dry, which resets it. This keeps it busy.
test "a long busy stretch, in which flows come and go" {
  var rng = random.new(each(1..=4))
  weights_change = each(false, true)
  var pair = Pair.new([1, 2, 3, 5, 7, 11])
  for _ in 0..120 {
    while pair.queue.count < 5 {
      pair.enqueue(rng.below(6), if rng.below(8) == 0 { 40 } else { rng.below(10) })
    }

    if weights_change and rng.below(3) == 0 { pair.set_weight(rng.below(6), 1 + rng.below(20)) }
    pair.dequeue()
  }

  pair.drain()
}
