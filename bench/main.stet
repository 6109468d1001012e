// Times the queue. Each run releases a number of items, and enqueues one for each that it releases.

import fairqueue { FairQueue, Precision }
import random

// With :backlogged, an item goes back to the flow that was just served, so every flow stays busy.
// With :churning it goes to any flow, so flows keep going idle and waking while others are busy.
type Load = backlogged | equal_sizes | churning

fn run(precision: Precision, load: Load, flows: Int, items: Int) {
  var rng = random.new(1)
  var queue = FairQueue<Int, Int>.new(precision)
  for flow in 0..flows {
    queue.set_weight(flow, 1 + rng.below(10))
    for _ in 0..2 { queue.enqueue(flow, 0, size_for(load, edit rng)) }
  }

  start = Clock.monotonic()
  for n in 0..items {
    next = queue.dequeue() else panic("the queue is refilled as it's emptied")
    flow = if load == :churning { rng.below(flows) } else { next.flow }
    queue.enqueue(flow, n, size_for(load, edit rng))
  }

  nanoseconds = (Clock.monotonic() - start).micros() * 1000 / items
  Console.print(
    "{precision.name}, {load.name}, {flows} flows, {items} items: {nanoseconds} ns an item"
  )
}

fn size_for(load: Load, edit rng: random.Rng) -> Size {
  if load == :equal_sizes { 1000 } else { 64 + rng.below(1437) }
}

fn main() {
  for flows in [10, 100, 10_000] {
    for load in Load.all { run(:bounded, load, flows, 1_000_000) }
  }

  run(:exact, :backlogged, 10_000, 1_000_000)
  for items in [1000, 10_000, 30_000] { run(:exact, :churning, 100, items) }
}
