// Sheds load from hundreds of thousands of busy flows. With `stet build`, each run should take
// under 10 seconds. This fails at 30, since it's over twice as slow when it's run as a script.

import fairqueue { FairQueue, Receipt }
import random

type Load = refuse_arrivals | close_flows | time_out_items | set_weights

fn size(edit rng: random.Rng) -> Size { 1000 + rng.below(500) }

// Takes a million arrivals straight back, whenever 100,000 items are already waiting.
fn refuse_arrivals(edit queue: FairQueue<Int, Int>, edit rng: random.Rng) {
  for flow in 0..100_000 { queue.enqueue(flow, flow, size(edit rng)) }
  for flow in 100_000..1_100_000 {
    queue.enqueue(flow, flow, size(edit rng))
    if queue.count > 100_000 and queue.withdraw_newest(flow)?.item != flow {
      panic("item {flow} didn't come back")
    }

    if flow % 10 == 0 { _ = queue.dequeue() }
  }
}

fn close_flows(edit queue: FairQueue<Int, Int>, edit rng: random.Rng) {
  for n in 0..5 * 300_000 { queue.enqueue(n / 5, n, size(edit rng)) }
  for flow in 0..300_000 {
    if queue.close(flow).size != 5 { panic("flow {flow} lost an item") }
  }
}

fn time_out_items(edit queue: FairQueue<Int, Int>, edit rng: random.Rng) {
  var receipts = List<Receipt<Int>>()
  for n in 0..5 * 100_000 {
    receipts.push(queue.enqueue_with_receipt(n % 100_000, n, size(edit rng)))
  }

  for n, receipt in receipts {
    if queue.withdraw(receipt)?.item != n { panic("item {n} didn't come back") }
  }
}

fn set_weights(edit queue: FairQueue<Int, Int>, edit rng: random.Rng) {
  for flow in 0..300_000 {
    queue.enqueue(flow, flow, size(edit rng))
    queue.set_weight(flow, 2)
  }
}

fn main() -> u8 {
  for load in Load.all {
    var rng = random.new(1), queue = FairQueue<Int, Int>.new(:bounded)
    start = Clock.monotonic()
    match load {
      :refuse_arrivals => refuse_arrivals(edit queue, edit rng)
      :close_flows => close_flows(edit queue, edit rng)
      :time_out_items => time_out_items(edit queue, edit rng)
      :set_weights => set_weights(edit queue, edit rng)
    }

    time = Clock.monotonic() - start
    Console.print("{load.name}: {time.ms()} ms")
    if time >= 30s { return 1 }
  }

  0
}
