// Withdraws 500,000 waiting items by receipt, and fails if a run takes a minute.

import fairqueue { FairQueue, Receipt }
import random

const items = 500_000

// An item may be free, or cost its flow a gap because a large send has let the ideal finish it.
type Load = untouched | zero_sized | mixed_sizes | finished
type Order = shuffled | oldest_first

fn run(load: Load, order: Order, flows: Int) -> Duration {
  var rng = random.new(1), queue = FairQueue<Text, Int>.new(:bounded)
  var receipts = List<(Int, Receipt<Text>)>()
  for n in 0..items {
    size = match load {
      :untouched | :finished => 1 + rng.below(1500)
      :zero_sized => 0
      :mixed_sizes => rng.below(2)
    }

    receipts.push((n, queue.enqueue_with_receipt("tenant {n % flows}", n, size)))
  }

  if load == :finished {
    queue.set_weight("large", 1 << 60)
    queue.enqueue("large", -1, 1 << 40)
    if queue.dequeue()?.item != -1 { panic("the heavy flow goes first") }
  }

  if order == :shuffled { rng.shuffle(edit receipts) }
  start = Clock.monotonic()
  for (n, receipt) in receipts {
    if queue.withdraw(receipt)?.item != n { panic("item {n} didn't come back") }
  }

  if not queue.is_empty() or queue.lead("tenant 0").sign() != 0 { panic("something is left") }
  Clock.monotonic() - start
}

fn main() -> u8 {
  for flows in [1, 10_000] {
    for load in Load.all {
      for order in Order.all {
        time = run(load, order, flows)
        Console.print("{load.name}, {order.name}, {flows} flows: {time.ms()} ms")
        if time >= 1m { return 1 }
      }
    }
  }

  0
}
