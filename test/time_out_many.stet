// Overloads a sender until 500,000 items have timed out across 10,000 flows. It fails if that takes
// a minute, or if a flow doesn't get its share.

import fairqueue { FairQueue, Receipt }
import random

const flows = 10_000
const timeouts = 500_000

// An item times out once this many have been enqueued after it.
const patience = 5 * flows

type Sizes = equal | mixed

// The sender takes one item for each `overload` that are enqueued. Returns whether all went well.
fn run(sizes: Sizes, overload: Int) -> Bool {
  var rng = random.new(1), queue = FairQueue<Text, Int>.new(:bounded)
  var receipts = Deque<Receipt<Text>>(), sent = List.filled(flows, 0), enqueued = 0, withdrawn = 0
  start = Clock.monotonic()
  while withdrawn < timeouts {
    flow = enqueued % flows
    size = if sizes == :equal { 1000 } else { 500 + rng.below(501) }
    receipts.push_back(queue.enqueue_with_receipt("tenant {flow}", flow, size))
    enqueued += 1
    if receipts.size > patience and receipts.pop_front() is some(receipt) {
      if queue.withdraw(receipt) is not none { withdrawn += 1 }
    }

    if enqueued >= patience and enqueued % overload == 0 and queue.dequeue() is some(next) {
      sent[next.item] += next.size
    }
  }

  time = Clock.monotonic() - start
  spread = (sent.max() else 0) - (sent.min() else 0)
  Console.print("{sizes.name} sizes, overload {overload}: {time.ms()} ms, shares within {spread}")

  // Each flow is within three items of the same share.
  time < 1m and spread <= 6 * 1000
}

fn main() -> u8 {
  for sizes in Sizes.all {
    for overload in [2, 10, 1_000_000] {
      if not run(sizes, overload) { return 1 }
    }
  }

  0
}
