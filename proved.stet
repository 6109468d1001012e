// Proves that the queue can't reach a `never`, or fail a guard other than a counter's.
//
// The line below covers the modules that this file imports. It's here and not in fairqueue.stet,
// where every program that uses the package would have to prove it again for its own types.

pub module

must only panic explicitly

import ./fairqueue { FairQueue, Fraction, Precision, Weight }

// A generic function is only proved for the types that it's given. The demo gives it Text and the
// benchmark Int, so this is a record.
pub data Tenant { name: Text, region: Int }

// Makes each call on any queue.
pub fn make_every_call(
  edit queue: FairQueue<Tenant, Text>,
  flow: Tenant,
  weight: Weight,
  size: Size,
) {
  queue.set_weight(flow, weight)
  queue.enqueue(flow, "", size)
  receipt = queue.enqueue_with_receipt(flow, "", size)
  _ = queue.withdraw(receipt)
  _ = queue.withdraw_oldest(flow)
  _ = queue.withdraw_newest(flow)
  _ = queue.withdraw_all(flow)
  _ = queue.close(flow)
  _ = queue.waiting_flows()
  _ = queue.dequeue()
  _ = queue.peek()
  _ = (queue.lead(flow), queue.waiting_count(flow), queue.waiting_size(flow))
}

pub fn make_queue(precision: Precision) -> FairQueue<Tenant, Text> { FairQueue.new(precision) }
