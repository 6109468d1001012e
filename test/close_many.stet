// Closes 100,000 busy flows, and then a million tenants that come and go. It fails if a run takes a
// minute.

import fairqueue { FairQueue }
import random

const busy_flows = 100_000
const tenants = 1_000_000

type Call = withdraw_all | close

// The ideal has worked on every flow's first item, so each flow is still busy when it's closed.
fn empty_busy_flows(call: Call) -> Duration {
  var rng = random.new(1), queue = FairQueue<Text, Int>.new(:bounded)
  for n in 0..busy_flows {
    queue.set_weight("tenant {n}", 2 + rng.below(9))
    for item in 0..5 { queue.enqueue("tenant {n}", item, 1000 + rng.below(500)) }
  }

  for item in 0..2 { queue.enqueue("resident", item, 1) }
  if queue.dequeue()?.flow != "resident" { panic("the small item goes first") }

  start = Clock.monotonic()
  for n in 0..busy_flows {
    items = match call {
      :withdraw_all => queue.withdraw_all("tenant {n}")
      :close => queue.close("tenant {n}")
    }

    if items.map(left => left.item) != [0, 1, 2, 3, 4] { panic("tenant {n} lost an item") }
  }

  Clock.monotonic() - start
}

// Each tenant stays until 100 more have come, and the sender only keeps up with half of their
// items.
fn come_and_go(names: Int) -> Duration {
  var rng = random.new(1), queue = FairQueue<Text, Int>.new(:bounded)
  start = Clock.monotonic()
  for n in 0..tenants {
    flow = "tenant {n % names}"
    if queue.weight(flow) != 1 or queue.lead(flow).sign() != 0 { panic("{flow} isn't fresh") }
    queue.set_weight(flow, 2 + rng.below(9))
    for item in 0..2 { queue.enqueue(flow, item, 64 + rng.below(1437)) }
    _ = queue.dequeue()
    if n >= 100 { _ = queue.close("tenant {(n - 100) % names}") }
  }

  Clock.monotonic() - start
}

fn main() -> u8 {
  for call in Call.all {
    time = empty_busy_flows(call)
    Console.print("{call.name}, {busy_flows} busy flows: {time.ms()} ms")
    if time >= 1m { return 1 }
  }

  for names in [101, tenants] {
    time = come_and_go(names)
    Console.print("{tenants} tenants under {names} names: {time.ms()} ms")
    if time >= 1m { return 1 }
  }

  0
}
