# fairqueue
A weighted fair queue for items of unequal size, for tenants that share one sender. A heavy tenant gets its share spread out, and not in one long burst.

The queue tracks an imaginary fluid server, the *ideal*, which serves all busy flows at once in proportion to their weights. Of the items that the ideal has started, it releases the one that the ideal would finish first. This is worst-case fair weighted fair queueing (WF²Q). With fixed weights, no flow gets ahead of or behind the ideal by more than the largest item's size. A flow's items keep their order, and it earns no credit while it's empty.

## Using it
Add the package to your program with `stet add DIR acme/fairqueue`, where DIR is this folder.

```stet
import acme/fairqueue { FairQueue }

fn main() {
  var queue = FairQueue<Text, Text>.new(:bounded)  // The types of a flow's name and of an item.
  queue.set_weight("ann", 2)
  queue.enqueue("ann", "a1", 100)
  queue.enqueue("ann", "a2", 100)
  queue.enqueue("bo", "b1", 100)
  while queue.dequeue() is some(next) {
    Console.print("sent {next.item}, and ann's lead is {queue.lead("ann")}")
  }
}
```
```text
sent a1, and ann's lead is 100/3
sent b1, and ann's lead is -100/3
sent a2, and ann's lead is 0
```

| Call | What it does |
|-|-|
| `enqueue(flow, item, size)` | Adds an item to a flow, which needn't be declared. The size is a whole number from 0 to 2^56, in any unit. |
| `dequeue()` | Returns the next `flow`, `item` and `size`, or none if nothing is waiting. Call it when the sender is ready. |
| `peek()` | Shows the same, without removing it. |
| `lead(flow)` | Says how far a flow is ahead of the ideal, or behind it if that's negative. It's a `Fraction`, with `sign`, `compare` and `to_float`. |
| `set_weight(flow, weight)`, `weight(flow)` | A weight is a whole number from 1 to 2^63 - 1, and starts as 1. A change applies at once. |
| `count`, `is_empty()`, `waiting_count(flow)`, `waiting_size(flow)` | Say what's waiting. The queue has no capacity, so use these to set your own. |

A size or a weight that's out of range panics, so check one from outside with `Size.of(n)` or `Weight.of(n)`. There's no clock: the ideal does as much work as you've dequeued, so the sender can run at any speed. demo/main.stet is a longer example.

## `:exact` or `:bounded`
The ideal is worked out in exact fractions. They get longer while flows keep waking (or changing weight) and the queue never empties, so `new` asks what to do about that.
- `:exact` never rounds. It suits a simulation, a batch, or a queue that often empties. Under lasting overload it can get slower without limit.
- `:bounded` gives the same answers until a denominator passes 256 bits. A flow's waking, or its change of weight, then counts from slightly earlier, which moves its lead by less than 2^-128 of a unit for each unit of weight that came or went. That can settle a tie the other way. It suits a sender that runs for a long time.

`enqueue` and `dequeue` take an amortized O(log busy flows) steps of arithmetic, and changing a busy flow's weight takes O(busy flows). These are bench/main.stet's times for one `enqueue` and one `dequeue`, in a queue that never empties.

| Load | `:bounded` | `:exact` |
|-|-|-|
| 10,000 flows that are always busy | 2 µs | 2 µs |
| 100 flows that keep waking | 4 µs, over a million items | 2 µs over the first 1,000 items, and 660 µs over 30,000 |

## What's proved
These hold for every call that returns. The queue's proofs are checked with Int flows and items.
- `enqueue` adds its item to the end of its flow, and `dequeue` takes the first item of one flow. Nothing else that's waiting changes, then or in `set_weight`. So no item is lost, repeated or reordered within its flow.
- `dequeue` returns none only if nothing is waiting. That the ideal then has a waiting flow to offer is checked on every call.
- `is_empty`, `waiting_count` and `waiting_size` match what's waiting.
- Adding, subtracting, scaling and comparing fractions is exact, and so is comparing two of the ideal's times. That a cancelled factor really divides is checked on every call.

## What's only tested
- Which flow goes next, `peek`, and every lead. An `:exact` queue is compared with a slow model that shares none of its code, including across changes of weight.
- The bound of one largest item, and that an empty flow earns no credit. These are checked after each call in every five-call run of a small world, in long random runs, and with the largest weights and sizes.
- That `:bounded` stays fair, stays beside `:exact`, and keeps its fractions short.
