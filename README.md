# fairqueue
This package is a queue for tenants that share one sender, such as a network link or a worker. It decides whose item is sent next. Each tenant gets a share that follows its weight, whatever the sizes of its items, and a heavy tenant gets that share spread out, and not in one long burst.

Each tenant's items wait in order in its own *flow*. The queue tracks an imaginary server, the *ideal*, which serves all flows at once in proportion to their weights. Of the items that the ideal has started, the queue releases the one that the ideal would finish first. This is known as worst-case fair weighted fair queueing (WF²Q).

A flow's *lead* is how far it's ahead of the ideal, and is negative if it's behind. With fixed weights, no lead is further from 0 than the size of the *largest item*. That always means the largest that has been enqueued in any flow, even if it has since left.

## Using it
Add the package to your program with `stet add DIR acme/fairqueue`, where DIR is this folder. That takes some minutes the first time. Then put this in src/main.stet, and start it with `stet run`.

```stet
import acme/fairqueue { FairQueue }

fn send_next(edit queue: FairQueue<Text, Text>) {
  next = queue.dequeue() else return
  Console.print("sent {next.item}, and {next.flow}'s lead is {queue.lead(next.flow)}")
}

fn main() {
  var queue = FairQueue<Text, Text>.new(:bounded)  // The types of a flow's name and of an item.

  // Ann gets twice the share of Bo or Cy. Every item has size 100.
  queue.set_weight("ann", 2)
  for item in ["a1", "a2", "a3"] { queue.enqueue("ann", item, 100) }
  receipt = queue.enqueue_with_receipt("bo", "b1", 100)
  queue.enqueue("bo", "b2", 100)
  for item in ["c1", "c2"] { queue.enqueue("cy", item, 100) }
  send_next(edit queue)

  // Bo's first item times out, so it's withdrawn. His next one takes its place.
  if queue.withdraw(receipt) is some(late) { Console.print("{late.item} timed out") }
  for _ in 0..2 { send_next(edit queue) }

  // Cy leaves, and gets back what was still waiting.
  for unsent in queue.close("cy") { Console.print("{unsent.item} was never sent") }
  while not queue.is_empty() { send_next(edit queue) }
}
```
```text
sent a1, and ann's lead is 50
b1 timed out
sent b2, and bo's lead is 50
sent a2, and ann's lead is 50
c1 was never sent
c2 was never sent
sent a3, and ann's lead is 0
```

The queue has no clock, so the sender can run at any speed, and it's up to you when an item times out. The ideal only works as you dequeue, or as it makes up for withdrawn items. demo/main.stet is another example.

`new` takes `:bounded` or `:exact`. The ideal is worked out in fractions, and `:bounded` rounds them very slightly once they get long. Use it for a sender that runs for a long time. `:exact` never rounds, and suits a simulation, a batch or a queue that often empties.

| Call | What it does |
|-|-|
| `enqueue(flow, item, size)` | Adds an item to a flow, which needn't be declared. The size is a whole number from 0 to 2^56, in any unit. |
| `dequeue()` | Returns the next `flow`, `item` and `size`, or none if nothing is waiting. Call it when the sender is ready. |
| `peek()` | Shows the same, without removing it. |
| `enqueue_with_receipt(flow, item, size)` | Does the same as `enqueue`, and returns a `Receipt` that names the item. |
| `withdraw(receipt)` | Takes that item back, and returns its `flow`, `item` and `size`. If it has already left, this returns none and changes nothing. |
| `withdraw_oldest(flow)`, `withdraw_newest(flow)` | Withdraw a flow's first or last waiting item, or return none if it has none. |
| `withdraw_all(flow)` | Withdraws all of a flow's items at one instant, and returns them oldest first. Its weight stays. |
| `close(flow)` | Does the same, and forgets the flow, including its weight. **Use it when a tenant leaves.** |
| `waiting_flows()` | Lists each flow that has items waiting, once, in no particular order. |
| `lead(flow)` | Returns a flow's lead. It's a `Fraction`, with `sign`, `compare` and `to_float`. |
| `set_weight(flow, weight)`, `weight(flow)` | Set or return a weight, which is a whole number from 1 to 2^63 - 1, and starts as 1. A change applies at once. |
| `count`, `is_empty()`, `waiting_count(flow)`, `waiting_size(flow)` | Say what's waiting. The queue has no capacity, so use these to set your own. |

A flow is *busy* while the ideal has work left for it, which is often for a while after its last item has been dequeued. It's *idle* once nothing is waiting in it and its lead is 0, and it *wakes* when it becomes busy. A flow earns no credit while it's empty. If it goes empty while it's ahead, it stays ahead until the ideal catches up.

A *turn* is an item's place in the order of sending. Withdrawing an item only costs its flow the work that the ideal does on it, whatever its size. If the ideal has done some, the flow *keeps* that turn for as long as it has other items waiting, so timeouts don't cost it its share.

## Traps
- **A size or a weight that's out of range panics.** Check one from outside with `Size.of(n)` or `Weight.of(n)`.
- **Changing busy flows' weights can leave other flows many items behind.** Changing an idle flow's weight does no harm. When a tenant leaves, `close` its flow, and don't set its weight back to 1.
- **Don't close the flow of a tenant that's staying.** It sheds its lead each time, and can take the others' share. A flow of size-10 items that's closed after each send gets all of 1,000 sends, while an equal flow's items of size 1,000 wait. Use `withdraw_all` instead.
- **To retry an item, enqueue the retry first, and then withdraw the old one.** A flow that's empty for even an instant loses its turn. Beside ten full flows, one that withdraws its only item and then enqueues the retry can get none of 1,100 sends. In the other order it gets its 100.
- **A low cap on waiting items can cost a flow its share,** even if it's never empty. The ideal can run out of its items while another flow's large item is being sent, and it earns nothing then. If two equal flows are topped up to ten items before each dequeue, one with size 100 and one with size 100,000, the first gets 2% of the size that's sent. A flow has to be able to hold more than the largest item, besides the one that it's about to send. So cap `waiting_size`, at more than twice the largest item. A cap on `waiting_count` has to allow as much, and 1,002 items would do there.
- **Items of size 0 can hold everyone up.** They keep their place in their flow and cost nothing, so a flow that always has one waiting can get every send. If each send has a fixed cost, add that to each size.
- **A stream of newcomers can starve a tenant that stays, and take a lot of memory.** Each new flow gets its own share, and a tenant whose item was really sent is kept until the ideal has finished that item. Say that one tenant has weight 10^6 and items of size 10^9. Before each dequeue a new one comes, with weight 1 and an item of size 100, and it's closed once that's sent. The newcomers rightly get every send, and pile up by one a round, for up to 10 million rounds until the large item's turn comes.
- **A queue can't tell another queue's receipt from its own.** It may withdraw an unrelated item for one.
- **A flow that keeps a turn has really had less than its lead says,** since a lead counts that turn as if it had been sent. With fixed weights, if a flow has had items waiting ever since it was last idle, what's really been dequeued for it since then is within three times the largest item's size of what the ideal has served it.
- **`:exact` can get slower and take more memory without limit,** if the queue is overloaded and never empties.

## What's proved
These hold for every call that returns.
- **No item is lost, repeated or reordered within its flow.** `enqueue` adds its item to the end of its flow, and `dequeue` takes the first item of one flow. Each withdrawal, including `close`, takes and returns just the items that it names. Nothing else changes what's waiting.
- **The sender is never left idle.** `dequeue` returns none only if nothing is waiting, and it returns the waiting item that `peek` showed.
- **No lead is further from 0 than the largest item's size,** whatever is withdrawn or closed. Once a busy flow's weight is changed, this isn't promised again until the queue has emptied. Once no item is waiting, every lead is 0.
- **The right item goes next.** It goes in its flow's first turn, which is the item's own unless the flow keeps turns. The ideal has started that turn. It has either finished it already, or will finish it no later than any other flow's first turn that it has started.
- **An empty flow earns no credit,** even by withdrawing. Its lead is never negative, and `enqueue` changes no flow's lead.
- **A receipt never matches another item.** Within one queue, each receipt is new, and names its item for as long as that waits. A withdrawal that finds no item changes nothing, except that `close` still resets its flow.
- **A closed flow's name starts afresh,** with nothing waiting, a weight of 1, a lead of 0 and no kept turns. If the flow was like that already, nothing changes. Its receipts then match nothing, and other flows' receipts match the same items as before.
- **The counts and weights are right.** `count`, `is_empty`, `waiting_count`, `waiting_size` and `waiting_flows` match what's waiting. Only `set_weight` and `close` change a weight, and only that of the flow that they're given.
- **The queue's own code can't panic,** apart from the checks below.

With `:bounded`, the rules on leads and on the next item hold to within its rounding, and which item goes next isn't proved from a change of a busy flow's weight until the queue has emptied. [More of what's proved](#more-of-whats-proved) has the exact limits, and what the proofs assume.

These are checked on every call, and each panics if it fails.
- A size or a weight is in range, and `Fraction.scale` is given a positive divisor.
- A factor that's cancelled from a fraction really divides it, and isn't 0, since the gcd in Stet's `big` library isn't proved.
- The counts of items, turns and closed flows, and the totals of sizes and of rounded weight, don't overflow.

## What's only tested
The queue is compared with a slow model that shares none of its code, on every item and every lead, including across withdrawals, closing and changes of weight. Nothing about speed or memory is proved.
- **A small lead doesn't prove that a flow which withdraws items really gets its share.** The bound of three items is tested against the model, and against a flow that never withdraws.
- What a withdrawal costs, which flows keep turns and how they use them are only tested. That's nearly all of [the rules for withdrawing](#the-rules-for-withdrawing), including how they move the leads, and that `:bounded` doesn't count rounding as work.
- Canceling a large item buys no burst, and clients who give up don't starve one that stays. The traps on closing, retries, caps, size 0 and newcomers have tests too.
- Of two items that the ideal finishes together the older goes first, and items that it has already finished go in the order that it finished them.
- After `close`, the other flows get the same turns and leads as after `withdraw_all`, and the name is treated just like one that was never used.
- No flow is ahead by more than its own largest item.
- `:bounded` rounds no sooner than it should, stays beside `:exact` until it settles a tie the other way, keeps its fractions within their limit, and picks the right item after a change of weight.
- Fractions are in their lowest terms, which `==` relies on, and they print and convert to floats correctly.
- Nothing is kept for an idle flow with the default weight, closed flows are forgotten, and tenants who give up don't pile up, whatever their sizes and weights. The queue's tables do keep the room that they've grown to.
- No call gets much slower with more busy flows.

`stet test --scripts` runs the tests and the example above. It leaves out slow/abandon_many.stet, which measures the memory over 2 million rounds, and slow/importer.sh, which checks that a program that adds the package doesn't have to prove it again.

## Reference
### The rules for withdrawing
A withdrawn item leaves every count and waiting size at once.
- **If the ideal has done no work on it, it's free,** and the flow's later items move up. That includes an item of size 0, one that the ideal has only this instant started, and one that's withdrawn straight after it was enqueued.
- **Otherwise it leaves a *gap*,** which is a turn with no item, and has the same age and place. The turns that have gone since the ideal started the item have *overtaken* it. The gap is trimmed at once to the fewest whole units with which it finishes no sooner than they do, and the flow's lead rises by that size.

**A flow keeps a gap's turn for as long as it has items waiting.** The ideal goes on serving the gap, and the turn is *worth* the whole units of work that it has done.
- When the gap would be the next to go, the flow's waiting items go instead, in order, for as long as some of that worth is left and they fit in the gap. So they take no more than that work, plus one item. That includes items that were enqueued afterwards. The turn that each would have had is treated as withdrawn, so it's either free or another gap.
- The gap is then *passed*. It's cut down to its worth, or to what its items took if that's more, and the ideal does that much work. Any fraction of a unit that it had also done counts towards the flow's next item.
- What's left of its worth is *saved* towards that item. If the ideal hasn't started the item, it only serves the rest of its size, so the item goes sooner, or leaves a smaller gap. Otherwise what's saved makes the flow's next turn that much larger.

**Once a flow has nothing waiting, it loses its gaps and what it has saved.**
- The ideal *drops* the gap that it's serving, so the flow's lead is 0. The work that it had done on the gap is a *debt* to the other flows.
- A debt is *repaid*, by the ideal's doing that much work, once no unfinished turn that overtook the item would finish after one that has been started and is waiting. Any sooner, and a heavy flow could fall many items behind. Debts that fall due together are added up and repaid in parts, each up to the size of their largest gap. A part counts as a turn, which finishes when the last of those that it waited for does.
- A gap isn't dropped if the ideal has finished it, or if items have gone in it that savings didn't cover. It's passed as soon as it would be the next to go, so a flow always pays for what's dequeued for it.

Gaps are passed and debts are repaid before a call returns, though `withdraw_all` passes none until all of its items have left. So the sender never waits for one or sees one, but a `dequeue`, a withdrawal or a `set_weight` that does either moves the leads. While there's a gap or a debt, the leads may add up to more than 0.

### Receipts
A receipt never matches a later item of the queue that gave it, even once that has emptied. It can be copied, compared and used as a key, and dropping it costs nothing. It's a flow and a count of the items that were enqueued before, so one from another queue withdraws whichever waiting item has the same two, or returns none if there isn't one. A copy of a queue accepts the receipts that were given before it was made.

### Closing and memory
You can call `close` at any time, and there's nothing to tidy up afterwards. You can set the name's weight or enqueue under it straight away.

Other flows see just what they would after `withdraw_all`. If the closed flow was ahead or leaves a gap that isn't dropped, the ideal finishes that work at the flow's old weight, apart from whoever has the name next. So closing isn't a change of weight, and the bounds on the leads still hold. Until that work is done, the leads that you can see may add up to less than 0.

The queue forgets a closed flow by itself, soon after the ideal has finished that work, or as soon as nothing is waiting. So with `:bounded`, memory doesn't keep growing as tenants come and leave, by timeout or by closing, even if the queue never empties. It may level off at a height that depends on the sizes and weights, as in the trap about newcomers. Together those tenants are only ahead by what the waiting items and the debts are behind.

### Rounding
The ideal's fractions get longer while flows keep waking, changing weight or giving up, and the queue never empties. `:bounded` gives the same answers as `:exact` until a denominator passes 256 bits. A flow's waking, its change of weight or the dropping of its gap then counts from slightly earlier, which moves its lead by less than 2^-128 of a unit for each unit of weight that came or went. That can settle a tie the other way, including whether a gap has one more whole unit, and the two then go on in different orders. Rounding alone doesn't stop an item from being free.

No denominator grows past 768 bits for each busy flow and each dropped gap that's still owed, however long the queue is busy.

### More of what's proved
The main claims are in fairqueue.stet, and spec/fairqueue.stet defines their terms.
- `set_weight` changes no flow's lead, unless it passes a gap or repays a debt.
- When an item is dequeued for a flow that doesn't keep turns, the ideal does as much work as the item's size. Each gap that's then passed takes its size off what the ideal has left, as work or by being cut, and each repayment takes off as much as it repays. The ideal shares its work by weight among the busy flows, including any closed ones that it's still serving. That isn't proved of a flow whose own gap is passed in that call.
- `lead` is exactly what the ideal has left to do for a flow, less what's waiting in it, plus any part of its first item that savings have already paid for.
- Only `close` makes a busy flow's name stand for a new flow.
- Flows only start to keep turns when a single item is withdrawn, and an empty flow keeps none.
- A gap is only made by withdrawing or closing, or by dequeuing for a flow that keeps turns. Once no item is waiting, no gap or debt is left.
- With `:bounded`, `enqueue` may move each lead by less than 2^-128 of a unit for each unit of the flow's weight, and `set_weight` by less than that for each unit of the change. The bound on a lead, and what counts as started or finished, are looser by 2^-128 for each unit of the total weight of the flows that are busy or have left a debt.
- A fraction's `add`, `sub`, `scale`, `compare` and `sign` are exact. So is the arithmetic on the ideal's times, apart from `:bounded`'s rounding.
- The loops that finish the ideal's items, pass its gaps and repay its debts always end. `stet add` still counts four loops as ones that may not end, since it doesn't run the proofs.

The proofs are checked for the types of flow and item in proved.stet, and for the calls that the demo and the benchmark make. They assume the claims of Stet's `big`, `sorted` and standard libraries, and don't show that `big` always returns. Your own build doesn't repeat them, unless one of your claims or `must` lines relies on them.

### Timings
These were measured by hand, in optimized builds. `enqueue`, `dequeue` and `set_weight` take an amortized O(log busy flows) steps of arithmetic. These are bench/main.stet's times for one `enqueue` and one `dequeue`, in a queue that never empties.

| Load | `:bounded` | `:exact` |
|-|-|-|
| 10,000 flows that are always busy | 2 µs | 2 µs |
| 100 flows that keep waking | 4 µs, over a million items | 2 µs over the first 1,000 items, and 660 µs over 30,000 |

A withdrawal takes an amortized O(log waiting items) steps, and each gap that's passed or debt that's repaid takes a little longer than a `dequeue`. A `dequeue` in a kept turn takes as long as withdrawing its item would. These are test/withdraw_many.stet's slowest times for withdrawing 500,000 items by receipt.

| Order | From 1 flow | From 10,000 flows |
|-|-|-|
| Random | 1 s | 1 s |
| Oldest first | 2 s | 2.5 s |

In test/time_out_many.stet, 500,000 timeouts across 10,000 flows take up to 8 s with the sender running, and 2 s with it stalled. In test/shed_many.stet, a million arrivals that are taken straight back from 100,000 busy flows take 5 s. Those include the enqueues and dequeues.

`close` takes as long as `withdraw_all`, plus an amortized O(1) steps. In test/close_many.stet, that's 0.6 s for 100,000 busy flows of five items each, where `withdraw_all` takes 0.5 s.
