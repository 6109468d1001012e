# fairqueue
A weighted fair queue for items of unequal size, for tenants that share one sender. A heavy tenant gets its share spread out, and not in one long burst.

The queue tracks an imaginary fluid server, the *ideal*, which serves all busy flows at once in proportion to their weights. Of the items that the ideal has started, it releases the one that the ideal would finish first. This is worst-case fair weighted fair queueing (WF²Q). With fixed weights, no flow gets ahead of or behind the ideal by more than the largest item's size, or three times that if it withdraws items but always has others waiting. A flow's items keep their order, and it earns no credit while it's empty.

## Using it
Add the package to your program with `stet add DIR acme/fairqueue`, where DIR is this folder.

```stet
import acme/fairqueue { FairQueue }

fn main() {
  var queue = FairQueue<Text, Text>.new(:bounded)  // The types of a flow's name and of an item.
  queue.set_weight("ann", 2)
  queue.enqueue("ann", "a1", 100)
  queue.enqueue("ann", "a2", 100)
  queue.enqueue("bo", "b1", 100)
  while queue.dequeue() is some(next) {
    Console.print("sent {next.item}, and ann's lead is {queue.lead("ann")}")
  }
}
```
```text
sent a1, and ann's lead is 100/3
sent b1, and ann's lead is -100/3
sent a2, and ann's lead is 0
```

| Call | What it does |
|-|-|
| `enqueue(flow, item, size)` | Adds an item to a flow, which needn't be declared. The size is a whole number from 0 to 2^56, in any unit. |
| `dequeue()` | Returns the next `flow`, `item` and `size`, or none if nothing is waiting. Call it when the sender is ready. |
| `peek()` | Shows the same, without removing it. |
| `enqueue_with_receipt(flow, item, size)` | Does the same as `enqueue`, and returns a `Receipt`. |
| `withdraw(receipt)` | Removes that item and returns its `flow`, `item` and `size`. If it has already left, this returns none and changes nothing. |
| `withdraw_oldest(flow)`, `withdraw_newest(flow)` | Withdraw a flow's first or last waiting item, or return none if it has none. |
| `withdraw_all(flow)` | Withdraws all of a flow's items at one instant, and returns them oldest first. Its weight stays. |
| `close(flow)` | Does the same, and forgets the flow, including its weight. **Use it when a tenant leaves.** |
| `waiting_flows()` | Lists each flow that has items waiting, once, in no particular order. |
| `lead(flow)` | Says how far a flow is ahead of the ideal, or behind it if that's negative. It's a `Fraction`, with `sign`, `compare` and `to_float`. |
| `set_weight(flow, weight)`, `weight(flow)` | A weight is a whole number from 1 to 2^63 - 1, and starts as 1. A change applies at once. |
| `count`, `is_empty()`, `waiting_count(flow)`, `waiting_size(flow)` | Say what's waiting. The queue has no capacity, so use these to set your own, but see below. |

A size or a weight that's out of range panics, so check one from outside with `Size.of(n)` or `Weight.of(n)`. There's no clock: the ideal only works as you dequeue, or as it makes up for withdrawn items, so the sender can run at any speed. demo/main.stet is a longer example.

A flow is *busy* while the ideal has work left for it, which is often for a while after its last item has been dequeued. It's *idle* once nothing is waiting in it and its lead is 0. Changing an idle flow's weight does no harm, but **changing busy flows' weights can leave other flows many items behind.** So when a tenant leaves, `close` its flow, and don't set its weight back to 1.

**A low cap on waiting items can cost a flow its share,** even if it's never empty. The ideal can run out of its items while another flow's large item is being sent, and it earns nothing then. If two equal flows are topped up to ten items before each dequeue, one with size 100 and one with size 100,000, the first gets 2% of the size that's sent. To keep its share, a flow has to be able to hold more than the largest item of any flow, besides the one that it's about to send. So cap `waiting_size`, at more than twice the largest item. A cap on `waiting_count` has to allow as much, and 1,002 items would do there.

## Withdrawing
A withdrawn item leaves every count and waiting size at once. It only costs its flow the work that the ideal does on it, whatever its size.
- **If the ideal has done no work on it, it's free,** and the flow's later items move up. That includes an item of size 0, one that the ideal has only this instant started, and one that's withdrawn straight after it was enqueued.
- **Otherwise it leaves a *gap*** with the same age and place. The turns that have gone since the ideal started the item have *overtaken* it. The gap is trimmed at once to the fewest whole units with which it finishes no sooner than they do, and the flow's lead rises by that size.

**A flow keeps a gap's turn for as long as it has items waiting,** so timeouts don't cost it its share. The ideal goes on serving the gap, and the turn is *worth* the whole units of work that it has done.
- When the gap would be the next to go, the flow's waiting items go instead, in order, for as long as some of that worth is left and they fit in the gap. So they take no more than that work, plus one item. That includes items that were enqueued afterwards. The turn that each would have had is treated as withdrawn, so it's either free or another gap.
- The gap is then *passed*. It's cut down to its worth, or to what its items took if that's more, and the ideal does that much work. Any fraction of a unit that it had also done counts towards the flow's next item.
- What's left of its worth is saved towards that item. If the ideal hasn't started the item, it only serves the rest of its size, so the item goes sooner, or leaves a smaller gap. Otherwise what's saved makes the flow's next turn that much larger.

**Once a flow has nothing waiting, it loses its gaps and what it has saved.**
- The ideal *drops* the gap that it's serving, so the flow's lead is 0. The work that it had done on the gap is a *debt* to the other flows.
- A debt is repaid, by the ideal's doing that much work, once no unfinished turn that overtook the item would finish after one that has been started and is waiting. Any sooner, and a heavy flow could fall many items behind. Debts that fall due together are added up and repaid in parts, each up to the size of their largest gap. A part counts as a turn, which finishes when the last of those that it waited for does.
- A gap isn't dropped if the ideal has finished it, or if items have gone in it that savings didn't cover. It's passed as soon as it would be the next to go, so a flow always pays for what's dequeued for it.

A lead counts a turn that's being kept as if it had been sent, so a flow with one has really had less than its lead says. With fixed weights, if a flow has had items waiting ever since it was last idle, what's really been dequeued for it since then is within three times the largest item's size of what the ideal has served it.

Gaps are passed and debts are repaid before a call returns. So the sender never waits for one or sees one, but a `dequeue`, a withdrawal or a `set_weight` that does either moves the leads. While there's a gap or a debt, the leads may add up to more than 0.

**To retry an item, enqueue the retry first, and then withdraw the old one.** A flow that's empty for even an instant loses its turn. Beside ten full flows, one that withdraws its only item and then enqueues the retry can get none of 1,100 sends. In the other order it gets its 100.

A receipt never matches a later item of the queue that gave it, even once that has emptied. It can be copied, compared and used as a key, and dropping it costs nothing. **A queue can't tell another queue's receipt from its own.** A receipt is a flow and a count of the items that were enqueued before, so one from another queue withdraws whichever waiting item has the same two, or returns none if there isn't one. A copy of a queue accepts the receipts that were given before it was made.

## When a tenant leaves
Call `close(flow)`. It withdraws all of the flow's items at one instant, and returns them oldest first. You can call it at any time, and there's nothing to tidy up afterwards.
- **The name starts afresh at once.** Its weight is 1, its lead is 0 and its old receipts match nothing. You can set its weight or enqueue under it straight away.
- **Other flows see just what they would after `withdraw_all`.** If the closed flow was ahead or leaves a gap that isn't dropped, the ideal finishes that work at the flow's old weight, apart from whoever has the name next. So closing isn't a change of weight, and the bounds on the leads still hold. Until that work is done, the leads that you can see may add up to less than 0.
- **Don't close the flow of a tenant that's staying.** It would shed its lead each time, and could get more than its share. Use `withdraw_all` for that.

The queue forgets a closed flow by itself, soon after the ideal has finished that work, or as soon as nothing is waiting. So memory doesn't keep growing as tenants come and leave, by timeout or by closing, even if the queue never empties. Two things can still take a lot of it:
- `:exact`'s fractions can get longer, as the next section says.
- A tenant whose item was really sent is kept until the ideal has finished that item. So while a very large item waits, many tenants with small ones can be sent ahead of it, and pile up until its turn comes. Together they're only ahead by what the waiting items and the debts are behind. Say that one tenant has weight 10^6 and items of size 10^9. Before each dequeue a new one comes, with weight 1 and an item of size 100, and it's closed once that's sent. The newcomers rightly go first, so they pile up by one a round, for up to 10 million rounds.

## `:exact` or `:bounded`
The ideal is worked out in exact fractions. They get longer while flows keep waking (or changing weight, or giving up) and the queue never empties, so `new` asks what to do about that.
- `:exact` never rounds. It suits a simulation, a batch, or a queue that often empties. Under lasting overload it can get slower without limit.
- `:bounded` gives the same answers until a denominator passes 256 bits. A flow's waking, its change of weight or the dropping of its gap then counts from slightly earlier, which moves its lead by less than 2^-128 of a unit for each unit of weight that came or went. That can settle a tie the other way, including whether a gap has one more whole unit, and the two then go on in different orders. No denominator grows past 768 bits for each busy flow and each dropped gap that's still owed, however long the queue is busy, so it suits a sender that runs for a long time. Rounding alone doesn't stop an item from being free.

`enqueue`, `dequeue` and `set_weight` take an amortized O(log busy flows) steps of arithmetic. These are bench/main.stet's times for one `enqueue` and one `dequeue`, in a queue that never empties.

| Load | `:bounded` | `:exact` |
|-|-|-|
| 10,000 flows that are always busy | 2 µs | 2 µs |
| 100 flows that keep waking | 4 µs, over a million items | 2 µs over the first 1,000 items, and 660 µs over 30,000 |

A withdrawal takes an amortized O(log waiting items) steps, and each gap that's passed or debt that's repaid takes a little longer than a `dequeue`. A `dequeue` in a kept turn takes as long as withdrawing its item would. These are test/withdraw_many.stet's slowest times for withdrawing 500,000 items by receipt.

| Order | From 1 flow | From 10,000 flows |
|-|-|-|
| Random | 1 s | 1 s |
| Oldest first | 2 s | 2.5 s |

In test/time_out_many.stet, 500,000 timeouts across 10,000 flows take up to 8 s with the sender running, and 2 s with it stalled. In test/shed_many.stet, a million arrivals that are taken straight back from 100,000 busy flows take 5 s. Those include the enqueues and dequeues.

`close` takes as long as `withdraw_all`, plus an amortized O(1) steps. In test/close_many.stet, that's 0.6 s for 100,000 busy flows of five items each, where `withdraw_all` takes 0.5 s.

## What's proved
These hold for every call that returns. Nothing about speed or memory is proved. The main claims are in fairqueue.stet, and spec/fairqueue.stet defines their terms.

**Items**
- No item is lost, repeated or reordered within its flow. `enqueue` adds its item to the end of its flow, and `dequeue` takes the first item of one flow. Each withdrawal, including `close`, takes and returns just the items that it names. Nothing else changes what's waiting.
- A withdrawal that finds no item changes nothing, except that `close` still resets its flow.
- Within one queue, each receipt is new, names its item for as long as that waits, and never matches another.
- `dequeue` returns none only if nothing is waiting, and it returns the item that `peek` showed. That's a waiting item, and never a gap.
- `count`, `is_empty`, `waiting_count`, `waiting_size` and `waiting_flows` match what's waiting.
- Only `set_weight` and `close` change a weight, and only that of the flow that they're given.
- `close` leaves its flow with nothing waiting, a weight of 1, a lead of 0 and no kept turns. If the flow was like that already, nothing changes. The flow's receipts then match nothing, and other flows' receipts match the same items as before.

**Fairness**

These rules are about leads and *turns*. A turn is an item's or a gap's place in the order of sending. A lead counts a gap as if it had been sent, so **a small lead doesn't prove that a flow which withdraws items really gets its share.** That's only tested, as are what a withdrawal costs, which flows keep turns and how they use them.
- No flow's lead is further from 0 than the size of the largest item that has been enqueued, whatever is withdrawn or closed. Once a busy flow's weight is changed, this isn't promised again until the queue has emptied.
- The next item goes in its flow's first turn, which is the item's own unless the flow keeps turns. The ideal has started that turn. It has either finished it already, or will finish it no later than any other flow's first turn that it has started.
- An empty flow earns no credit, even by withdrawing: its lead is never negative, and `enqueue` changes no flow's lead. Nor does `set_weight`, unless it passes a gap or repays a debt.
- When an item is dequeued for a flow that doesn't keep turns, the ideal does as much work as the item's size. Each gap that's then passed takes its size off what the ideal has left, as work or by being cut, and each repayment takes off as much as it repays. The ideal shares its work by weight among the busy flows, including any closed ones that it's still serving. That isn't proved of a flow whose own gap is passed in that call.
- `lead` is exactly what the ideal has left to do for a flow, less what's waiting in it, plus any part of its first item that saved turns have already paid for.
- Only `close` makes a busy flow's name stand for a new flow.
- Flows only start to keep turns when a single item is withdrawn, and an empty flow keeps none.
- A gap is only made by withdrawing or closing, or by dequeuing for a flow that keeps turns. Once no item is waiting, no gap or debt is left and every lead is 0.

With `:bounded`, the ideal rounds, so these rules are a little looser:
- `enqueue` may move each lead by less than 2^-128 of a unit for each unit of the flow's weight, and `set_weight` by less than that for each unit of the change.
- The bound on a lead, and what counts as started or finished, are looser by 2^-128 for each unit of the total weight of the flows that are busy or have left a debt.
- Once a busy flow's weight is changed, which item goes next isn't proved until the queue has emptied. With `:exact`, it always is.

**Arithmetic and panics**
- A fraction's `add`, `sub`, `scale`, `compare` and `sign` are exact. So is the arithmetic on the ideal's times, apart from `:bounded`'s rounding. `==` on fractions relies on their being in lowest terms, which is only tested.
- The queue's own code can't panic, except as the next section says, and the loops that finish the ideal's items, pass its gaps and repay its debts always end.

The proofs are checked for the types of flow and item in proved.stet, and for the calls that the demo and the benchmark make. They assume the claims of Stet's `big`, `sorted` and standard libraries, and don't show that `big` always returns. Your own build doesn't repeat them, unless one of your claims or `must` lines relies on them.

## What's checked on every call
Each of these panics if it fails.
- A size or a weight is in range, and `Fraction.scale` is given a positive divisor.
- A factor that's cancelled from a fraction really divides it, and isn't 0, since `big`'s gcd isn't proved.
- The counts of items, sends and closed flows, and the totals of sizes and of rounded weight, don't overflow.

`stet add` also counts four loops as ones that may not end, since it doesn't run the proofs.

## What's only tested
- That what's really dequeued for a flow with items waiting stays within three items of what the ideal serves it. It's measured against the slow model below, and against a flow that never withdraws.
- How kept turns are used: just when a flow starts to keep them, which gaps are kept, what they're worth, which items go in them, what's saved, and how much work the ideal does when such a flow's item is dequeued.
- That canceling a large item buys no burst, that clients who give up don't starve one that stays, and the advice on caps and retries.
- What a withdrawal costs: which items are free and which leave a gap, how far that's trimmed, which gaps are dropped, when debts are repaid, and where the leads stand after a withdrawal or a `set_weight` has passed a gap or repaid a debt. That includes `:bounded`'s not counting rounding as work.
- That of two items which finish together the older goes first, and that items which the ideal has already finished go in the order that it finished them. The queue is compared with a slow model that shares none of its code, on every item and every lead, including across withdrawals, closing and changes of weight.
- That after `close` the other flows get the same turns and leads as after `withdraw_all`, and that the name is then treated just like one that was never used.
- Which item goes next in a `:bounded` queue after a change of weight.
- That `:bounded` doesn't round before 256 bits, stays beside `:exact` until it settles a tie the other way, and keeps its fractions within their limit.
- That no flow is ahead by more than its own largest item.
- That fractions are in their lowest terms, and how they print and convert to floats.
- That nothing is kept for an idle flow with the default weight, that closed flows are forgotten, and that tenants who give up don't pile up, whatever their sizes and weights, though the queue's tables keep the room that they've grown to. slow/abandon_many.stet measures the memory over 2 million rounds, and `stet test --scripts` doesn't run it.
- That no call gets much slower with more busy flows. The times above were measured by hand.
- That a program which adds the package doesn't have to prove it again. That's slow/importer.sh, which `stet test --scripts` doesn't run.
