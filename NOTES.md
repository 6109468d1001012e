# Notes

## Open questions
- **An exact ideal can't have a bounded cost.** While flows keep waking and the queue never empties, its fractions grow without limit, and so does the time for each call. So the caller has to choose: `:exact` is the spec to the letter, and `:bounded` rounds the time at which a flow wakes or changes its weight, once a denominator passes 256 bits. Should one of them be the default?
- **`:bounded`'s limit grows with the number of busy flows.** Fractions get long if many flows trade weight with each other and some of them then go idle. With 2,000 flows that took an item from 3 µs to 130 µs. Rounding once the common denominator of a whole busy stretch passes 256 bits would give a fixed limit, but would round in runs that are exact today. Is that wanted?
- **"With fixed weights" suggests that weights can change.** They can, and a new weight applies at once, even to items that are waiting. The flow keeps its lead. Rule 4 isn't promised from a change until the queue has emptied. If 100 flows each have their weight cut from 100 to 1 as their last item leaves, a flow whose weight never changed falls 22 largest items behind. Should a new weight wait until its flow is idle instead? That would keep rule 4, but a flow that's always busy would never get it.
- **The spec gives no clock.** Here time is the total size that has been released, so the sender may run at any speed. Releasing an item lets the ideal do that much work at once, and an item that's enqueued while another is being sent counts as arriving when that send ends.

## Rules that always hold
1. Every item that I enqueue comes out once, and after the items that I put in the same flow before it.
2. The sender is never left idle while an item is waiting.
3. The item that comes out is, of those that the ideal has started, the one that it finishes first.
4. With fixed weights, my flow is never ahead of or behind the ideal by more than the largest item's size.
5. My flow earns no credit while it's empty.
6. The lead that I'm shown is exactly what was released for my flow, less what the ideal has served it.

With `:bounded`, rules 3 to 6 hold to within its rounding.

## Other rules
- Of two items that the ideal finishes together, the one that was enqueued first is released first.
- An item counts as started from the instant that the ideal finishes the one before it in its flow.
- A flow that goes empty while it's ahead stays ahead until the ideal catches up, so pausing doesn't clear its lead.
- "The largest item" in rule 4 is the largest that has been enqueued in any flow, even if it has since been released.
- An item of size 0 keeps its place in its flow and costs nothing. A flow that always has one waiting can hold up all the others, so if every send has a fixed cost, the caller should add that to each size.
- An item can't be withdrawn once it's enqueued.
