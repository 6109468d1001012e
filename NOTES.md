# Notes
README.md defines the terms.

## Rules that always hold
1. Every item that I enqueue comes out exactly once, dequeued or withdrawn. A flow's dequeued items keep their order, and a peek shows what the next dequeue gives.
2. The sender is never left idle while an item is waiting, and it never waits for a gap or is shown one.
3. Of the items and gaps that the ideal has started, the next turn goes to the one that it finishes first. The item that's dequeued is the first of that flow.
4. With fixed weights, whatever anyone withdraws, my lead is within the largest item's size. If my flow has had items waiting ever since it was last idle, what's really been dequeued for it since then is within three times that size of what the ideal has served it.
5. My flow earns no credit while it's empty, and keeps no turn then: an empty flow's lead is never negative.
6. The lead that I'm shown is exactly what was dequeued for my flow, plus the turns that it's keeping or has lost, less what the ideal has served it. A gap counts for what it's been cut down to, and a dropped one for the work that was done on it.
7. A receipt never matches another item of the queue that gave it.
8. Once no item is waiting, no gap or debt is left and every lead is 0.
9. A withdrawal costs my flow no more than the work that the ideal does on the item. The turn that I keep is never worth more than that work, rounded up, plus one item that goes in it, and I always pay for what's really dequeued for me.
10. Closing my flow returns exactly the items that were waiting in it, in order. To every other flow it's the same as `withdraw_all`, and not a change of weight. My name starts afresh as a new flow, with a weight of 1, a lead of 0 and no receipt that matches.
11. With `:bounded`, memory doesn't keep growing as tenants come and leave, by timeout or by closing, whatever their sizes and weights. It may level off at a height that depends on the sizes and weights, since a tenant whose item was really sent is kept until the ideal finishes that item.

With `:bounded`, rules 3 to 6 hold to within its rounding.

## Other rules
- An item counts as started from the instant that the ideal finishes the one before it in its flow. So an item of size 0 finishes as soon as it moves up after a withdrawal, and goes by its age among those that finish at that instant.
- An item that's enqueued while another is being sent counts as arriving when that send ends. If that send is in a kept turn that hasn't been passed, it counts as arriving before that turn.
- Passing a gap that's worth nothing, or repaying a debt of nothing, still counts as a turn. So an item that the ideal had started by then leaves a gap, even if no work has been done on it.
- With `:bounded`, an item is free to withdraw if no turn with a size has gone since the ideal started it, and the work on it is no more than all of the rounding since no flow was last busy could explain. That's 2^-128 of a unit for each unit of weight that came or went at a rounded time.
