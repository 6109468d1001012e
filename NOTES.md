# Notes

## Rules that always hold
1. Every item that I enqueue comes out exactly once, dequeued or withdrawn. A flow's dequeued items keep their order, and a peek shows what the next dequeue gives.
2. The sender is never left idle while an item is waiting, and it never waits for a gap or is shown one.
3. Of the items and gaps that the ideal has started, the next turn goes to the one that it finishes first. The item that's dequeued is the first of that flow.
4. With fixed weights, whatever anyone withdraws, my lead is within the largest item's size.
5. With fixed weights, if my flow has had items waiting ever since it was last idle, what's really been dequeued for it since then is within three times the largest item's size of what the ideal has served it, whatever anyone withdraws.
6. My flow earns no credit while it's empty, and keeps no turn then: an empty flow's lead is never negative.
7. The lead that I'm shown is exactly what was dequeued for my flow, plus the turns that it's keeping or has lost, less what the ideal has served it. A gap counts for what it's been cut down to, and a dropped one for the work that was done on it.
8. A receipt never matches another item of the queue that gave it.
9. Once no item is waiting, no gap or debt is left and every lead is 0.
10. Closing my flow returns exactly the items that were waiting in it, in order. Every other flow keeps its items, receipts and weight.
11. A name that has been closed starts afresh, with a weight of 1 and a lead of 0, and its old receipts match nothing.
12. With `:bounded`, memory doesn't keep growing as tenants come and leave, by timeout or by closing, whatever their sizes and weights. It may level off at a height that depends on the sizes and weights, since a tenant whose item was really sent is kept until the ideal finishes that item.
13. A withdrawal costs my flow no more than the work that the ideal does on the item, and I always pay for what's really dequeued for me.
14. A turn that I keep is never worth more than that work, rounded up, plus one item that goes in it.

With `:bounded`, rules 3 to 7 hold to within its rounding. In those rules, closing is a way of withdrawing and not a change of weight, and a name that's used again is a new flow.

## Other rules
- Of two items that the ideal finishes together, the one that was enqueued first is released first. That includes an item of size 0 that moves up when the one before it is withdrawn.
- An item counts as started from the instant that the ideal finishes the one before it in its flow.
- An item that's enqueued while another is being sent counts as arriving when that send ends. If that send is in a kept turn that hasn't been passed, it counts as arriving before that turn.
- A flow that goes empty while it's ahead stays ahead until the ideal catches up, so pausing doesn't clear its lead. Only closing it does.
- If the ideal still has work left for a flow that's closed, it does that work at the flow's old weight. So the others see just what they would after `withdraw_all`.
- "The largest item" in rules 4 and 5 is the largest that has been enqueued in any flow, even if it has since been dequeued or withdrawn, or its flow has been closed.
- An item of size 0 keeps its place in its flow and costs nothing. A flow that always has one waiting can hold up all the others, so if every send has a fixed cost, the caller should add that to each size.
- When all of a flow's items are withdrawn, no gap is passed until they've all left.
- Passing a gap that's worth nothing, or repaying a debt of nothing, still counts as a turn. So an item that the ideal had started by then leaves a gap, even if no work has been done on it.
- With `:bounded`, an item is free to withdraw if no turn with a size has gone since the ideal started it, and the work on it is no more than all of the rounding since no flow was last busy could explain. That's 2^-128 of a unit for each unit of weight that came or went at a rounded time.
