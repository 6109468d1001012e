# Notes

## Open questions
- **How much work is "rounding alone"?** A `:bounded` queue can't know what an exact one would have done. So an item is free if no work has been sent since the ideal started it, and the work on it is no more than all of the rounding since no flow was last busy could explain. That's 2^-128 of a unit for each unit of weight that came or went at a rounded time. Real work that's as small as that is forgiven too. Is that what's meant?

## Rules that always hold
1. Every item that I enqueue comes out exactly once, dequeued or withdrawn. A flow's dequeued items keep their order.
2. The sender is never left idle while an item is waiting, and it never waits for a gap or is shown one.
3. The item that's dequeued is, of those that the ideal has started, the one that it finishes first.
4. With fixed weights, whatever anyone withdraws, my flow is never ahead of or behind the ideal by more than the largest item's size.
5. My flow earns no credit while it's empty, or by withdrawing: an empty flow's lead is never negative.
6. The lead that I'm shown is exactly what was dequeued for my flow or left a gap in it, less what the ideal has served it.
7. A receipt never matches another item of the queue that gave it.
8. Once no item is waiting, no gap is left and every lead is 0.

With `:bounded`, rules 3 to 6 hold to within its rounding.

## Other rules
- Of two items that the ideal finishes together, the one that was enqueued first is released first. That includes an item of size 0 that moves up when the one before it is withdrawn.
- An item counts as started from the instant that the ideal finishes the one before it in its flow.
- An item that's enqueued while another is being sent counts as arriving when that send ends.
- A flow that goes empty while it's ahead stays ahead until the ideal catches up, so pausing doesn't clear its lead.
- "The largest item" in rule 4 is the largest that has been enqueued in any flow, even if it has since been dequeued or withdrawn.
- An item of size 0 keeps its place in its flow and costs nothing. A flow that always has one waiting can hold up all the others, so if every send has a fixed cost, the caller should add that to each size.
- When all of a flow's items are withdrawn, no gap is passed until they've all left.
