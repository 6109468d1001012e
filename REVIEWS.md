# Reviews

## 2027-01-07, at b82549e
Two bugs, in memory and in speed. I found no wrong answer, lost item or panic.

### Bugs
**1. Closed tenants pile up in memory under a load that neither of README.md's exceptions covers.**
- *Input.* In a `:bounded` queue of Ints, give flow 0 a weight of 10^9 and two items of size 100. Give it another whenever one is dequeued. Then, for n = 1, 2, 3 and so on: `set_weight(n, 2)`, enqueue one item of size 100 for n, `dequeue()` once, and `close(n)`. At most three items are ever waiting.
- *Right answer.* Memory stays flat, as the ticket and rule 12 of NOTES.md say. The only exception for `:bounded` is when newcomers get every send and the ideal all but stalls. Here they get none, and the tenant that stays gets them all.
- *What it did.* Memory grew by about 450 bytes for each closed tenant, to 1.85 GB after 4 million. It also grows if every tenant sends something, or if flow 0 has the default weight and the others' items are large:

| Flow 0's weight | Its items' size | Each newcomer's items | 200,000 tenants | 2 million |
|-|-|-|-|-|
| 1 | 100 | 100 | 13 MB | 13 MB |
| 10^9 | 100 | 100 | 105 MB | 906 MB |
| 10^9 | 100 | 0, which is sent, and 100, with two dequeues a round | 100 MB | 855 MB |
| 1 | 100 | 10^9 | 80 MB | 743 MB |
| 1,000 | 1,000 | 10^6 | 80 MB | 264 MB |

**2. Closing or timing out many flows takes minutes if nothing has been dequeued since their items came.**
- *Input.* In a `:bounded` queue, enqueue five items of sizes 1,000 to 1,499 for each of the flows "tenant 0" to "tenant 299999". Dequeue nothing, as when the sender is down. Then `close` each flow in that order.
- *Right answer.* About a second. The same closes take 0.6 s if one small item of another flow is dequeued first, and README.md gives 0.2 s for 100,000 busy flows.
- *What it did.* It took 123 s. It takes 55 s for 200,000 flows and 12 s for 100,000, or 19 s if their names are 36 bytes long.
- Timeouts do the same. Withdrawing 500,000 items by receipt, oldest first, takes 123 s from 100,000 flows and 8 s from 10,000. README.md does mention a search of the busy flows, at 1 or 2 ns for each, but nothing there warns of minutes.

### Known gaps, for the owner to decide
Each is in README.md or NOTES.md, and I saw each happen.
- **A tenant with one request at a time can be starved by its own timeouts.** Ten flows always have items waiting, and an eleventh has one. All weights are 1 and all sizes 100. If the eleventh withdraws its item after waiting 3, 5, 8 or 10 sends, and then enqueues the retry, it gets 0 of 11,000 sends. If it enqueues the retry first, it gets its 1,000. The flow is empty for an instant, so it loses its turn.
- **Newcomers can starve a tenant that stays.** In the example at the top of NOTES.md, that tenant got none of 200,000 sends.
- **Closing and reusing a name takes the other flows' share.** A flow of size-10 items that's closed after each send got all of 1,000 sends, while an equal flow's items of size 1,000 waited.
- **Items of size 0 can hold everyone up.** One before each dequeue kept another flow's item of size 1 waiting for all of 10,000 sends.
- **Lowering busy flows' weights can leave a flow far behind.** I saw a lead of -235 with items of size 10.
- **Another queue's receipt withdraws an unrelated item,** if the flow and the count match.
- **`:exact` slows down under lasting overload.** With 100 flows that keep waking, 10,000 items took 0.8 s and 30,000 took 19 s. `:bounded` took 0.1 s.

### What else I tried
- I wrote a model in exact fractions, and compared every answer and lead with it over 3,000 random runs of 400 calls. They used every way of withdrawing, closing and reusing names, changes of weight, many ties, sizes from 0 to 2^56 and weights up to 2^63 - 1. `:exact` always agreed. `:bounded` agreed to within its rounding, except in 11 runs that parted at a tie after it had rounded, as README.md allows.
- In those runs, what was really dequeued for a flow with items waiting stayed within two of the largest items of what the ideal served it. The rule allows three.
- From a program that adds the package, I tried README.md's example, an empty name, a receipt as a key and in a copy of the queue, and the limits of `Size.of` and `Weight.of`.

## 2027-01-07, at a7a3be9
This looked where the review above didn't. Its two bugs are still open, and ordinary loads reach further forms of both. I found no wrong answer, lost item or panic.

### Bugs
**1. Timeouts alone make memory grow without end, with default weights, ordinary sizes and no `close`.**
- *Input.* In a `:bounded` queue of Ints, for n = 0, 1, 2 and so on: enqueue one item for flow n with a receipt, of a random size from 64 to 1,500. On every tenth round, `dequeue()`. Then `withdraw` the receipt from 100 rounds ago. That's an overloaded sender with a flow for each client, and at most 100 items are ever waiting.
- *Right answer.* Memory stays flat. The ticket for withdrawing says that "enqueuing and withdrawing without end doesn't make memory grow", the one for timeouts repeats it, and README.md lists it as tested. Neither ticket has an exception. README.md and NOTES.md do describe a load like this, but only for `close` and `withdraw_all`.
- *What it did.* Memory grew by about 400 bytes a client, to 1.96 GB after 5 million. When I added a flow that always has ten items of size 782 waiting, it got 1 of 200,000 sends.

| Change to the input | 200,000 rounds | 2 million |
|-|-|-|
| None | 83 MB | 785 MB |
| A dequeue on every fifth round | 77 MB | 669 MB |
| A dequeue on every third round | | 13 MB |
| 10,000 names, used in rotation | | 13 MB |

**2. Shedding load takes minutes when many flows are busy, even with the sender running.** The review above only saw withdrawals this slow while nothing had been dequeued.
- *Input.* In a `:bounded` queue of Ints, give each of 100,000 flows one item of size 1,000 to 1,499. Then, a million times: enqueue such an item for a new flow, and take it back with `withdraw_newest` if `count` is over 100,000. On every tenth round, `dequeue()`.
- *Right answer.* A few seconds. It takes 1.1 s if the caller tests `count` first and skips the enqueue, and full queues were one of the reasons for adding withdrawal.
- *What it did.* It took 165 s, or 31 s with 30,000 flows. That fits README.md's 1 or 2 ns for each busy flow, but here it's paid for every item that's refused.

### Known gaps, for the owner to decide
These follow from the documented rules, and I saw each happen. The review above doesn't list them.
- **Canceling one large item can buy a very long burst.** Flows a and b have weight 1, and are each kept at three waiting items of size 100. But a first enqueued one of size 10^8, and withdraws it after one dequeue. It then got 1,000,000 sends in a row while b waited, though nothing larger than 100 was ever sent. The kept turn is as large as the withdrawn item, and so is the bound.
- **A cap on waiting items can cost a flow nearly all of its share, though it's never empty.** Two flows of weight 1 are topped up to ten items before each dequeue, one with size 100 and one with size 100,000. The first got 2% of the total size that was sent, and its lead never fell below -1,000. It got 17% with a cap of 100, and half with 1,000. The ideal runs out of its items during each large send. README.md suggests `waiting_count` for a cap, and doesn't warn of this.
- **Setting a new tenant's weight just after its first `enqueue` can take minutes.** For 300,000 tenants with one item each, that took 313 s, against 0.7 s with the weight set first. README.md does give O(busy flows) for a busy flow's change.

### What else I tried
- **Long runs.** I made 240 `:bounded` runs of 10,000 sends, with weights up to 2^62. Five flows kept a deep backlog, and most of them withdrew, some choosing when by `peek` or `lead`. Thirty others woke, timed out and were closed. No lead of the five passed the largest size, and any two of them stayed as close as an error of 1.7 items each would allow. None of 342,960 items that I enqueued and withdrew at once moved its flow's lead beyond rounding, or changed which flow was next.
- **Fractions.** 90,000 random operations, on denominators of up to 2,158 bits, agreed with Python's on the printed value, `==`, `compare`, `sign` and every bit of `to_float`.
- **Other types.** From a program that adds the package, I tried optional flows and items (including none), `()`, variants, lists of bytes and items that can't be copied. Four cores shared one queue behind a lock, and each of 800,000 items came out once.
- **Speed.** These took seconds: 3 million items of size 0, a flow or a queue that has shrunk from a million, names that differ only in their high bits, ties among 100,000 flows, weights up to 2^62 with sizes up to 2^50, an `:exact` batch of 300,000 flows, and 3 million changes of weight among 100 flows. Memory stayed at 13 MB over 5 million items with timeouts among 1,000 flows.
