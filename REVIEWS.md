# Reviews

## 2027-01-07, at b82549e
Two bugs, in memory and in speed. I found no wrong answer, lost item or panic.

### Bugs
**1. Closed tenants pile up in memory under a load that neither of README.md's exceptions covers.**
- *Input.* In a `:bounded` queue of Ints, give flow 0 a weight of 10^9 and two items of size 100. Give it another whenever one is dequeued. Then, for n = 1, 2, 3 and so on: `set_weight(n, 2)`, enqueue one item of size 100 for n, `dequeue()` once, and `close(n)`. At most three items are ever waiting.
- *Right answer.* Memory stays flat, as the ticket and rule 12 of NOTES.md say. The only exception for `:bounded` is when newcomers get every send and the ideal all but stalls. Here they get none, and the tenant that stays gets them all.
- *What it did.* Memory grew by about 450 bytes for each closed tenant, to 1.85 GB after 4 million. It also grows if every tenant sends something, or if flow 0 has the default weight and the others' items are large:

| Flow 0's weight | Its items' size | Each newcomer's items | 200,000 tenants | 2 million |
|-|-|-|-|-|
| 1 | 100 | 100 | 13 MB | 13 MB |
| 10^9 | 100 | 100 | 105 MB | 906 MB |
| 10^9 | 100 | 0, which is sent, and 100, with two dequeues a round | 100 MB | 855 MB |
| 1 | 100 | 10^9 | 80 MB | 743 MB |
| 1,000 | 1,000 | 10^6 | 80 MB | 264 MB |

**2. Closing or timing out many flows takes minutes if nothing has been dequeued since their items came.**
- *Input.* In a `:bounded` queue, enqueue five items of sizes 1,000 to 1,499 for each of the flows "tenant 0" to "tenant 299999". Dequeue nothing, as when the sender is down. Then `close` each flow in that order.
- *Right answer.* About a second. The same closes take 0.6 s if one small item of another flow is dequeued first, and README.md gives 0.2 s for 100,000 busy flows.
- *What it did.* It took 123 s. It takes 55 s for 200,000 flows and 12 s for 100,000, or 19 s if their names are 36 bytes long.
- Timeouts do the same. Withdrawing 500,000 items by receipt, oldest first, takes 123 s from 100,000 flows and 8 s from 10,000. README.md does mention a search of the busy flows, at 1 or 2 ns for each, but nothing there warns of minutes.

### Known gaps, for the owner to decide
Each is in README.md or NOTES.md, and I saw each happen.
- **A tenant with one request at a time can be starved by its own timeouts.** Ten flows always have items waiting, and an eleventh has one. All weights are 1 and all sizes 100. If the eleventh withdraws its item after waiting 3, 5, 8 or 10 sends, and then enqueues the retry, it gets 0 of 11,000 sends. If it enqueues the retry first, it gets its 1,000. The flow is empty for an instant, so it loses its turn.
- **Newcomers can starve a tenant that stays.** In the example at the top of NOTES.md, that tenant got none of 200,000 sends.
- **Closing and reusing a name takes the other flows' share.** A flow of size-10 items that's closed after each send got all of 1,000 sends, while an equal flow's items of size 1,000 waited.
- **Items of size 0 can hold everyone up.** One before each dequeue kept another flow's item of size 1 waiting for all of 10,000 sends.
- **Lowering busy flows' weights can leave a flow far behind.** I saw a lead of -235 with items of size 10.
- **Another queue's receipt withdraws an unrelated item,** if the flow and the count match.
- **`:exact` slows down under lasting overload.** With 100 flows that keep waking, 10,000 items took 0.8 s and 30,000 took 19 s. `:bounded` took 0.1 s.

### What else I tried
- I wrote a model in exact fractions, and compared every answer and lead with it over 3,000 random runs of 400 calls. They used every way of withdrawing, closing and reusing names, changes of weight, many ties, sizes from 0 to 2^56 and weights up to 2^63 - 1. `:exact` always agreed. `:bounded` agreed to within its rounding, except in 11 runs that parted at a tie after it had rounded, as README.md allows.
- In those runs, what was really dequeued for a flow with items waiting stayed within two of the largest items of what the ideal served it. The rule allows three.
- From a program that adds the package, I tried README.md's example, an empty name, a receipt as a key and in a copy of the queue, and the limits of `Size.of` and `Weight.of`.
