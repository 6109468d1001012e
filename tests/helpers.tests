// What the tests of many tenants have in common.

import fairqueue { FairQueue, Fraction }

pub type Queue = FairQueue<Int, Int>

// Enqueues items of one size until a flow has `cap` of them waiting.
pub fn top_up(edit queue: Queue, flow: Int, size: Size, cap: Int = 3) {
  top_up_by(edit queue, flow, () => size, cap)
}

pub fn top_up_by(edit queue: Queue, flow: Int, next_size: fn() -> Size, cap: Int = 3) {
  while queue.waiting_count(flow) < cap { queue.enqueue(flow, 0, next_size()) }
}

// Whether an amount is no further from 0 than a limit.
pub fn is_within(amount: Fraction, limit: Int) -> Bool {
  amount.add_int(-limit).sign() <= 0 and amount.add_int(limit).sign() >= 0
}

// The calls that withdraw a flow's items without a receipt.
pub type Withdrawal = oldest | newest | every_one | close

// Makes one of those calls, and returns the items that it took.
pub fn withdraw(edit queue: Queue, flow: Int, how: Withdrawal) -> List<Int> {
  match how {
    :oldest => if queue.withdraw_oldest(flow) is some(left) { [left.item] } else { [] }
    :newest => if queue.withdraw_newest(flow) is some(left) { [left.item] } else { [] }
    :every_one => queue.withdraw_all(flow).map(left => left.item)
    :close => queue.close(flow).map(left => left.item)
  }
}

// Makes that call until the flow has nothing waiting.
pub fn leave(edit queue: Queue, flow: Int, how: Withdrawal) {
  loop {
    _ = withdraw(edit queue, flow, how)
    if queue.waiting_count(flow) == 0 { return }
  }
}
