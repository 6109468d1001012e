// What's really dequeued for a flow that always has items waiting, whatever anyone withdraws.
//
// Its own lead can't show that, since a lead counts gaps too. So this goes by a witness, which is a
// flow that never withdraws. The ideal serves all busy flows alike for their weights.

import fairqueue { FairQueue, Precision, Receipt }
import random
import ./helpers { is_within }

// Flows 0 to 2 always have items waiting, and 0 is the witness. The visitor comes and goes.
const residents = 3
const visitor = 3

type Withdrawer = Int where 1 <= it <= visitor
type Position = Int where 0 <= it <= 2
type SmallWeight = Int where 1 <= it <= 5
type SmallSize = Int where 1 <= it <= 12

data Habit { weight: SmallWeight, largest: SmallSize }

type Event =
  | dequeue
  | withdraw(Withdrawer, Position)
  | withdraw_oldest(Withdrawer)
  | withdraw_newest(Withdrawer)
  | visit
  | leave

type Routine = List<Event> where it.size <= 8

type Run {
  queue: FairQueue<Int, Int>,
  habits: [Habit; 4],
  rng: random.Rng,
  waiting: List<List<(Int, Receipt<Int>)>> = [[], [], [], []],
  sent: [Int; 4] = [0; 4],
  enqueued: Int = 0,
  largest: Int = 0,
}

fn Run.enqueue(edit self, flow: Int) {
  size = @rng.below(@habits[flow].largest + 1)
  @waiting[flow].push((@enqueued, @queue.enqueue_with_receipt(flow, @enqueued, size)))
  @enqueued += 1
  @largest = max(@largest, size)
}

// A resident has so much waiting that the ideal can't run out of work for it in one call.
fn Run.refill(edit self) {
  limit = @habits.map(habit => habit.largest).max() else panic("there are four")
  for flow in 0..residents {
    while @queue.waiting_size(flow) <= 4 * limit { @enqueue(flow) }
  }
}

fn Run.apply(edit self, event: Event) {
  match event {
    :dequeue => {
      shown = @queue.peek()?.item
      next = @queue.dequeue() else panic("the residents are refilled")
      expect next.item == shown and next.item == @waiting[next.flow].remove(0).0
      @sent[next.flow] += next.size
    }
    :withdraw(flow, at) => if at < @waiting[flow].size {
      (item, receipt) = @waiting[flow].remove(at)
      expect @queue.withdraw(receipt)?.item == item
    }
    :withdraw_oldest(flow) => if @queue.withdraw_oldest(flow) is some(left) {
      expect left.item == @waiting[flow].remove(0).0
    }
    :withdraw_newest(flow) => expect @queue.withdraw_newest(flow)?.item == @waiting[flow].pop()?.0
    :visit => @enqueue(visitor)
    :leave => {
      expect @queue.withdraw_all(visitor).size == @waiting[visitor].size
      @waiting[visitor].clear()
    }
  }
}

fn Run.check_shares(self) {
  served_to_witness = @queue.lead(0).scale(-1, 1).add_int(@sent[0])
  for flow in 1..residents {
    served = served_to_witness.scale(@habits[flow].weight, @habits[0].weight)
    expect is_within(served.add_int(-@sent[flow]), 3 * @largest)
  }
}

// Anything that a routine costs or earns a flow will add up, even if it never dequeues.
test "no routine takes a waiting flow three items from its share" (
  habits: [Habit; 4],
  routine: Routine,
  precision: Precision,
  seed: Int,
) {
  var run = Run { queue: FairQueue.new(precision), habits, rng: random.new(seed) }
  for flow, habit in habits { run.queue.set_weight(flow, habit.weight) }
  run.refill()
  for _ in 0..40 {
    for event in routine {
      run.apply(event)
      run.check_shares()
      run.refill()
    }
  }
}
