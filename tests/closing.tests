// What closing a flow does to the others, checked without the model.

import fairqueue { FairQueue, Precision }
import random

const names = 5

// Flow 0 is far behind once the heavy flows are ahead, and would fall further if they had to work
// off their leads at weight 1.
test "closing heavy flows that are ahead leaves the others within one item" {
  var queue = FairQueue<Int, Int>.new(each(Precision.all))
  is_reused = each(false, true)
  queue.set_weight(0, 100)
  for n in 0..100 { queue.enqueue(0, n, 10) }
  for _ in 0..20 {
    for flow in 1..=20 {
      queue.set_weight(flow, 100)
      queue.enqueue(flow, 0, 10)
    }

    for _ in 0..10 { _ = queue.dequeue() }
    for flow in 1..=20 {
      _ = queue.close(flow)
      if is_reused { queue.enqueue(flow, 0, 10) }
    }

    for _ in 0..3 {
      _ = queue.dequeue()
      expect queue.lead(0).add_int(10).sign() >= 0 and queue.lead(0).add_int(-10).sign() <= 0
    }

    for flow in 1..=20 { _ = queue.close(flow) }
  }
}

// The twin never closes a flow. It withdraws all of its items, and gives the next tenant a name
// that has never been used. Large weights make :bounded round.
test "a closed name is as good as a new one, and the others see only a withdrawal" {
  set_time_limit(120s)
  var rng = random.new(each(1..=3))
  (precision, weights) = each((Precision.exact, 4), (:bounded, 4), (:bounded, 1 << 60))
  sizes = each(3, 100)
  var queue = FairQueue<Int, Int>.new(precision), twin = FairQueue<Int, Int>.new(precision)
  var twin_names = List.filled_by(names, flow => flow)
  for n in 0..1000 {
    flow = rng.below(names)
    match rng.below(10) {
      0 => {
        expect queue.close(flow).map(left => left.item)
          == twin.withdraw_all(twin_names[flow]).map(left => left.item)
        twin_names[flow] += names
        if rng.below(2) == 0 {
          weight = 1 + rng.below(weights)
          queue.set_weight(flow, weight)
          twin.set_weight(twin_names[flow], weight)
        }
      }
      1 => expect queue.withdraw_oldest(flow)?.item == twin.withdraw_oldest(twin_names[flow])?.item
      2..=4 => expect queue.dequeue()?.item == twin.dequeue()?.item
      else => {
        size = rng.below(sizes)
        queue.enqueue(flow, n, size)
        twin.enqueue(twin_names[flow], n, size)
      }
    }

    for name, twin_name in twin_names {
      lead = queue.lead(name)
      expect lead == twin.lead(twin_name) and queue.weight(name) == twin.weight(twin_name)
      expect lead.add_int(sizes).sign() > 0 and lead.add_int(-sizes).sign() < 0
    }
  }
}
