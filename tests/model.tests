// A slow model, written from the spec's words. It has no virtual time: it pours work into the first
// unfinished item of every flow, and finds what would finish first by running a copy to the end.

import ./ratio { Ratio, whole }

type Item { id: Int, flow: Int, size: Int, left: Ratio, finished_at: Ratio?, is_released: Bool }

pub type Model { pub weights: List<Int>, items: List<Item>, clock: Ratio }

pub fn Model.new(take weights: List<Int>) -> Model { Model { weights, items: [], clock: whole(0) } }

pub fn Model.enqueue(edit self, flow: Int, id: Int, size: Int) {
  @items.push(Item { id, flow, size, left: whole(size), finished_at: none, is_released: false })
  @pour(whole(0))
}

// Returns the id of the item that's released. Of two that finish together, it's the older.
pub fn Model.dequeue(edit self) -> Int? {
  var future = copy self
  for item in @items { future.pour(whole(item.size)) }

  var best: Int? = none
  for at, item in @items {
    if item.is_released or not @has_started(at) { continue }
    if best is some(other) and not future.finish(at).is_below(future.finish(other)) { continue }
    best = at
  }

  chosen = try best
  id = @items[chosen].id
  @items[chosen].is_released = true
  @pour(whole(@items[chosen].size))
  @items.retain(item => not item.is_released or item.finished_at is none)
  id
}

pub fn Model.lead(self, flow: Int) -> Ratio {
  var lead = whole(0)
  for item in @items {
    if item.flow != flow { continue }
    served = whole(item.size).minus(item.left)
    lead = lead.plus(whole(if item.is_released { item.size } else { 0 })).minus(served)
  }

  lead
}

fn Model.finish(self, at: Int) -> Ratio { @items[at].finished_at else panic("it hasn't finished") }

fn Model.has_started(self, at: Int) -> Bool {
  @items[..at].all(earlier => earlier.flow != @items[at].flow or earlier.finished_at is not none)
}

// Does an amount of work, in stretches that end whenever an item finishes.
fn Model.pour(edit self, amount: Ratio) {
  var budget = copy amount
  loop {
    var serving = List<Int>(), total_weight = whole(0)
    for flow, weight in @weights {
      at = @items.find_where(item => item.flow == flow and item.finished_at is none) else continue
      serving.push(at)
      total_weight = total_weight.plus(whole(weight))
    }

    shares = serving.map(at => whole(@weights[@items[at].flow]).over(total_weight))
    var stretch = copy budget
    for n, at in serving {
      needed = @items[at].left.over(shares[n])
      if needed.is_below(stretch) { stretch = needed }
    }

    @clock = @clock.plus(stretch)
    budget = budget.minus(stretch)
    for n, at in serving {
      @items[at].left = @items[at].left.minus(stretch.times(shares[n]))
    }

    finished = serving.filter(at => @items[at].left == whole(0))
    if finished.is_empty() { return }
    for at in finished { @items[at].finished_at = @clock }
  }
}
