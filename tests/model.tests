// A slow model, written from the spec's words. It keeps no schedule: it pours work into the first
// unfinished item of every flow, and finds what would finish first by running a copy to the end.

import ./ratio { Ratio, whole }

type Item {
  id: Int,
  flow: Int,
  size: Int,

  // The work that its turn takes, and how much of that the ideal has left to do.
  cost: Int,
  left: Ratio,
  finished_at: Ratio? = none,
  state: State = :waiting,

  // How much of its turn the flow's items have used, which may include what the flow had saved.
  used: Int = 0,

  // How much of that wasn't covered by what the flow had saved.
  owed: Int = 0,

  // The last finish among the turns that have gone since the ideal started it.
  overtaken_until: Ratio? = none,

  // How many turns had taken work when the ideal started it.
  started_in: Int? = none,
}

// A gap is kept until its flow has nothing waiting. One that has been passed counts as released.
type State = waiting | kept | lost | released

// The work that was done on gaps before they were dropped, and the size of the largest of them.
type Debt { work: Ratio, largest: Int, overtaken_until: Ratio? }

pub type Model {
  pub readonly weights: List<Int>,

  // All of the work that the ideal has done for each flow.
  pub readonly served: List<Ratio>,
  items: List<Item> = [],

  // What each flow has left of the kept turns that have been passed.
  saved: List<Int>,
  debts: List<Debt> = [],
  turns: Int = 0,
  clock: Ratio,

  // The work that a flow of weight 1 would have had, if it had always been busy.
  progress: Ratio = whole(0),
}

pub fn Model.new(take weights: List<Int>) -> Model {
  Model { served: weights.map(_ => whole(0)), saved: weights.map(_ => 0), weights, clock: whole(0) }
}

pub fn Model.enqueue(edit self, flow: Int, id: Int, size: Int) {
  @items.push(Item { id, flow, size, cost: size, left: whole(size) })
  @pour(whole(0))
  @repay_and_pass_gaps()
}

pub fn Model.set_weight(edit self, flow: Int, weight: Int) {
  @weights[flow] = weight
  @repay_and_pass_gaps()
}

// Returns the ids of a flow's waiting items, oldest first.
pub fn Model.waiting(self, flow: Int) -> List<Int> {
  @items.filter(item => item.flow == flow and item.state == :waiting).map(item => item.id)
}

pub fn Model.waiting_size(self, flow: Int) -> Int {
  @items.filter(item => item.flow == flow and item.state == :waiting).sum(item => item.size)
}

// Withdraws at one instant those of the items that are waiting, and returns their ids.
pub fn Model.withdraw(edit self, ids: [Int]) -> List<Int> {
  found = @take_out(ids)
  @repay_and_pass_gaps()
  found
}

// Withdraws all of a flow's items, and returns their ids. Whatever is left of the flow moves to the
// end of the lists, where no name reaches it, and a new flow takes its place.
pub fn Model.close(edit self, flow: Int) -> List<Int> {
  found = @withdraw(@waiting(flow))
  for edit item in @items {
    if item.flow == flow { item.flow = @weights.size }
  }

  weight = replace(edit @weights[flow], 1)
  served = replace(edit @served[flow], whole(0))
  @weights.push(weight)
  @served.push(served)
  @saved.push(0)
  found
}

fn Model.take_out(edit self, ids: [Int]) -> List<Int> {
  var found = List<Int>()
  for edit item in @items {
    if item.state != :waiting or not ids.has(item.id) { continue }
    item.state = :kept
    found.push(item.id)
  }

  @items.retain(item => not (found.has(item.id) and is_untouched(item, @turns)))

  // A gap only goes on until the turns that overtook it finish.
  for at in 0..@items.size {
    item = copy @items[at]
    if not found.has(item.id) { continue }
    wait = later(item.overtaken_until, @progress).minus(@progress)
    needed = wait.times(whole(@weights[item.flow]))
    if needed.is_below(item.left) { @cut(at, item.left.minus(needed).floor()) }
  }

  @pour(whole(0))
  found
}

fn is_untouched(item: Item, turns: Int) -> Bool {
  item.left == whole(item.cost) and (item.cost == 0 or (item.started_in else turns) == turns)
}

fn Model.cut(edit self, at: Int, amount: Int) {
  @items[at].cost -= amount
  @items[at].left = @items[at].left.minus(whole(amount))
}

// Returns the id of the item that's released.
pub fn Model.dequeue(edit self) -> Int? {
  turn = try @next()
  flow = @items[turn].flow
  sent = copy @items[@first_waiting(flow)]
  if @items[turn].state == :kept {
    @use(turn, sent.size)
    _ = @take_out([sent.id])
  } else if @saved[flow] > 0 {
    @use(turn, sent.size)
    @items[turn].state = :kept
  } else {
    @release(turn, 0)
  }

  @repay_and_pass_gaps()
  sent.id
}

fn Model.use(edit self, at: Int, size: Int) {
  edit turn = @items[at]
  turn.used += size
  turn.owed = max(0, turn.used - @saved[turn.flow])
}

fn Model.first_waiting(self, flow: Int) -> Int {
  @items.find_where(item => item.flow == flow and item.state == :waiting)
    else panic("an empty flow has no turns to use")
}

fn Model.repay_and_pass_gaps(edit self) {
  for flow in 0..@weights.size {
    if not @waiting(flow).is_empty() { continue }
    @drop_gap(flow)
    @saved[flow] = 0
    for edit item in @items {
      if item.flow == flow and item.state == :kept { item.state = :lost }
    }
  }

  loop {
    if @repay_debt() { continue }
    if not @items.any(item => item.state is :kept | :lost) { return }
    at = @next() else return
    turn = copy @items[at]
    if turn.state == :waiting { return }
    worth = max(whole(turn.cost).minus(turn.left).floor(), turn.owed)
    if turn.state == :kept {
      room = @saved[turn.flow] + worth - turn.used
      size = @items[@first_waiting(turn.flow)].size
      if size <= room or (room > 0 and size <= room + turn.cost - worth) { return }
      @saved[turn.flow] = room
      first = @first_waiting(turn.flow)
      if not @has_started(first) {
        @items[first].cost = @items[first].size - room
        @items[first].left = whole(@items[first].cost)
      }
    }

    @release(at, turn.cost - worth)
  }
}

// The ideal stops serving an empty flow's gap, unless its items took more than it had saved.
fn Model.drop_gap(edit self, flow: Int) {
  at = @items.find_where(item => item.flow == flow and item.finished_at is none) else return
  if @items[at].state != :kept or @items[at].owed > 0 { return }
  gap = @items.remove(at)
  work = whole(gap.cost).minus(gap.left)
  @debts.push(Debt { work, largest: gap.cost, overtaken_until: gap.overtaken_until })
}

// Repays up to one gap's size of the debts that are due first, unless a started turn would finish
// before one that went while they waited.
fn Model.repay_debt(edit self) -> Bool {
  first =
    @debts.first_where(debt => @debts.all(other => not is_sooner(other, debt))) else return false
  due = copy first.overtaken_until
  if due is some(time) and @progress.is_below(time) {
    for turn, item in @items {
      if item.state != :released and @has_started(turn) and @end(turn).is_below(time) {
        return false
      }
    }
  }

  var work = whole(0), largest = 0
  for debt in @debts.filter(debt => debt.overtaken_until == due) {
    work = work.plus(debt.work)
    largest = max(largest, debt.largest)
  }

  @debts.retain(debt => debt.overtaken_until != due)
  if whole(largest).is_below(work) {
    @debts.push(Debt { work: work.minus(whole(largest)), largest, overtaken_until: due })
    work = whole(largest)
  }

  @overtake(due)
  @pour(work)
  true
}

fn is_sooner(a: Debt, b: Debt) -> Bool {
  b.overtaken_until is some(time) and (a.overtaken_until?.is_below(time) else true)
}

// Returns the progress at which a started turn will finish, or the present if it has.
fn Model.end(self, at: Int) -> Ratio {
  @progress.plus(@items[at].left.over(whole(@weights[@items[at].flow])))
}

// Notes that a turn has gone, and when it finishes if that matters.
fn Model.overtake(edit self, finish: Ratio?) {
  @turns += 1
  end = finish else return
  for edit item in @items {
    if item.started_in is not none { item.overtaken_until = later(item.overtaken_until, end) }
  }

  for edit debt in @debts { debt.overtaken_until = later(debt.overtaken_until, end) }
}

fn later(time: Ratio?, other: Ratio) -> Ratio {
  if time is some(known) and other.is_below(known) { known } else { other }
}

// Returns where the item or gap is that goes next. Of two that finish together, it's the older.
fn Model.next(self) -> Int? {
  var future = copy self
  for item in @items { future.pour(whole(item.cost)) }

  var best: Int? = none
  for at, item in @items {
    if item.state == :released or not @has_started(at) { continue }
    if best is some(other) and not future.finish(at).is_below(future.finish(other)) { continue }
    best = at
  }

  best
}

// Lets a turn go, less the part of it that isn't needed.
fn Model.release(edit self, at: Int, spare: Int) {
  if @items[at].cost > 0 {
    @overtake(if @items[at].finished_at is none { @end(at) } else { none })
  }

  @cut(at, spare)
  @items[at].state = :released
  @pour(whole(@items[at].cost).plus(@carry_over(at)))
  @items.retain(item => item.state != :released or item.finished_at is none)
}

// If a turn has been cut to less than the work that was done on it, this gives the rest to its
// flow's next items. Returns what they can't take, which the others get.
fn Model.carry_over(edit self, at: Int) -> Ratio {
  extra = whole(0).minus(@items[at].left)
  if not whole(0).is_below(extra) { return whole(0) }
  flow = @items[at].flow
  @items[at].left = whole(0)
  for edit item in @items[at..] {
    if item.flow != flow { continue }
    if item.left != whole(0) {
      item.left = item.left.minus(extra)
      return whole(0)
    }

    item.finished_at = @clock.minus(extra)
  }

  @served[flow] = @served[flow].minus(extra)
  extra
}

pub fn Model.lead(self, flow: Int) -> Ratio {
  var lead = whole(0)
  for item in @items {
    if item.flow != flow { continue }
    served = whole(item.cost).minus(item.left)
    lead = lead.plus(whole(if item.state == :waiting { 0 } else { item.cost })).minus(served)
  }

  lead
}

fn Model.finish(self, at: Int) -> Ratio { @items[at].finished_at else panic("it hasn't finished") }

fn Model.has_started(self, at: Int) -> Bool {
  @items[..at].all(earlier => earlier.flow != @items[at].flow or earlier.finished_at is not none)
}

// Does an amount of work, in stretches that end whenever an item finishes.
fn Model.pour(edit self, amount: Ratio) {
  var budget = copy amount
  loop {
    var serving = List<Int>(), total_weight = whole(0)
    for flow, weight in @weights {
      at = @items.find_where(item => item.flow == flow and item.finished_at is none) else continue
      serving.push(at)
      if @items[at].started_in is none { @items[at].started_in = @turns }
      total_weight = total_weight.plus(whole(weight))
    }

    shares = serving.map(at => whole(@weights[@items[at].flow]).over(total_weight))
    var stretch = copy budget
    for n, at in serving {
      needed = @items[at].left.over(shares[n])
      if needed.is_below(stretch) { stretch = needed }
    }

    @clock = @clock.plus(stretch)
    if not serving.is_empty() { @progress = @progress.plus(stretch.over(total_weight)) }
    budget = budget.minus(stretch)
    for n, at in serving {
      edit item = @items[at]
      work = stretch.times(shares[n])
      item.left = item.left.minus(work)
      @served[item.flow] = @served[item.flow].plus(work)
    }

    finished = serving.filter(at => @items[at].left == whole(0))
    if finished.is_empty() { return }
    for at in finished { @items[at].finished_at = @clock }
  }
}
