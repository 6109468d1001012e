// The queue has to release the same items as the model, and report exactly the same leads.

import fairqueue { FairQueue, Precision, Receipt, Weight }
import random
import ./helpers { Withdrawal, withdraw }
import ./model { Model }
import ./ratio { Ratio, whole }

const flow_count = 4

type Flow = Int where 0 <= it < flow_count
type SmallWeight = Int where 1 <= it <= 7
type SmallSize = Int where 0 <= it <= 12
type Age = Int where 0 <= it <= 8

type Pair {
  queue: FairQueue<Int, Int>,
  model: Model,
  names: Int,
  receipts: List<Receipt<Int>> = [],
  largest: Int = 0,
  has_fixed_weights: Bool = true,

  // For each flow that has had items waiting ever since it was last idle, what the ideal had served
  // it by then, plus what has been dequeued for it since.
  received: Map<Int, Ratio> = Map(),
}

fn Pair.new(weights: [Int], precision: Precision = :exact) -> Pair {
  var queue = FairQueue<Int, Int>.new(precision)
  for flow, weight in weights { queue.set_weight(flow, weight) }
  Pair { queue, model: Model.new(copy weights), names: weights.size }
}

// An item's id is its receipt's place in the list.
fn Pair.enqueue(edit self, flow: Int, size: Size) {
  if @queue.waiting_count(flow) == 0 and @queue.lead(flow).sign() == 0 {
    @received[flow] = @model.served[flow]
  }

  @largest = max(@largest, size)
  id = @receipts.size
  @receipts.push(@queue.enqueue_with_receipt(flow, id, size))
  @model.enqueue(flow, id, size)
  @compare()
}

// Withdraws one of the last few items to be enqueued, whether or not it's still waiting.
fn Pair.withdraw_recent(edit self, age: Int) {
  id = @receipts.size - 1 - age
  receipt = @receipts.get(id) else return
  expect @queue.withdraw(receipt)?.item == @model.withdraw([id]).first()
  @compare()
}

fn Pair.withdraw(edit self, flow: Int, how: Withdrawal) {
  waiting = @model.waiting(flow)
  expected = match how {
    :oldest => @model.withdraw(waiting.first_items(1))
    :newest => @model.withdraw(waiting.last_items(1))
    :every_one => @model.withdraw(waiting)
    :close => @model.close(flow)
  }

  expect withdraw(edit @queue, flow, how) == expected
  if how == :close { _ = @received.swap_remove(flow) }
  @compare()
}

// Closes a flow, and gives its name to a tenant with this weight. That isn't a change of weight.
fn Pair.replace_tenant(edit self, flow: Int, weight: Weight) {
  @withdraw(flow, :close)
  @queue.set_weight(flow, weight)
  @model.set_weight(flow, weight)
  @compare()
}

fn Pair.dequeue(edit self) {
  expected = @model.dequeue()
  expect @queue.peek()?.item == expected
  next = @queue.dequeue()
  expect next?.item == expected
  if next is some(sent) and edit @received.get(sent.flow) is some(received) {
    received = received.plus(whole(sent.size))
  }

  @compare()
}

fn Pair.set_weight(edit self, flow: Int, weight: Weight) {
  @queue.set_weight(flow, weight)
  @model.set_weight(flow, weight)
  @has_fixed_weights = false
  @compare()
}

fn Pair.drain(edit self) {
  for _ in 0..=@queue.count { @dequeue() }
}

fn Pair.compare(edit self) {
  for flow in 0..@names {
    expect @queue.weight(flow) == @model.weights[flow]
    lead = @queue.lead(flow)
    expect Ratio { top: lead.numerator, bottom: lead.denominator } == @model.lead(flow)
    expect @queue.waiting_count(flow) == @model.waiting(flow).size
    expect @queue.waiting_size(flow) == @model.waiting_size(flow)
    expect @queue.waiting_flows().count(each => each == flow) == min(@model.waiting(flow).size, 1)
    if @has_fixed_weights { @check_share(flow) }
  }
}

// What's really dequeued stays within three items of what the ideal serves.
fn Pair.check_share(edit self, flow: Int) {
  received = @received.get(flow) else return
  expect received.minus(@model.served[flow]).is_within(3 * @largest)
  if @queue.waiting_count(flow) == 0 { _ = @received.swap_remove(flow) }
}

type Step<Amount> = enqueue(Flow, Amount) | dequeue | set_weight(Flow, SmallWeight)
type Steps<Amount> = List<Step<Amount>> where it.size <= 24

fn Pair.apply<Amount: Plain>(edit self, step: Step<Amount>, size_of: fn(Amount) -> Size) {
  match step {
    :enqueue(flow, amount) => @enqueue(flow, size_of(amount))
    :dequeue => @dequeue()
    :set_weight(flow, weight) => @set_weight(flow, weight)
  }
}

// These runs are too short for :bounded to round, so it has to match the model exactly too.
test "small numbers, which often tie" (
  weights: [SmallWeight; flow_count],
  steps: Steps<SmallSize>,
) {
  var pair = Pair.new(weights.map(weight => Int(weight)), each(Precision.all))
  for step in steps { pair.apply(step, size => size) }
  pair.drain()
}

test "weights and sizes of any magnitude" (weights: [Weight; flow_count], steps: Steps<Size>) {
  var pair = Pair.new(weights.map(weight => Int(weight)))
  for step in steps { pair.apply(step, size => size) }
  pair.drain()
}

type Change =
  | step(Step<SmallSize>)
  | withdraw_recent(Age)
  | withdraw(Flow, Withdrawal)
  | close(Flow)

type Changes = List<Change> where it.size <= 24
type Backlog = List<(Flow, SmallSize)> where it.size <= 10

test "withdrawing and closing among small numbers" (
  weights: [SmallWeight; flow_count],
  backlog: Backlog,
  changes: Changes,
) {
  var pair = Pair.new(weights.map(weight => Int(weight)), each(Precision.all))
  for (flow, size) in backlog { pair.enqueue(flow, size) }
  for change in changes {
    match change {
      :step(step) => pair.apply(step, size => size)
      :withdraw_recent(age) => pair.withdraw_recent(age)
      :withdraw(flow, how) => pair.withdraw(flow, how)
      :close(flow) => pair.withdraw(flow, :close)
    }
  }

  pair.drain()
}

// A call on a random flow. A number limits the random age or weight that it's given.
type Move =
  | dequeue
  | withdraw
  | withdraw_recent(Int)
  | close
  | replace_tenant(Int)
  | set_weight(Int)
  | rest

// Generated steps tend to let the queue run dry, which resets it. In each round of a stretch, it's
// filled up to `waiting` items, and then one of the moves is made.
data Stretch { seed: Int, weights: List<Int>, rounds: Int, waiting: Int, moves: List<Move> }

fn Stretch.run(self, next_size: fn(edit random.Rng) -> Size) {
  var rng = random.new(@seed), pair = Pair.new(@weights)
  for _ in 0..@rounds {
    while pair.queue.count < @waiting { pair.enqueue(rng.below(pair.names), next_size(edit rng)) }
    pair.make(@moves[rng.below(@moves.size)], edit rng)
  }

  pair.drain()
}

fn Pair.make(edit self, move: Move, edit rng: random.Rng) {
  ways: [Withdrawal; 3] = [:oldest, :newest, :every_one]
  match move {
    :dequeue => @dequeue()
    :withdraw => @withdraw(rng.below(@names), ways[rng.below(ways.size)])
    :withdraw_recent(ages) => @withdraw_recent(rng.below(ages))
    :close => @withdraw(rng.below(@names), :close)
    :replace_tenant(limit) => @replace_tenant(rng.below(@names), 1 + rng.below(limit))
    :set_weight(limit) => @set_weight(rng.below(@names), 1 + rng.below(limit))
    :rest => {}
  }
}

// Returns a size below a limit, or now and then 40.
fn mixed_size(edit rng: random.Rng, limit: Int, one_in: Int = 12) -> Size {
  if rng.below(one_in) == 0 { 40 } else { rng.below(limit) }
}

test "a long busy stretch, in which flows come and go" {
  Stretch {
    seed: each(1..=4),
    weights: [1, 2, 3, 5, 7, 11],
    rounds: 180,
    waiting: 5,
    moves: [:dequeue, :dequeue, :dequeue, each(Move.rest, :set_weight(20))],
  }.run(rng => mixed_size(edit rng, 10, one_in: 8))
}

// With sizes below 3, most items tie with another, and many start just as a send ends.
test "a long busy stretch, in which items are withdrawn" {
  set_time_limit(120s)
  reweigh = each(Move.rest, :set_weight(4))
  (weights, sizes) =
    each(([1, 1, 1, 2], 3), ([1, 2, 3, 7], 12), ([1, 5, 1 << 40, 1 << 62], 1 << 56))
  Stretch {
    seed: each(1..=3),
    weights: copy weights[..],
    rounds: 120,
    waiting: 8,
    moves: [:dequeue, :dequeue, :withdraw_recent(12), :withdraw_recent(12), :withdraw, reweigh],
  }.run(rng => mixed_size(edit rng, sizes))
}

// Most flows have one item at a time, so gaps are dropped, and debts wait for turns of every size.
test "a long busy stretch, in which tenants give up" {
  set_time_limit(120s)
  Stretch {
    seed: each(1..=4),
    weights: each([1, 1, 1, 1, 1, 1, 1, 1], [1, 1, 2, 3, 10, 10, 100, 1000]),
    rounds: 150,
    waiting: 7,
    moves: [:withdraw, :withdraw, :withdraw_recent(8), :dequeue, :dequeue],
  }.run(rng => rng.below(3 << (3 * rng.below(3))))
}

// Names are used again while the ideal is still serving one or more of their closed flows.
test "a long busy stretch, in which flows are closed" {
  set_time_limit(120s)
  (weights, sizes) = each((2, 3), (7, 12))
  reweigh = each(Move.rest, :set_weight(weights))
  changes: List<Move> = [:close, :replace_tenant(weights), :withdraw_recent(12), reweigh]
  Stretch {
    seed: each(1..=3),
    weights: [1, 1, 2, 3],
    rounds: 120,
    waiting: 6,
    moves: changes + List.filled(4, Move.dequeue),
  }.run(rng => mixed_size(edit rng, sizes))
}

// Few items wait, so the ideal often runs out of work for a flow that still has some.
test "a long busy stretch, in which items time out" {
  set_time_limit(120s)
  var rng = random.new(each(1..=3))
  (weights, sizes) = each(([1, 1, 1], 3), ([4, 2, 1], 12))
  timeout = each(2, 4)
  var pair = Pair.new(weights)
  for _ in 0..60 {
    for flow in 0..3 {
      pair.enqueue(flow, if rng.below(20) == 0 { 20 } else { rng.below(sizes) })
    }

    for age in 0..3 { pair.withdraw_recent(3 * timeout + age) }
    for _ in 0..rng.below(3) { pair.dequeue() }
  }

  pair.drain()
}
