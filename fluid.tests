import random

fn release_all(edit fluid: Fluid<Char>) -> Text {
  var order = ""
  while fluid.next_flow() is some(flow) {
    order.push_char(flow)
    fluid.release()
  }

  order
}

test "busy flows are served at once, by weight" {
  var fluid = Fluid<Char>.new(:exact)
  fluid.add('a', 1, 10)
  fluid.add('b', 2, 10)
  expect fluid.next_flow() == 'b'
  fluid.release()
  expect "{fluid.backlog('a')} {fluid.backlog('b')}" == "20/3 10/3"
}

test "a job that the fluid hasn't started waits, even if it would finish first" {
  var fluid = Fluid<Char>.new(:exact)
  for _ in 0..3 { fluid.add('a', 3, 1) }
  for flow in "xyz".chars { fluid.add(flow, 1, 1) }
  expect release_all(edit fluid) == "axayaz"
}

test "jobs that finish during a long send go next, in the order that they finished" {
  var fluid = Fluid<Char>.new(:exact)
  fluid.add('a', 1, 1)
  fluid.add('a', 1, 1)
  fluid.add('a', 1, 3)
  fluid.add('b', 1, 100)
  fluid.add('c', 1, 1)
  fluid.add('c', 1, 2)
  expect release_all(edit fluid) == "acbaca"
}

test "nothing is kept once the work is done" {
  var fluid = Fluid<Char>.new(:exact)
  for flow in "abcab".chars { fluid.add(flow, 3, 7) }
  _ = release_all(edit fluid)
  expect fluid.now is none and fluid.busy.is_empty() and fluid.released.first() is none
}

test "a job of size 0 takes its turn and costs nothing" {
  var fluid = Fluid<Char>.new(:exact)
  fluid.add('a', 1, 0)
  fluid.add('b', 1, 5)
  fluid.add('b', 1, 0)
  fluid.add('c', 1, 6)
  expect release_all(edit fluid) == "abcb"
}

// Returns the length of the longest fraction in a busy stretch where flows keep coming and going.
fn longest_fraction(precision: Precision, jobs: Int) -> Int {
  var rng = random.new(1), fluid = Fluid<Int>.new(precision), longest = 0
  for n in 0..jobs {
    flow = rng.below(1000)
    fluid.add(flow, 1 + flow % 10, 1 + rng.below(100))
    if n >= 30 { fluid.release() }
    longest = max(longest, fluid.now?.denominator_bits() else 0)
  }

  longest
}

test "a bounded fluid's fractions stay short where an exact one's grow" {
  expect longest_fraction(:exact, 600) > 2 * max_exact_bits
  expect longest_fraction(:bounded, 5000) <= 2 * max_exact_bits
}

test "a bounded fluid's fractions stay short when weights keep changing" {
  var rng = random.new(1), fluid = Fluid<Int>.new(:bounded)
  for n in 0..2000 { fluid.add(n % 5, 1, 1 + rng.below(100)) }
  for _ in 0..2000 {
    fluid.set_weight(rng.below(5), 1 + rng.below(1_000_000))
    expect fluid.now is some(now) and now.denominator_bits() <= 2 * max_exact_bits
    fluid.release()
  }

  expect fluid.now is none  // Rounding neither made nor lost any work.
}

// Flows 0 and 1 are residents, which are always busy, and flow 2 is a visitor. Flow 0 gives some of
// its weight to the visitor with :lend, and to flow 1 with :move. With :cancel, another visitor's
// job is withdrawn after a change of weight, and with :give_up its gap is dropped after a send.
type Event = visit | lend | reweigh | move | cancel | give_up | wait_for_visitor
type Routine = List<Event> where it.size <= 6

// Gives a resident a new job for each that's released.
fn release_and_refill(edit fluid: Fluid<Int>) {
  while fluid.repay_debt() {}
  flow = copy (fluid.next_flow() else panic("the residents are refilled"))
  fluid.release()
  if flow < 2 { fluid.add(flow, weight_of(fluid, flow), 100) }
}

fn weight_of(fluid: Fluid<Int>, flow: Int) -> Int {
  Int(fluid.busy.get(flow)?.finish.weight else panic("the residents stay busy"))
}

// Anything that a routine adds to a fraction will add up, since its weights differ each time.
test "no routine makes any of a bounded fluid's fractions grow" (routine: Routine, seed: Int) {
  var rng = random.new(seed), fluid = Fluid<Int>.new(:bounded)
  for n in 0..20 { fluid.add(n % 2, 1 << 56, 100) }
  for _ in 0..30 {
    for event in routine {
      amount = (1 << 47) + rng.below(1 << 47)
      match event {
        :visit => fluid.add(2, amount, 1)
        :lend => {
          fluid.set_weight(0, weight_of(fluid, 0) - amount)
          fluid.add(2, amount, 1)
        }
        :reweigh => fluid.set_weight(0, weight_of(fluid, 0) + amount)
        :move => {
          fluid.set_weight(0, weight_of(fluid, 0) - amount)
          fluid.set_weight(1, weight_of(fluid, 1) + amount)
        }
        :cancel => {
          job = Job { ticket: fluid.next_ticket, size: 1 }
          fluid.add(3, amount, 1)
          fluid.set_weight(0, weight_of(fluid, 0) + amount)
          _ = fluid.withdraw(3, job)
        }
        :give_up => {
          job = Job { ticket: fluid.next_ticket, size: 1000 }
          fluid.add(4, amount, 1000)
          release_and_refill(edit fluid)
          expect fluid.withdraw(4, job)
          fluid.drop_gap(4, fluid.current_gap(4) else panic("it has just left one"))
        }
        :wait_for_visitor => while fluid.busy.has(2) { release_and_refill(edit fluid) }
      }

      for _, state in fluid.busy { expect state.finish.denominator_bits() <= 768 }
      expect ledger.longest_denominator(fluid.debts) <= 768
      expect fluid.now is some(now)
        and now.denominator_bits() <= 768 * (fluid.busy.size + ledger.count_debts(fluid.debts))
      release_and_refill(edit fluid)
    }
  }
}

// Measures a time without `denominator_bits`, which is what the code goes by.
fn is_long(time: VirtualTime) -> Bool {
  time.work_since(VirtualTime.zero(1)).denominator.magnitude.bit_length() > 256
}

test "a bounded fluid doesn't round until a denominator passes 256 bits" (seed: Int) {
  var rng = random.new(seed), bounded = Fluid<Int>.new(:bounded), exact = Fluid<Int>.new(:exact)
  for n in 0..200 {
    if exact.now is some(now) and is_long(now) { return }
    if exact.busy.any((_, state) => is_long(state.finish.value)) { return }

    flow = rng.below(12)
    weight = 1 + rng.below(1 << 20)
    size = 1 + rng.below(1 << 56)
    bounded.set_weight(flow, weight)
    exact.set_weight(flow, weight)
    bounded.add(flow, weight, size)
    exact.add(flow, weight, size)
    if n >= 4 {
      bounded.release()
      exact.release()
    }

    for other in 0..12 { expect bounded.backlog(other) == exact.backlog(other) }
  }
}

// Flow 0's overdue job is always next, so nothing that's left behind would ever be passed.
test "adding and withdrawing without end leaves nothing behind" {
  var rng = random.new(1), fluid = Fluid<Int>.new(each(Precision.all))
  for n in 0..40 {
    fluid.add(1 + n % 20, 1 + rng.below(1 << 62), 1 + rng.below(100))
    if n >= 10 { fluid.release() }
  }

  fluid.add(0, 1, 0)
  (busy, now) = (fluid.busy.size, copy fluid.now)
  var jobs = List<(Int, Job)>()
  for n in 0..1000 {
    flow = 100 + rng.below(1 + n % 7)
    jobs.push((flow, Job { ticket: fluid.next_ticket, size: rng.below(3) }))
    fluid.add(flow, 1 + flow, jobs[jobs.size - 1].1.size)
    while jobs.size > (if n == 999 { 0 } else { 5 }) {
      (owner, job) = jobs.swap_remove(rng.below(jobs.size))
      _ = fluid.withdraw(owner, job)
      expect fluid.gaps.is_empty()
    }
  }

  expect fluid.busy.size == busy and fluid.now?.compare(now else panic("it was busy")) == 0
}

test "past rounding excuses no work once the fluid has been idle" {
  var rng = random.new(1), fluid = Fluid<Int>.new(:bounded)
  for n in 0..40 {
    fluid.add(n, 1 + rng.below(1 << 62), 1 + rng.below(100))
    if n >= 10 { fluid.release() }
  }

  expect fluid.rounded_weight > 0
  while fluid.next_flow() is not none { fluid.release() }
  fluid.add(0, 1, 1)
  expect fluid.rounded_weight == 0
}

// Large weights make the fractions long. Equal ones follow, with which a job often starts just as a
// send ends.
test "a bounded fluid charges for the same jobs as an exact one, until they settle a tie apart" {
  var rounded = 0
  for seed in 0..30 {
    var rng = random.new(seed), bounded = Fluid<Int>.new(:bounded), exact = Fluid<Int>.new(:exact)
    var jobs = List<(Int, Job)>()
    for n in 0..200 {
      while jobs.size < 6 {
        flow = rng.below(4)
        weight = if n < 30 { 1 + rng.below(1 << 60) } else { 3 }
        job = Job { ticket: exact.next_ticket, size: 1 + rng.below(2) }
        bounded.add(flow, weight, job.size)
        exact.add(flow, weight, job.size)
        jobs.push((flow, job))
      }

      if rng.below(2) == 0 {
        (flow, job) = jobs.remove(rng.below(jobs.size))
        _ = bounded.withdraw(flow, job)
        _ = exact.withdraw(flow, job)
        expect bounded.gaps.map(gap => gap.ticket) == exact.gaps.map(gap => gap.ticket)

        // Whether a gap needs one more whole unit can be a tie too.
        if bounded.gaps != exact.gaps {
          difference =
            bounded.gaps.keys().sum(gap => gap.size) - exact.gaps.keys().sum(gap => gap.size)
          expect bounded.rounded_weight > 0 and difference.abs() == 1
          break
        }

        if bounded.rounded_weight > 0 { rounded += 1 }
        continue
      }

      next = exact.next_job() else panic("it's refilled")
      if bounded.next_job() != next { break }
      bounded.release()
      exact.release()
      jobs.retain(((_, job)) => job != next)
    }
  }

  expect rounded > 100
}
