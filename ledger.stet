// The work that the fluid did on gaps before they were dropped, and that's still to be made up.

part proofs/ledger

import ./past_turns { PastTurns }
import ./virtual_time { Instant, Scale, VirtualTime }

type Debt {
  // How many turns had gone when the fluid started one of the gaps that this is for.
  started_in: Int,

  // How long the gaps were served, as it's seen by their weight. Its work is what's owed.
  span: VirtualTime,

  // It's repaid in at most this many parts, and none is larger than one of those gaps was.
  parts: ProofOnly<Parts>,
  part_size: Size,
}
  claim @span.top() >= 0

pub type Ledger { debts: Heap<Debt> }

// Fewer turns have gone since a job that started later, so its debt is due no later.
fn is_due_sooner(a: Debt, b: Debt) -> Bool { a.started_in > b.started_in }

internal fn Ledger.new() -> Ledger {
  claim result.is_empty()

  Ledger { debts: Heap() }
}

// Notes the work that was done on a gap of this size, over a span of time.
internal fn Ledger.add(edit self, started_in: Int, span: VirtualTime, size: Size) {
  proved require span.top() >= 0
  claim @has_added(old self, started_in, span, size)

  @debts.push(
    Debt { started_in, span, parts: proof_only(Parts { count: 1 }), part_size: size },
    is_due_sooner,
  )
}

// Returns the `started_in` of the first debt to fall due.
internal fn Ledger.first_started_in(self) -> Int? {
  claim (result is none) == @is_empty()

  @debts.peek()?.started_in
}

// Takes one part off the debts that fall due first, and returns it. They're added up, since
// repaying one can give work to many jobs that are then dropped, so they'd multiply if kept apart.
internal fn Ledger.take_part(edit self, turns: PastTurns) -> VirtualTime {
  proved require not @is_empty()
  claim (old self).first_started_in() is some(started_in)
    and @has_paid(old self, result, turns, started_in)

  debt = take_first_due(edit @debts, turns)
  spec (others, total) = (self, debt)
  part = VirtualTime.from_work(debt.part_size)
  if debt.span.compare(part) <= 0 {
    proof paying_all(old self, self, total, part, turns)
    return debt.span
  }

  rest = Debt {
    ..debt,
    span: debt.span.since(part),
    parts: proof_only(Parts { count: max(1, debt.parts.count - 1) }),
  }

  spec left = rest
  @debts.push(rest, is_due_sooner)
  proof paying_a_part(old self, others, self, total, left, part, turns)
  part
}

// Removes the debts that fall due first, and returns them as one, at a weight of 1.
fn take_first_due(edit debts: Heap<Debt>, turns: PastTurns) -> Debt {
  require debts.size > 0
  claim has_merged(debts.items(), result, (old debts).items(), turns)
  claim result.started_in == (old debts).items()[0].started_in

  first = debts.pop(is_due_sooner) else never
  due = turns.last_finish(first.started_in)
  var total = Debt { ..first, span: VirtualTime.from_work(0).after_work(first.span) }
  proof merging_one((old debts).items(), debts.items(), first, total, turns)
  while debts.peek() is some(next) and turns.last_finish(next.started_in) == due {
    decreases debts.size
    invariant has_merged(debts.items(), total, (old debts).items(), turns)
    invariant total.started_in == first.started_in and total.span.top() >= 0

    spec (others, sum) = (debts.items(), total)
    debt = debts.pop(is_due_sooner) else never
    total = Debt {
      started_in: first.started_in,
      span: total.span.after_work(debt.span),
      parts: proof_only(Parts { count: total.parts.count + debt.parts.count }),
      part_size: max(total.part_size, debt.part_size),
    }

    proof merging_another((old debts).items(), others, debts.items(), sum, debt, total, turns)
  }

  total
}
