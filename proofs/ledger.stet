// The terms that the claims about debts use.

part of ledger

spec data Parts { count: Int } where count >= 1

spec fn Debt.steps(self, scale: Scale) -> Int {
  opaque

  claim result >= 0 and result == @span.work_on(scale)

  @span.work_on(scale)
}

spec fn Debt.fits(self, scale: Scale) -> Bool {
  @span.fits(scale) and @steps(scale) <= @parts.count * @part_size * scale.unit()
}

// The most steps by which rounding can have made a debt's time too short.
pub spec fn tick(scale: Scale, rounds: Bool) -> Int {
  if rounds { scale.steps_in_tick } else { 0 }
}

// A debt's part of `cover`.
spec fn Debt.cover(self, turns: PastTurns, until: Instant, rounds: Bool) -> Int {
  if turns.outlasts(@started_in, until) {
    @steps(until.scale) + @span.weight * tick(until.scale, rounds)
  } else {
    0
  }
}

pub spec fn Ledger.is_empty(self) -> Bool { @debts.items().size == 0 }

// Returns the most repayments that are left.
pub spec fn Ledger.parts(self) -> Int {
  opaque

  claim result >= 0 and (result == 0) == @is_empty()

  @debts.items().sum(debt => debt.parts.count)
}

// Returns the work that's owed, as a number of steps.
pub spec fn Ledger.total(self, scale: Scale) -> Int {
  opaque

  claim result >= 0 and (result == 0 or not @is_empty())

  @debts.items().sum(debt => debt.steps(scale))
}

pub spec fn Ledger.weight(self) -> Int {
  opaque

  claim result >= 0

  @debts.items().sum(debt => debt.span.weight)
}

// Whether the debts can be counted on a scale, and their parts cover them.
pub spec fn Ledger.fits(self, scale: Scale) -> Bool {
  opaque

  claim if @is_empty() { result }

  every debt in @debts.items() { debt.fits(scale) }
}

// Whether no part is larger than `largest`, and no debt is from after a count of turns.
pub spec fn Ledger.is_within(self, largest: Int, count: Int) -> Bool {
  opaque

  claim if @is_empty() { result }

  every debt in @debts.items() { debt.part_size <= largest and debt.started_in <= count }
}

// Whether each debt has been overtaken by a turn that finishes after `until`.
pub spec fn Ledger.is_overtaken(self, turns: PastTurns, until: Instant) -> Bool {
  opaque
  every debt in @debts.items() { turns.outlasts(debt.started_in, until) }
}

// Adds up the debts that have been, with a `tick` more for each unit of their weight.
pub spec fn Ledger.cover(self, turns: PastTurns, until: Instant, rounds: Bool) -> Int {
  opaque

  claim result >= 0

  @debts.items().sum(debt => debt.cover(turns, until, rounds))
}

pub spec fn Ledger.has_added(
  self,
  before: Ledger,
  started_in: Int,
  span: VirtualTime,
  size: Size,
) -> Bool {
  opaque
  is_permutation(
    @debts.items(),
    before.debts.items()
      + [Debt { started_in, span, parts: proof_only(Parts { count: 1 }), part_size: size }],
  )
}

pub proof fn adding_a_debt(
  before: Ledger,
  after: Ledger,
  started_in: Int,
  span: VirtualTime,
  size: Size,
) {
  require span.top() >= 0, after.has_added(before, started_in, span, size)
  claim after.parts() == before.parts() + 1
  claim every largest: Int {
    every count: Int {
      if before.is_within(largest, count) and size <= largest and started_in <= count {
        after.is_within(largest, count)
      }
    }
  }

  claim every scale: Scale {
    after.total(scale) == before.total(scale) + span.work_on(scale)
      and span.work_on(scale) >= 0
      and if before.fits(scale)
          and span.fits(scale)
          and span.work_on(scale) <= size * scale.unit() {
            after.fits(scale)
          } else {
            true
          }
  }
}

pub proof fn adding_cover(
  before: Ledger,
  after: Ledger,
  started_in: Int,
  span: VirtualTime,
  size: Size,
  turns: PastTurns,
  until: Instant,
  rounds: Bool,
) {
  require span.top() >= 0, after.has_added(before, started_in, span, size)
  claim after.cover(turns, until, rounds) - before.cover(turns, until, rounds)
    == if turns.outlasts(started_in, until) {
      span.work_on(until.scale) + span.weight * tick(until.scale, rounds)
    } else {
      0
    }
}

// Whether `part` has been taken off debts that fall due with one from the count `started_in`.
pub spec fn Ledger.has_paid(
  self,
  before: Ledger,
  part: VirtualTime,
  turns: PastTurns,
  started_in: Int,
) -> Bool {
  (every scale: Scale {
    if before.fits(scale) {
      @fits(scale)
        and @parts() < before.parts()
        and part.fits(scale)
        and part.work_on(scale) >= 0
        and @total(scale) == before.total(scale) - part.work_on(scale)
    }
  })
    and @has_paid_little(before, part)
    and @keeps_later_debts(before, turns, started_in)
}

pub spec fn Ledger.has_paid_little(self, before: Ledger, part: VirtualTime) -> Bool {
  every largest: Int {
    every count: Int {
      if before.is_within(largest, count) {
        @is_within(largest, count) and every scale: Scale {
          if before.fits(scale) { part.work_on(scale) <= largest * scale.unit() }
        }
      }
    }
  }
}

pub spec fn Ledger.keeps_later_debts(
  self,
  before: Ledger,
  turns: PastTurns,
  started_in: Int,
) -> Bool {
  every until: Instant {
    if turns.outlasts(started_in, until) {
      @is_overtaken(turns, until) or not before.is_overtaken(turns, until)
    } else {
      every rounds: Bool {
        @cover(turns, until, rounds) == before.cover(turns, until, rounds)
      }
    }
  }
}

// Whether `total` stands for the debts that have gone from a list, which all fall due with it.
spec fn has_merged(rest: [Debt], total: Debt, all: [Debt], turns: PastTurns) -> Bool {
  opaque
  total.span.weight == 1
    and (every debt in rest {
      any was in all { identical(was, debt) }
    })
    and (any debt in all { debt.part_size == total.part_size })
    and rest.sum(debt => debt.parts.count) + total.parts.count == all.sum(debt => debt.parts.count)
    and (every scale: Scale { keeps_work(rest, total, all, scale) })
    and every until: Instant {
      every rounds: Bool { keeps_cover(rest, total, all, turns, until, rounds) }
    }
}

spec fn keeps_work(rest: [Debt], total: Debt, all: [Debt], scale: Scale) -> Bool {
  not (every debt in all { debt.fits(scale) })
    or (total.fits(scale)
      and rest.sum(debt => debt.steps(scale)) + total.steps(scale)
        == all.sum(debt => debt.steps(scale)))
}

spec fn keeps_cover(
  rest: [Debt],
  total: Debt,
  all: [Debt],
  turns: PastTurns,
  until: Instant,
  rounds: Bool,
) -> Bool {
  turns.outlasts(total.started_in, until)
    or rest.sum(debt => debt.cover(turns, until, rounds))
      == all.sum(debt => debt.cover(turns, until, rounds))
}

// Whether a list has one more debt than another, in any order.
spec fn has_one_more(more: [Debt], fewer: [Debt], debt: Debt) -> Bool {
  is_permutation(more, fewer + [debt])
}

proof fn one_more_debt(more: [Debt], fewer: [Debt], debt: Debt, turns: PastTurns) {
  require has_one_more(more, fewer, debt)
  claim every each in fewer {
    any same in more { identical(same, each) }
  }

  claim any same in more { identical(same, debt) }
  claim every each in more {
    identical(each, debt) or any same in fewer { identical(same, each) }
  }

  claim more.sum(each => each.parts.count) == fewer.sum(each => each.parts.count) + debt.parts.count
  claim every scale: Scale {
    more.sum(each => each.steps(scale)) == fewer.sum(each => each.steps(scale)) + debt.steps(scale)
  }

  claim every until: Instant {
    every rounds: Bool {
      more.sum(each => each.cover(turns, until, rounds))
        == fewer.sum(each => each.cover(turns, until, rounds)) + debt.cover(turns, until, rounds)
    }
  }
}

proof fn merging_one(all: [Debt], rest: [Debt], first: Debt, total: Debt, turns: PastTurns) {
  require has_one_more(all, rest, first), identical(total, Debt { ..first, span: total.span })
  require total.span.weight == 1,
    every scale: Scale {
      if first.span.fits(scale) {
        total.span.fits(scale) and total.steps(scale) == first.steps(scale)
      }
    }

  claim has_merged(rest, total, all, turns)

  one_more_debt(all, rest, first, turns)
}

proof fn merging_another(
  all: [Debt],
  others: [Debt],
  rest: [Debt],
  sum: Debt,
  debt: Debt,
  total: Debt,
  turns: PastTurns,
) {
  require has_merged(others, sum, all, turns), has_one_more(others, rest, debt)
  require total.started_in == sum.started_in, total.span.weight == 1
  require total.parts.count == sum.parts.count + debt.parts.count
  require total.part_size == max(sum.part_size, debt.part_size)
  require every until: Instant {
    turns.outlasts(debt.started_in, until) == turns.outlasts(sum.started_in, until)
  }

  require every scale: Scale {
    if sum.span.fits(scale) and debt.span.fits(scale) {
      total.span.fits(scale) and total.steps(scale) == sum.steps(scale) + debt.steps(scale)
    }
  }

  claim has_merged(rest, total, all, turns)

  one_more_debt(others, rest, debt, turns)
  prove any same in all { identical(same, debt) }
  prove every scale: Scale { keeps_work(rest, total, all, scale) } by {
    parts_add_up(sum.parts.count, sum.part_size, debt.parts.count, debt.part_size, scale.unit())
  }

  prove every until: Instant {
    every rounds: Bool {
      keeps_cover(others, sum, all, turns, until, rounds)
        and keeps_cover(rest, total, all, turns, until, rounds)
    }
  }
}

proof fn parts_add_up(m: Int, a: Int, n: Int, b: Int, unit: Int) {
  require m >= 0, n >= 0, unit > 0
  claim m * a * unit + n * b * unit <= (m + n) * max(a, b) * unit
}

// What's known of a ledger once its first debts have been taken out as `total`.
proof fn taking_out(before: Ledger, after: Ledger, total: Debt, turns: PastTurns) {
  require has_merged(after.debts.items(), total, before.debts.items(), turns)
  require before.first_started_in() == total.started_in
  claim after.parts() + total.parts.count == before.parts() and total.span.weight == 1
  claim every scale: Scale {
    if before.fits(scale) {
      after.fits(scale)
        and total.fits(scale)
        and after.total(scale) + total.steps(scale) == before.total(scale)
    }
  } by {
    prove keeps_work(after.debts.items(), total, before.debts.items(), scale)
  }

  claim every largest: Int {
    every count: Int {
      if before.is_within(largest, count) {
        after.is_within(largest, count) and total.part_size <= largest and total.started_in <= count
      }
    }
  }

  claim after.keeps_later_debts(before, turns, total.started_in)

  prove every until: Instant {
    every rounds: Bool {
      keeps_cover(after.debts.items(), total, before.debts.items(), turns, until, rounds)
    }
  }
}

spec fn is_whole_part(part: VirtualTime, debt: Debt) -> Bool {
  part.weight == 1 and every scale: Scale {
    part.fits(scale) and part.on(scale) == debt.part_size * scale.unit()
  }
}

proof fn paying_all(
  before: Ledger,
  after: Ledger,
  total: Debt,
  part: VirtualTime,
  turns: PastTurns,
) {
  require has_merged(after.debts.items(), total, before.debts.items(), turns)
  require before.first_started_in() == total.started_in
  require is_whole_part(part, total), not part.is_before(total.span)
  claim after.has_paid(before, total.span, turns, total.started_in)

  taking_out(before, after, total, turns)
  virtual_time.steps_keep_order(part, total.span)
  prove after.has_paid_little(before, total.span)
}

proof fn paying_a_part(
  before: Ledger,
  others: Ledger,
  after: Ledger,
  total: Debt,
  rest: Debt,
  part: VirtualTime,
  turns: PastTurns,
) {
  require has_merged(others.debts.items(), total, before.debts.items(), turns)
  require before.first_started_in() == total.started_in
  require has_one_more(after.debts.items(), others.debts.items(), rest)
  require is_whole_part(part, total), part.is_before(total.span)
  require rest.started_in == total.started_in, rest.part_size == total.part_size
  require rest.parts.count == max(1, total.parts.count - 1), rest.span.weight == 1
  require every scale: Scale {
    if total.span.fits(scale) {
      rest.span.fits(scale) and rest.span.on(scale) == total.span.on(scale) - part.on(scale)
    }
  }

  claim after.has_paid(before, part, turns, total.started_in)

  taking_out(before, others, total, turns)
  one_more_debt(after.debts.items(), others.debts.items(), rest, turns)
  prove after.parts() == others.parts() + rest.parts.count
  prove every scale: Scale {
    if before.fits(scale) {
      after.fits(scale)
        and total.parts.count >= 2
        and after.total(scale) == before.total(scale) - part.work_on(scale)
    }
  } by {
    virtual_time.order_in_steps(part, total.span, scale)
    prove total.fits(scale) and total.steps(scale) > total.part_size * scale.unit()
    prove total.parts.count >= 2
    prove rest.fits(scale)
  }

  prove after.has_paid_little(before, part)
  prove after.keeps_later_debts(before, turns, total.started_in)
}

pub proof fn cover_is_bounded(ledger: Ledger, turns: PastTurns, until: Instant, rounds: Bool) {
  spec cover = ledger.cover(turns, until, rounds)

  claim cover <= ledger.total(until.scale) + ledger.weight() * tick(until.scale, rounds)
  claim if ledger.is_overtaken(turns, until) { cover >= ledger.total(until.scale) }

  sum_within_parts(ledger.debts.items(), turns, until, rounds)
}

proof fn sum_within_parts(debts: [Debt], turns: PastTurns, until: Instant, rounds: Bool) {
  claim debts.sum(debt => debt.cover(turns, until, rounds))
    <= debts.sum(debt => debt.steps(until.scale))
      + debts.sum(debt => debt.span.weight) * tick(until.scale, rounds)

  if debts.size > 0 { sum_within_parts(debts[1..], turns, until, rounds) }
}

pub proof fn cover_grows(
  ledger: Ledger,
  was: PastTurns,
  turns: PastTurns,
  until: Instant,
  rounds: Bool,
) {
  require turns.follows(was)
  claim ledger.cover(was, until, rounds) <= ledger.cover(turns, until, rounds)
}

pub proof fn limits_can_grow(ledger: Ledger, largest: Int, count: Int, larger: Int, later: Int) {
  about ledger.is_within(largest, count), ledger.is_within(larger, later)
  claim if ledger.is_within(largest, count) and largest <= larger and count <= later {
    ledger.is_within(larger, later)
  }
}

pub proof fn a_turn_overtakes_all(
  ledger: Ledger,
  largest: Int,
  count: Int,
  turns: PastTurns,
  until: Instant,
) {
  require ledger.is_within(largest, count)
  require every started_in: Int { started_in > count or turns.outlasts(started_in, until) }
  claim ledger.is_overtaken(turns, until)
}
