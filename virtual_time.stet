// Virtual time is the work that the fluid server has done for each unit of weight. Every busy flow
// moves through it at the same rate, so the virtual time at which an item will finish doesn't
// depend on what arrives later.

part proofs/virtual_time

import big { Integer, power }
import ./fraction { Fraction }

// A tick is 2^-128 of a unit of virtual time. A total weight fits in an i128, so one unit of work
// always takes more than a tick.
const tick_bits = 128

// The time `work / weight`, as it's seen by a flow or a group of flows that has that weight. The
// two are kept apart so that doing some work only adds a whole number, which needs no gcd.
pub type VirtualTime {
  work: Fraction,
  pub readonly weight: i128,

  // The time in whole ticks, which settles most comparisons without any arithmetic.
  ticks: Integer,
} where weight > 0
  claim is_floor(@ticks.value(), @work.top() * power(2, tick_bits), @work.bottom() * @weight)

spec fn is_floor(n: Int, top: Int, bottom: Int) -> Bool { n * bottom <= top < (n + 1) * bottom }

// The time is `top() / bottom()`.
pub spec fn VirtualTime.top(self) -> Int { @work.top() }
pub spec fn VirtualTime.bottom(self) -> Int { @work.bottom() * @weight }

pub spec fn VirtualTime.is_before(self, other: VirtualTime) -> Bool {
  opaque
  @top() * other.bottom() < other.top() * @bottom()
}

// Claims have no fractions, so they count time and work in very small steps. On a scale that's fine
// enough, every time that they mention is a whole number of those, and nothing is rounded.
pub spec data Scale { steps_in_tick: Int } where steps_in_tick > 0

// A time in steps of a scale. It may be in the past or the future.
pub spec data Instant { scale: Scale, time: Int }

// The number of steps in one unit of time or of work.
pub spec fn Scale.unit(self) -> Int {
  opaque

  claim result > 0

  @steps_in_tick * power(2, tick_bits)
}

// Whether each step of `coarse` is a whole number of this scale's steps.
internal spec fn Scale.refines(self, coarse: Scale) -> Bool {
  opaque

  claim if self == coarse { result }

  @steps_in_tick % coarse.steps_in_tick == 0
}

// Returns a scale that's fine enough for one more time.
internal spec fn Scale.refined_for(self, time: VirtualTime) -> Scale {
  opaque

  claim every scale: Scale {
    if scale.refines(result) { scale.refines(self) and time.fits(scale) }
  } by {
    refining(self, time, scale)
  }

  Scale { steps_in_tick: @steps_in_tick * time.bottom() }
}

// The time as a number of steps. That's exact if it fits the scale.
pub spec fn VirtualTime.on(self, scale: Scale) -> Int {
  opaque
  (@top() * scale.unit()).floor_div(@bottom())
}

pub spec fn VirtualTime.fits(self, scale: Scale) -> Bool {
  opaque
  @on(scale) * @bottom() == @top() * scale.unit()
}

// The work that this weight has been given by this time, as a number of steps.
pub spec fn VirtualTime.work_on(self, scale: Scale) -> Int { @weight * @on(scale) }

// The last tick that isn't after this time, as a number of steps.
pub spec fn VirtualTime.tick_on(self, scale: Scale) -> Int {
  opaque
  @ticks.value() * scale.steps_in_tick
}

// Returns the work that a weight is given in one tick.
pub fn work_in_tick(weight: i128) -> Fraction {
  claim result.equals(weight, power(2, tick_bits))

  Fraction.from_fixed_point(Integer.from_i128(weight), tick_bits)
}

fn VirtualTime.new(take work: Fraction, weight: i128) -> VirtualTime {
  require weight > 0
  claim result.work == old work and result.weight == weight

  ticks = work.fixed_point_quotient(weight, tick_bits)
  VirtualTime { work, weight, ticks }
}

pub fn VirtualTime.zero(weight: i128) -> VirtualTime {
  require weight > 0
  claim result.weight == weight
  claim every scale: Scale { result.fits(scale) and result.on(scale) == 0 }

  VirtualTime(Fraction.from_int(0), weight)
}

// Returns the time that a weight of 1 takes over some work.
pub fn VirtualTime.from_work(work: Size) -> VirtualTime {
  claim result.weight == 1 and result.top() >= 0
  claim every scale: Scale {
    result.fits(scale) and result.on(scale) == work * scale.unit()
  } by {
    has_work(result, scale, work * scale.unit())
  }

  VirtualTime(Fraction.from_int(work), 1)
}

// Returns the time at which this weight will have been given `amount` more work.
pub fn VirtualTime.after(self, amount: Size) -> VirtualTime {
  claim result.weight == @weight
  claim every scale: Scale {
    if @fits(scale) and result.fits(scale) {
      result.work_on(scale) == @work_on(scale) + amount * scale.unit()
    }
  } by {
    adding_work(self, amount, result, scale)
  }

  VirtualTime(@work.add_int(amount), @weight)
}

// Returns the time at which this weight had been given `amount` less work.
pub fn VirtualTime.before(self, amount: Size) -> VirtualTime {
  claim result.weight == @weight
  claim every scale: Scale {
    if @fits(scale) and result.fits(scale) {
      result.work_on(scale) == @work_on(scale) - amount * scale.unit()
    }
  } by {
    adding_work(result, amount, self, scale)
  }

  VirtualTime(@work.add_int(-amount), @weight)
}

// Returns the time at which this weight will have been given as much more work as `span`'s weight
// is given in that length of time.
pub fn VirtualTime.after_work(self, span: VirtualTime) -> VirtualTime {
  claim result.weight == @weight
  claim if @top() >= 0 and span.top() >= 0 { result.top() >= 0 }
  claim every scale: Scale {
    if @fits(scale) and span.fits(scale) and (result.fits(scale) or @weight == 1) {
      result.fits(scale) and result.work_on(scale) == @work_on(scale) + span.work_on(scale)
    }
  } by {
    adding_span(self, span, result, scale)
  }

  VirtualTime(@work.add(span.work), @weight)
}

// Returns the length of time since another that has the same weight.
pub fn VirtualTime.since(self, earlier: VirtualTime) -> VirtualTime {
  require earlier.weight == @weight
  claim result.weight == @weight
  claim result.top() >= 0 or @is_before(earlier) by {
    sign_of_difference(self, earlier, result.work)
  }

  claim every scale: Scale {
    if @fits(scale) and earlier.fits(scale) {
      result.fits(scale) and result.on(scale) == @on(scale) - earlier.on(scale)
    }
  } by {
    subtracting_work(self, earlier, result.work)
    has_work(result, scale, @on(scale) - earlier.on(scale))
  }

  VirtualTime(@work.sub(earlier.work), @weight)
}

// Returns the same time, as it's seen by another weight.
pub fn VirtualTime.at_weight(self, weight: i128) -> VirtualTime {
  require weight > 0
  claim result.weight == weight and result.top() * @bottom() == @top() * result.bottom()
  claim every scale: Scale {
    if @fits(scale) { result.fits(scale) and result.on(scale) == @on(scale) }
  } by {
    same_time(self, result, scale)
  }

  work = @work.scale(weight, @weight)
  proof same_ticks(self, work.top(), work.bottom() * weight)
  VirtualTime { work, weight, ticks: @ticks }
}

// Returns the work that this weight is given between `earlier` and this time.
pub fn VirtualTime.work_since(self, earlier: VirtualTime) -> Fraction {
  claim every scale: Scale {
    if @fits(scale) and earlier.fits(scale) {
      result.equals(@weight * (@on(scale) - earlier.on(scale)), scale.unit())
    }
  }

  start = earlier.at_weight(@weight)
  work = @work.sub(start.work)
  proof subtracting_work(self, start, work)
  work
}

// Returns how many whole units of work this weight is given between `earlier` and this time, up to
// a limit. That's 0 if the other time is the later one.
pub fn VirtualTime.whole_work_since(self, earlier: VirtualTime, limit: Size) -> Size {
  claim result <= limit
  claim every scale: Scale {
    if @fits(scale) and earlier.fits(scale) and result > 0 {
      result * scale.unit() <= @weight * (@on(scale) - earlier.on(scale))
    }
  }

  exact = @work_since(earlier)
  whole = exact.fixed_point_quotient(1, 0)
  prove every scale: Scale {
    if @fits(scale) and earlier.fits(scale) {
      whole.value() * scale.unit() <= @weight * (@on(scale) - earlier.on(scale))
    }
  } by {
    floor_is_no_more(exact, whole.value(), @weight * (@on(scale) - earlier.on(scale)), scale.unit())
  }

  if whole.sign() <= 0 { return 0 }
  if whole.to_int() is some(work) and work < limit { work } else { limit }
}

// Returns the length of the fraction, which is what makes its arithmetic slow.
pub fn VirtualTime.denominator_bits(self) -> Int { @work.denominator.magnitude.bit_length() }

// Returns this time, rounded down to a whole tick.
pub fn VirtualTime.rounded_down(self) -> VirtualTime {
  claim result.weight == @weight
  claim every scale: Scale { result.fits(scale) and result.on(scale) == @tick_on(scale) } by {
    rounding(self, result, scale)
  }

  work = Fraction.from_fixed_point(@ticks.mul(Integer.from_i128(@weight)), tick_bits)
  VirtualTime { work, weight: @weight, ticks: @ticks }
}

// Returns when the same work would be done if the weight changed by `change` at the time `at`. A
// flow that joins a group is such a change to the group's weight.
pub fn VirtualTime.reweighted(self, change: i128, at: VirtualTime) -> VirtualTime {
  require -@weight < change <= i128.max_value() - @weight
  claim result.weight == @weight + change
  claim every scale: Scale {
    if @fits(scale) and at.fits(scale) and result.fits(scale) {
      result.work_on(scale) == @work_on(scale) + change * at.on(scale)
    }
  }

  if @compare(at) == 0 {  // This saves a long gcd.
    prove every scale: Scale {
      if @fits(scale) { at.on(scale) == @on(scale) }
    } by {
      same_time(self, at, scale)
    }

    return @at_weight(@weight + change)
  }

  extra = at.work.scale(change, at.weight)
  time = VirtualTime(@work.add(extra), @weight + change)
  proof adding_share(self, change, at, extra, time)
  time
}

// Returns a group's time once one of its flows has left at the time `end`, which isn't later. The
// others share the work that the flow would have had since. Returns none if it was the only one.
pub fn VirtualTime.without(self, end: VirtualTime) -> VirtualTime? {
  require end.weight <= @weight
  claim (result is none) == (end.weight == @weight)
  claim if result is some(rest) {
    rest.weight == @weight - end.weight and every scale: Scale {
      if @fits(scale) and end.fits(scale) and rest.fits(scale) {
        rest.work_on(scale) == @work_on(scale) - end.work_on(scale)
      }
    }
  }

  if end.weight == @weight { return none }
  rest = VirtualTime(@work.sub(end.work), @weight - end.weight)
  proof removing_share(self, end, rest)
  rest
}

pub fn VirtualTime.is_in_same_tick(self, other: VirtualTime) -> Bool { @ticks == other.ticks }

// Returns -1, 0 or 1 as this time is before, the same as or after the other.
pub fn VirtualTime.compare(self, other: VirtualTime) -> Int {
  claim result == (@top() * other.bottom() - other.top() * @bottom()).sign()
  claim (result < 0) == @is_before(other) and (result > 0) == other.is_before(self)

  proof ticks_in_order(self, other)
  proof ticks_in_order(other, self)
  order = @ticks.compare(other.ticks)
  if order != 0 { return order }

  if @weight == other.weight {
    proof work_in_order(self, other, @work)
    return @work.compare(other.work)
  }

  work = @work.scale(other.weight, @weight)
  proof work_in_order(self, other, work)
  work.compare(other.work)
}
