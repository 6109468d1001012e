// Virtual time is the work that the fluid server has done for each unit of weight. Every busy flow
// moves through it at the same rate, so the virtual time at which an item will finish doesn't
// depend on what arrives later.

part proofs/virtual_time

import big { Integer, power }
import ./fraction { Fraction }

// A tick is 2^-128 of a unit of virtual time. A total weight fits in an i128, so one unit of work
// always takes more than a tick.
const tick_bits = 128

// The time `work / weight`, as it's seen by a flow or a group of flows that has that weight. The
// two are kept apart so that doing some work only adds a whole number, which needs no gcd.
pub type VirtualTime {
  work: Fraction,
  pub readonly weight: i128,

  // The time in whole ticks, which settles most comparisons without any arithmetic.
  ticks: Integer,
} where weight > 0
  claim is_floor(@ticks.value(), @work.top() * power(2, tick_bits), @work.bottom() * @weight)

spec fn is_floor(n: Int, top: Int, bottom: Int) -> Bool { n * bottom <= top < (n + 1) * bottom }

// The time is `top() / bottom()`.
pub spec fn VirtualTime.top(self) -> Int { @work.top() }
pub spec fn VirtualTime.bottom(self) -> Int { @work.bottom() * @weight }

pub spec fn VirtualTime.is_before(self, other: VirtualTime) -> Bool {
  opaque
  @top() * other.bottom() < other.top() * @bottom()
}

fn VirtualTime.new(take work: Fraction, weight: i128) -> VirtualTime {
  require weight > 0

  ticks = work.fixed_point_quotient(weight, tick_bits)
  VirtualTime { work, weight, ticks }
}

pub fn VirtualTime.zero(weight: i128) -> VirtualTime { VirtualTime(Fraction.from_int(0), weight) }

// Returns the time at which this weight will have been given `amount` more work.
pub fn VirtualTime.after(self, amount: Size) -> VirtualTime {
  VirtualTime(@work.add_int(amount), @weight)
}

// Returns the same time, as it's seen by another weight.
pub fn VirtualTime.at_weight(self, weight: i128) -> VirtualTime {
  require weight > 0

  work = @work.scale(weight, @weight)
  proof same_ticks(self, work.top(), work.bottom() * weight)
  VirtualTime { work, weight, ticks: @ticks }
}

// Returns the work that this weight is given between `earlier` and this time.
pub fn VirtualTime.work_since(self, earlier: VirtualTime) -> Fraction {
  @work.sub(earlier.at_weight(@weight).work)
}

// Returns the length of the fraction, which is what makes its arithmetic slow.
pub fn VirtualTime.denominator_bits(self) -> Int { @work.denominator.magnitude.bit_length() }

// Returns this time, rounded down to a whole tick.
pub fn VirtualTime.rounded_down(self) -> VirtualTime {
  work = Fraction.from_fixed_point(@ticks.mul(Integer.from_i128(@weight)), tick_bits)
  VirtualTime { work, weight: @weight, ticks: @ticks }
}

// Returns when the same work would be done if the weight changed by `change` at the time `at`. A
// flow that joins a group is such a change to the group's weight.
pub fn VirtualTime.reweighted(self, change: i128, at: VirtualTime) -> VirtualTime {
  require change > -@weight

  if @compare(at) == 0 { return @at_weight(@weight + change) }  // This saves a long gcd.
  VirtualTime(@work.add(at.work.scale(change, at.weight)), @weight + change)
}

// Returns a group's time once one of its flows has left at the time `end`, which isn't later. The
// others share the work that the flow would have had since. Returns none if it was the only one.
pub fn VirtualTime.without(self, end: VirtualTime) -> VirtualTime? {
  require end.weight <= @weight

  if end.weight == @weight { return none }
  VirtualTime(@work.sub(end.work), @weight - end.weight)
}

// Returns -1, 0 or 1 as this time is before, the same as or after the other.
pub fn VirtualTime.compare(self, other: VirtualTime) -> Int {
  claim result == (@top() * other.bottom() - other.top() * @bottom()).sign()
  claim (result < 0) == @is_before(other) and (result > 0) == other.is_before(self)

  proof ticks_in_order(self, other)
  proof ticks_in_order(other, self)
  order = @ticks.compare(other.ticks)
  if order != 0 { return order }

  if @weight == other.weight {
    proof work_in_order(self, other, @work)
    return @work.compare(other.work)
  }

  work = @work.scale(other.weight, @weight)
  proof work_in_order(self, other, work)
  work.compare(other.work)
}
