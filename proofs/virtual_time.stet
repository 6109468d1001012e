// Why comparing ticks gives the same order as comparing the exact times, and why the arithmetic on
// fractions is the same as on whole steps.

part of virtual_time

// A time has the same ticks however its fraction is written.
proof fn same_ticks(time: VirtualTime, top: Int, bottom: Int) {
  require bottom > 0, time.top() * bottom == top * time.bottom()
  claim is_floor(time.ticks.value(), top * power(2, tick_bits), bottom)
}

// A time with fewer ticks is earlier.
proof fn ticks_in_order(a: VirtualTime, b: VirtualTime) {
  claim if a.ticks.value() < b.ticks.value() { a.top() * b.bottom() < b.top() * a.bottom() }

  floors_in_order(
    power(2, tick_bits),
    a.ticks.value(),
    a.top(),
    a.bottom(),
    b.ticks.value(),
    b.top(),
    b.bottom(),
  )
}

// If `work` is a's work at b's weight, then it compares with b's work as the two times do.
proof fn work_in_order(a: VirtualTime, b: VirtualTime, work: Fraction) {
  require work.equals(a.top() * b.weight, a.bottom())
  claim (a.top() * b.bottom() - b.top() * a.bottom()).sign()
    == (work.top() * b.work.bottom() - b.top() * work.bottom()).sign()

  same_order(a.top() * b.weight, a.bottom(), work.top(), work.bottom(), b.top(), b.work.bottom())
}

// If a / b and c / d are equal, they compare alike with e / f.
proof fn same_order(a: Int, b: Int, c: Int, d: Int, e: Int, f: Int) {
  require b > 0, d > 0, a * d == c * b
  claim (a * f - e * b).sign() == (c * f - e * d).sign()
}

proof fn floors_in_order(scale: Int, m: Int, a: Int, b: Int, n: Int, c: Int, d: Int) {
  require scale > 0, b > 0, d > 0, is_floor(m, a * scale, b), is_floor(n, c * scale, d)
  claim if m < n { a * d < c * b }
}

proof fn refining(coarse: Scale, time: VirtualTime, scale: Scale) {
  claim if scale.steps_in_tick % (coarse.steps_in_tick * time.bottom()) == 0 {
    scale.refines(coarse) and time.fits(scale)
  }

  spec times = scale.steps_in_tick / (coarse.steps_in_tick * time.bottom())
  if scale.steps_in_tick % (coarse.steps_in_tick * time.bottom()) == 0 {
    has_steps(time, scale, time.top() * times * coarse.steps_in_tick * power(2, tick_bits))
  }
}

proof fn divides_exactly(n: Int, divisor: Int, quotient: Int) {
  require divisor > 0, n == quotient * divisor
  claim n % divisor == 0 and n.floor_div(divisor) == quotient
}

proof fn has_steps(time: VirtualTime, scale: Scale, steps: Int) {
  require steps * time.bottom() == time.top() * scale.unit()
  claim time.fits(scale) and time.on(scale) == steps

  divides_exactly(time.top() * scale.unit(), time.bottom(), steps)
}

proof fn same_time(a: VirtualTime, b: VirtualTime, scale: Scale) {
  require a.top() * b.bottom() == b.top() * a.bottom()
  claim if a.fits(scale) { b.fits(scale) and b.on(scale) == a.on(scale) }

  if a.fits(scale) {
    same_ratio(a.top(), a.bottom(), b.top(), b.bottom(), a.on(scale), scale.unit())
    has_steps(b, scale, a.on(scale))
  }
}

// If a / b is equal to c / d and to e / f, then so are those.
proof fn same_ratio(a: Int, b: Int, c: Int, d: Int, e: Int, f: Int) {
  require b > 0, a * d == c * b, a * f == e * b
  claim c * f == e * d
}

proof fn work_in_steps(time: VirtualTime, scale: Scale) {
  claim if time.fits(scale) { time.work.equals(time.work_on(scale), scale.unit()) }
}

proof fn same_steps(work: Fraction, a: Int, b: Int, unit: Int) {
  require work.equals(a, unit), work.equals(b, unit)
  claim a == b
}

// If a / b is x steps and c / d is y steps, then their sum is x + y steps.
proof fn sum_in_steps(sum: Fraction, a: Int, b: Int, c: Int, d: Int, x: Int, y: Int, unit: Int) {
  require b > 0, d > 0, sum.equals(a * d + c * b, b * d), a * unit == x * b, c * unit == y * d
  claim sum.equals(x + y, unit)

  same_ratio(a * d + c * b, b * d, sum.top(), sum.bottom(), x + y, unit)
}

pub proof fn adding_whole_units(
  work: Fraction,
  steps: Int,
  units: Int,
  sum: Fraction,
  scale: Scale,
) {
  require work.equals(steps, scale.unit()),
    sum.equals(work.top() + units * work.bottom(), work.bottom())
  claim sum.equals(steps + units * scale.unit(), scale.unit())
}

proof fn adding_work(time: VirtualTime, amount: Int, later: VirtualTime, scale: Scale) {
  require later.work.equals(time.top() + amount * time.work.bottom(), time.work.bottom())
  claim if time.fits(scale) and later.fits(scale) {
    later.work_on(scale) == time.work_on(scale) + amount * scale.unit()
  }

  if time.fits(scale) and later.fits(scale) {
    spec (work, unit) = (time.work_on(scale), scale.unit())
    work_in_steps(time, scale)
    same_steps(later.work, later.work_on(scale), work + amount * unit, unit)
  }
}

proof fn has_work(time: VirtualTime, scale: Scale, steps: Int) {
  claim if time.work.equals(time.weight * steps, scale.unit()) {
    time.fits(scale) and time.on(scale) == steps
  }

  if time.work.equals(time.weight * steps, scale.unit()) { has_steps(time, scale, steps) }
}

proof fn adding_span(time: VirtualTime, span: VirtualTime, sum: VirtualTime, scale: Scale) {
  spec (a_bottom, b_bottom) = (time.work.bottom(), span.work.bottom())

  require sum.work.equals(time.top() * b_bottom + span.top() * a_bottom, a_bottom * b_bottom)

  claim if time.fits(scale) and span.fits(scale) and (sum.fits(scale) or sum.weight == 1) {
    sum.fits(scale) and sum.work_on(scale) == time.work_on(scale) + span.work_on(scale)
  }

  if time.fits(scale) and span.fits(scale) {
    spec (work, more, unit) = (time.work_on(scale), span.work_on(scale), scale.unit())
    work_in_steps(time, scale)
    work_in_steps(span, scale)
    sum_in_steps(sum.work, time.top(), a_bottom, span.top(), b_bottom, work, more, unit)
    has_work(sum, scale, work + more)
    if sum.fits(scale) { same_steps(sum.work, sum.work_on(scale), work + more, unit) }
  }
}

proof fn subtracting_work(a: VirtualTime, b: VirtualTime, work: Fraction) {
  spec (a_bottom, b_bottom) = (a.work.bottom(), b.work.bottom())

  require work.equals(a.top() * b_bottom - b.top() * a_bottom, a_bottom * b_bottom)

  claim every scale: Scale {
    if a.fits(scale) and b.fits(scale) {
      work.equals(a.work_on(scale) - b.work_on(scale), scale.unit())
    }
  } by {
    work_in_steps(a, scale)
    work_in_steps(b, scale)
    sum_in_steps(
      work,
      a.top(),
      a_bottom,
      -b.top(),
      b_bottom,
      a.work_on(scale),
      -b.work_on(scale),
      scale.unit(),
    )
  }
}

proof fn sign_of_difference(a: VirtualTime, b: VirtualTime, work: Fraction) {
  spec (a_bottom, b_bottom) = (a.work.bottom(), b.work.bottom())
  spec difference = a.top() * b_bottom - b.top() * a_bottom

  require a.weight == b.weight, work.equals(difference, a_bottom * b_bottom)

  claim work.top() >= 0 or a.is_before(b)

  prove a.top() * b.bottom() - b.top() * a.bottom() == difference * a.weight
  if difference >= 0 {
    mul_nonnegative(difference, work.bottom())
  } else {
    prove difference * a.weight < 0
  }
}

proof fn floor_is_no_more(work: Fraction, whole: Int, steps: Int, unit: Int) {
  require unit > 0, whole * work.bottom() <= work.top(), work.equals(steps, unit)
  claim whole * unit <= steps
}

proof fn removing_share(time: VirtualTime, end: VirtualTime, rest: VirtualTime) {
  spec (a_bottom, b_bottom) = (time.work.bottom(), end.work.bottom())

  require rest.work.equals(time.top() * b_bottom - end.top() * a_bottom, a_bottom * b_bottom)

  claim every scale: Scale {
    if time.fits(scale) and end.fits(scale) and rest.fits(scale) {
      rest.work_on(scale) == time.work_on(scale) - end.work_on(scale)
    }
  } by {
    subtracting_work(time, end, rest.work)
    work_in_steps(rest, scale)
    same_steps(
      rest.work,
      rest.work_on(scale),
      time.work_on(scale) - end.work_on(scale),
      scale.unit(),
    )
  }
}

proof fn adding_share(
  time: VirtualTime,
  change: Int,
  at: VirtualTime,
  extra: Fraction,
  sum: VirtualTime,
) {
  spec bottom = time.work.bottom()

  require extra.equals(at.top() * change, at.bottom())
  require sum.work.equals(
    time.top() * extra.bottom() + extra.top() * bottom,
    bottom * extra.bottom(),
  )

  claim every scale: Scale {
    if time.fits(scale) and at.fits(scale) and sum.fits(scale) {
      sum.work_on(scale) == time.work_on(scale) + change * at.on(scale)
    }
  } by {
    spec (work, more, unit) = (time.work_on(scale), change * at.on(scale), scale.unit())
    work_in_steps(time, scale)
    sum_in_steps(sum.work, time.top(), bottom, extra.top(), extra.bottom(), work, more, unit)
    same_steps(sum.work, sum.work_on(scale), work + more, unit)
  }
}

proof fn rounding(time: VirtualTime, rounded: VirtualTime, scale: Scale) {
  require rounded.weight == time.weight
  require rounded.work.equals(time.ticks.value() * time.weight, power(2, tick_bits))
  claim rounded.fits(scale) and rounded.on(scale) == time.tick_on(scale)

  has_steps(rounded, scale, time.tick_on(scale))
}

// Steps put times in the same order as their fractions do.
pub proof fn order_in_steps(a: VirtualTime, b: VirtualTime, scale: Scale) {
  claim if a.fits(scale) and b.fits(scale) { a.is_before(b) == (a.on(scale) < b.on(scale)) }

  if a.fits(scale) and b.fits(scale) {
    same_order(b.top(), b.bottom(), b.on(scale), scale.unit(), a.on(scale), scale.unit())
  }
}

// Even on a scale that rounds them, a time that's no earlier has no fewer steps.
pub proof fn later_has_more_steps(a: VirtualTime, b: VirtualTime, scale: Scale) {
  claim a.is_before(b) or b.on(scale) <= a.on(scale)

  floors_in_order(scale.unit(), a.on(scale), a.top(), a.bottom(), b.on(scale), b.top(), b.bottom())
}

pub proof fn steps_keep_order(a: VirtualTime, b: VirtualTime) {
  claim every scale: Scale {
    (a.is_before(b) or b.on(scale) <= a.on(scale))
      and (b.is_before(a) or a.on(scale) <= b.on(scale))
  } by {
    later_has_more_steps(a, b, scale)
    later_has_more_steps(b, a, scale)
  }

  claim not (a.is_before(b) and b.is_before(a))
}

// A time is less than a tick after its last tick.
pub proof fn tick_is_near(time: VirtualTime, scale: Scale) {
  claim if time.fits(scale) {
    0 <= time.on(scale) - time.tick_on(scale) < scale.steps_in_tick
  }

  if time.fits(scale) {
    floor_in_steps(
      time.ticks.value(),
      time.top() * power(2, tick_bits),
      time.bottom(),
      time.on(scale),
      scale.steps_in_tick,
    )
  }
}

proof fn floor_in_steps(n: Int, top: Int, bottom: Int, steps: Int, step: Int) {
  require bottom > 0, step > 0, is_floor(n, top, bottom), steps * bottom == top * step
  claim 0 <= steps - n * step < step
}

// Two ticks are a whole tick apart, if they differ.
pub proof fn ticks_are_apart(a: VirtualTime, b: VirtualTime, scale: Scale) {
  claim a.tick_on(scale) <= b.tick_on(scale)
    or a.tick_on(scale) >= b.tick_on(scale) + scale.steps_in_tick
}

// No flow is so heavy that it does a whole unit of work within a tick.
pub proof fn work_takes_a_tick(weight: Int, steps: Int, work: Int, scale: Scale) {
  require 0 < weight <= Int.max_value(), work > 0, weight * steps == work * scale.unit()
  claim steps >= scale.steps_in_tick

  prove scale.unit() == scale.steps_in_tick * power(2, tick_bits) and weight <= power(2, tick_bits)
}
