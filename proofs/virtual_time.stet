// Why comparing ticks gives the same order as comparing the exact times.

part of virtual_time

// A time has the same ticks however its fraction is written.
proof fn same_ticks(time: VirtualTime, top: Int, bottom: Int) {
  require bottom > 0, time.top() * bottom == top * time.bottom()
  claim is_floor(time.ticks.value(), top * power(2, tick_bits), bottom)
}

// A time with fewer ticks is earlier.
proof fn ticks_in_order(a: VirtualTime, b: VirtualTime) {
  claim if a.ticks.value() < b.ticks.value() { a.top() * b.bottom() < b.top() * a.bottom() }

  floors_in_order(
    power(2, tick_bits),
    a.ticks.value(),
    a.top(),
    a.bottom(),
    b.ticks.value(),
    b.top(),
    b.bottom(),
  )
}

// If `work` is a's work at b's weight, then it compares with b's work as the two times do.
proof fn work_in_order(a: VirtualTime, b: VirtualTime, work: Fraction) {
  require work.equals(a.top() * b.weight, a.bottom())
  claim (a.top() * b.bottom() - b.top() * a.bottom()).sign()
    == (work.top() * b.work.bottom() - b.top() * work.bottom()).sign()

  same_order(a.top() * b.weight, a.bottom(), work.top(), work.bottom(), b.top(), b.work.bottom())
}

// If a / b and c / d are equal, they compare alike with e / f.
proof fn same_order(a: Int, b: Int, c: Int, d: Int, e: Int, f: Int) {
  require b > 0, d > 0, a * d == c * b
  claim (a * f - e * b).sign() == (c * f - e * d).sign()
}

proof fn floors_in_order(scale: Int, m: Int, a: Int, b: Int, n: Int, c: Int, d: Int) {
  require scale > 0, b > 0, d > 0, is_floor(m, a * scale, b), is_floor(n, c * scale, d)
  claim if m < n { a * d < c * b }
}

pub proof fn is_in_order(a: VirtualTime, b: VirtualTime, c: VirtualTime) {
  claim not (a.is_before(b) and b.is_before(a))
  claim if a.is_before(c) { a.is_before(b) or b.is_before(c) }

  ratios_in_order(a.top(), a.bottom(), b.top(), b.bottom(), c.top(), c.bottom())
}

proof fn ratios_in_order(a: Int, b: Int, c: Int, d: Int, e: Int, f: Int) {
  require b > 0, d > 0, f > 0
  claim if a * f < e * b { a * d < c * b or c * f < e * d }
}
