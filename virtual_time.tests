type Weight = Int where 1 <= it <= 12

fn time(work: Size, weight: Int) -> VirtualTime { VirtualTime.zero(weight).after(work) }

test "times are ordered by their work for each unit of weight" (
  a: u8,
  v: Weight,
  b: u8,
  w: Weight,
) {
  expect time(a, v).compare(time(b, w)) == (Int(a) * w - Int(b) * v).sign()
}

test "a time is the same whichever weight sees it" (work: u8, from: Weight, to: Weight) {
  expect time(work, from).at_weight(to).compare(time(work, from)) == 0
}

test "a flow is given work in proportion to its weight" {
  expect "{time(10, 2).work_since(time(1, 3))}" == "28/3"
}

test "a flow that leaves early hands its share to the others" {
  // Weights of 1 and 2 share 12 units, but the first only needs 2, so the second gets 10.
  rest = time(12, 3).without(time(2, 1)) else panic("one flow is left")
  expect rest.weight == 2 and rest.compare(time(10, 2)) == 0
  expect rest.without(time(10, 2)) is none
}

test "times within one tick of each other are still told apart" {
  early = VirtualTime(Fraction.from_int(1).scale(1, 1 << 62).scale(1, 1 << 62), 1000)
  late = VirtualTime(early.work.scale(each(1, 2), 1), 999).at_weight(each(7, 1000))
  expect early.ticks == late.ticks
  expect early.compare(late) == -1 and late.compare(early) == 1
}

test "rounding goes down, by less than a tick" (work: u8, weight: Weight) {
  exact = time(work, weight)
  rounded = exact.rounded_down()
  expect rounded.compare(exact) <= 0
  expect VirtualTime(rounded.work, weight).ticks == exact.ticks
}

test "a flow that joins in the past takes its share from the others" {
  // A weight of 2 has had 10 units. With a weight of 1 beside it from time 2, it would have had 8.
  both = time(10, 2).reweighted(1, time(2, 1))
  expect both.weight == 3 and both.compare(time(8, 2)) == 0
}

test "work takes longer from the time that its weight is lowered" {
  // At time 1, a weight of 4 has 8 of its 12 units left, and at a weight of 1 they take 8 more.
  expect time(12, 4).reweighted(-3, time(1, 1)).compare(time(9, 1)) == 0
}
