type Finish = Int where 0 <= it <= 9

test "the last finish since each count agrees with a plain list" (finishes: List<Finish?>) {
  var sends = Sends()
  for finish in finishes { sends.add(finish.map(work => Frozen.of(time(work)))) }
  expect sends.count == finishes.size and sends.peaks.size <= 10
  for since in 0..=finishes.size {
    expected = finishes[since..].filter_map(finish => finish).max()
    expect sends.last_finish(since) == expected.map(work => Frozen.of(time(work)))
  }
}

fn time(work: Finish) -> VirtualTime { VirtualTime.zero(3).after(work) }
