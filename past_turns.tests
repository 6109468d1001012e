type Finish = Int where 0 <= it <= 9

test "the last finish since each count agrees with a plain list" (finishes: List<Finish?>) {
  var turns = PastTurns()
  for finish in finishes { turns.add(finish.map(work => Frozen.of(time(work)))) }
  expect turns.count == finishes.size and turns.peaks.size <= 10
  for since in 0..=finishes.size {
    expected = finishes[since..].filter_map(finish => finish).max()
    expect turns.last_finish(since) == expected.map(work => Frozen.of(time(work)))
  }
}

fn time(work: Finish) -> VirtualTime { VirtualTime.zero(3).after(work) }
